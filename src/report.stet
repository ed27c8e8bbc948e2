// The text that the coordinator reads: who gets what, what's unplaced, and why.
import printf
import unicode
import ./division { Division, Placement }
import ./gifts { Delivery, Gift }
import ./ledger { Item, Ledger, Storage }
import ./names { Name }
import ./pantry { Pantry }
import ./sheet { Millionths }
import ./week { Lot, Plan, Stock }

pub fn write(
  stock: Stock,
  pantries: [Pantry],
  ledger: Ledger,
  plan: Plan,
  is_first_week: Bool,
  by_item: Bool,
) -> Text {
  var sections = pantry_lists(stock, pantries, plan)
  if unplaced_list(stock, pantries, plan) is some(list) { sections.push(list) }
  if not pantries.is_empty() { sections.push(shares_table(pantries, ledger, plan)) }
  sections.push(totals(stock, plan))

  notes = ledger_notes(pantries, ledger)
  if not is_first_week and not notes.is_empty() {
    sections.push(notes.map(note => "Note: {safe(note)}\n").join(""))
  }

  if by_item {
    now = plan.next_ledger
    sections.append(item_sections(:chilled, stock.chilled, plan.chilled, pantries, ledger, now))
    sections.append(item_sections(:dry, stock.dry, plan.dry, pantries, ledger, now))
  }

  sections.join("\n")
}

// Packing lists

// A line of a packing list, whether its cases are shared or reserved.
data Line { count: Int, label: Text }

fn pantry_lists(stock: Stock, pantries: [Pantry], plan: Plan) -> List<Text> {
  var reserved = List.filled(pantries.size, List<Line>())
  for_each_gift(plan, delivery => {
    if delivery.sent > 0 {
      reserved[delivery.to].push(gift_line(delivery.sent, delivery.gift, "reserved"))
    }
  })

  labels = shared_labels(stock)
  List.filled_by(pantries.size, j => {
    var lines = shared_lines(labels, plan, placement => placement.sent[j])
    lines.extend(reserved[j])
    packing_list(pantries[j].name.text, lines)
  })
}

// Returns none if every case was placed.
fn unplaced_list(stock: Stock, pantries: [Pantry], plan: Plan) -> Text? {
  var lines = shared_lines(shared_labels(stock), plan, placement => placement.unplaced)
  for_each_gift(plan, delivery => {
    if delivery.unplaced > 0 {
      remark = "reserved for {pantries[delivery.to].name.text}"
      lines.push(gift_line(delivery.unplaced, delivery.gift, remark))
    }
  })

  if lines.is_empty() { return none }
  is_any_need = pantries.any(pantry => pantry.need > 0)
  reason = if is_any_need { "no refrigerator space" } else { "no pantry has a need" }
  packing_list("UNPLACED ({reason})", lines)
}

// The labels of the shared lots, in a list's order: the chilled ones, and then the dry ones.
fn shared_labels(stock: Stock) -> List<Text> {
  stock.chilled.map(lot => label(lot.item, :chilled)) + stock.dry.map(lot => label(lot.item, :dry))
}

// `count_of` says how many of a lot's cases belong on the list.
fn shared_lines(labels: [Text], plan: Plan, count_of: fn(Placement) -> Int) -> List<Line> {
  var lines = List<Line>()
  for i, count in plan.chilled.placements.map(count_of) + plan.dry.placements.map(count_of) {
    if count > 0 { lines.push(Line { count, label: labels[i] }) }
  }

  lines
}

// Gifts follow the shared lots, and their chilled ones come first too.
fn for_each_gift(plan: Plan, handle: fn(Delivery)) {
  for storage in [Storage.chilled, Storage.dry] {
    for delivery in plan.deliveries {
      if delivery.gift.storage == storage { handle(delivery) }
    }
  }
}

fn gift_line(count: Int, gift: Gift, remark: Str) -> Line {
  Line { count, label: label(gift.item, gift.storage, remark) }
}

fn packing_list(title: Str, lines: [Line]) -> Text {
  var list = "{safe(title)}: {cases(lines.sum(line => line.count))}\n"
  for line in lines { list.add("  {"{line.count}".pad_start(4)}  {line.label}\n") }
  list
}

// The table of shares, the totals and the notes

fn shares_table(pantries: [Pantry], ledger: Ledger, plan: Plan) -> Text {
  var rows: List<List<Text>> = [
    ["", "", "Fridge", "Chilled", "Chilled", "Dry", "Dry", "Owed", "Owed"],
    ["Pantry", "Need", "space", "share", "sent", "share", "sent", "before", "now"],
  ]
  for j, pantry in pantries {
    chilled = plan.chilled.portions[j]
    dry = plan.dry.portions[j]
    rows.push([
      pantry.name.text,
      Millionths.units(pantry.need).text().without_trailing_zeros(),
      "{pantry.fridge_space}",
      two_places(chilled.share),
      "{chilled.cases}",
      two_places(dry.share),
      "{dry.cases}",
      two_places(ledger.owed(pantry.name.key)),
      two_places(plan.next_ledger.owed(pantry.name.key)),
    ])
  }

  unicode.format_table(rows, [
    :left,
    :right,
    :right,
    :right,
    :right,
    :right,
    :right,
    :right,
    :right,
  ])
}

fn totals(stock: Stock, plan: Plan) -> Text {
  donated = stock.chilled.sum(lot => lot.cases)
    + stock.dry.sum(lot => lot.cases)
    + stock.gifts.sum(gift => gift.cases)
  all_sent = sent(plan.chilled) + sent(plan.dry) + plan.deliveries.sum(one => one.sent)
  all_left = unplaced(plan.chilled) + unplaced(plan.dry) + plan.deliveries.sum(one => one.unplaced)
  "{cases(donated)} donated: {all_sent} sent, {all_left} unplaced.\n"
}

fn sent(divided: Division) -> Int { divided.placements.sum(placement => placement.sent.sum()) }
fn unplaced(divided: Division) -> Int { divided.placements.sum(placement => placement.unplaced) }

// Points out what a misspelled name or a slip in editing the ledger would look like.
fn ledger_notes(pantries: [Pantry], ledger: Ledger) -> List<Text> {
  var notes = List<Text>()
  for pantry in pantries {
    if not ledger.accounts.has(pantry.name.key) {
      notes.push("{pantry.name.text} is new to the ledger, and starts at 0.")
    }
  }

  listed = Set.of(pantries.map(pantry => pantry.name.key))
  var total: i128 = 0
  for key, account in ledger.accounts {
    total += account.owed
    if account.owed != 0 and not listed.has(key) {
      notes.push(
        "{account.pantry} isn't listed this week, and keeps its balance of {two_places(account.owed)}."
      )
    }
  }

  if total != 0 {
    notes.push("The ledger's balances don't add up to 0, so it has been edited.")
  }

  notes
}

// The sections that --by-item adds

// Returns a section for each of the lots that has any cases.
fn item_sections(
  storage: Storage,
  lots: [Lot],
  divided: Division,
  pantries: [Pantry],
  before: Ledger,
  now: Ledger,
) -> List<Text> {
  var sections = List<Text>()
  for i, lot in lots {
    if lot.cases == 0 { continue }
    placement = divided.placements[i]
    left = if placement.unplaced > 0 { ", {placement.unplaced} unplaced" } else { "" }
    var section = "{label(lot.item, storage)}: {cases(lot.cases)}{left}\n"
    item = Item { storage, key: lot.item.key }
    if not pantries.is_empty() {
      section.add(item_table(item, placement, pantries, before, now))
    }

    sections.push(section)
  }

  sections
}

fn item_table(
  item: Item,
  placement: Placement,
  pantries: [Pantry],
  before: Ledger,
  now: Ledger,
) -> Text {
  var rows: List<List<Text>> = [["Pantry", "Part", "Sent", "Owed before", "Owed now"]]
  for j, pantry in pantries {
    rows.push([
      pantry.name.text,
      two_places(placement.parts[j]),
      "{placement.sent[j]}",
      two_places(before.owed_of(item, pantry.name.key)),
      two_places(now.owed_of(item, pantry.name.key)),
    ])
  }

  unicode.format_table(rows, [:left, :right, :right, :right, :right])
}

// Wording

// Names come from the files, so one mustn't be able to add a line or control the terminal. The
// tables don't need this, since format_table does the same to its cells.
fn safe(text: Str) -> Text { printf.replace_control_chars(text) }

// An item's name, and then in parentheses whether it's chilled and any other remark.
fn label(item: Name, storage: Storage, remark: Str? = none) -> Text {
  safe(match (storage, remark) {
    (:dry, none) => item.text
    (:dry, some(more)) => "{item.text} ({more})"
    (:chilled, none) => "{item.text} (chilled)"
    (:chilled, some(more)) => "{item.text} (chilled, {more})"
  })
}

fn cases(count: Int) -> Text {
  if count == 1 { "1 case" } else { "{count} cases" }
}

type Hundredths = Decimal(2)

fn two_places(millionths: Int) -> Text {
  rounded = Hundredths.from_decimal(Millionths.units(millionths), :half_up)
    else panic("a number with fewer places fits")
  rounded.text()
}
