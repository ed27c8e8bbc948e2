// The text that the coordinator reads: who gets what, what's unplaced, and why.
import printf
import unicode
import ./division { Division, Placement }
import ./gifts { Delivery }
import ./ledger { Item, Ledger, Storage }
import ./pantry { Pantry }
import ./sheet { Millionths }
import ./week { Lot, Plan, Stock }

pub fn write(
  stock: Stock,
  pantries: [Pantry],
  ledger: Ledger,
  plan: Plan,
  is_first_week: Bool,
  by_item: Bool,
) -> Text {
  (gifts_sent, gifts_left) = gift_lines(plan.deliveries, pantries)
  var sections = List<Text>()
  for j, pantry in pantries {
    sections.push(
      packing_list(pantry.name.text, stock, plan, gifts_sent[j], placement => placement.sent[j])
    )
  }

  all_left = unplaced(plan.chilled) + unplaced(plan.dry) + plan.deliveries.sum(one => one.unplaced)
  if all_left > 0 {
    reason = if pantries.any(pantry => pantry.need > 0) {
      "no refrigerator space"
    } else {
      "no pantry has a need"
    }

    sections.push(
      packing_list("UNPLACED ({reason})", stock, plan, gifts_left, placement => placement.unplaced)
    )
  }

  if not pantries.is_empty() { sections.push(shares_table(pantries, ledger, plan)) }
  donated = stock.chilled.sum(lot => lot.cases)
    + stock.dry.sum(lot => lot.cases)
    + stock.gifts.sum(gift => gift.cases)
  all_sent = sent(plan.chilled) + sent(plan.dry) + plan.deliveries.sum(one => one.sent)
  sections.push("{cases(donated)} donated: {all_sent} sent, {all_left} unplaced.\n")

  notes = ledger_notes(pantries, ledger)
  if not is_first_week and not notes.is_empty() {
    sections.push(notes.map(note => "Note: {printf.replace_control_chars(note)}\n").join(""))
  }

  if by_item {
    sections.append(
      item_sections(:chilled, stock.chilled, plan.chilled, pantries, ledger, plan.next_ledger)
    )
    sections.append(item_sections(:dry, stock.dry, plan.dry, pantries, ledger, plan.next_ledger))
  }

  sections.join("\n")
}

// Points out what a misspelled name or a slip in editing the ledger would look like.
fn ledger_notes(pantries: [Pantry], ledger: Ledger) -> List<Text> {
  var notes = List<Text>()
  for pantry in pantries {
    if not ledger.accounts.has(pantry.name.key) {
      notes.push("{pantry.name.text} is new to the ledger, and starts at 0.")
    }
  }

  listed = Set.of(pantries.map(pantry => pantry.name.key))
  var total: i128 = 0
  for key, account in ledger.accounts {
    total += account.owed
    if account.owed != 0 and not listed.has(key) {
      notes.push(
        "{account.pantry} isn't listed this week, and keeps its balance of {two_places(account.owed)}."
      )
    }
  }

  if total != 0 {
    notes.push("The ledger's balances don't add up to 0, so it has been edited.")
  }

  notes
}

fn sent(divided: Division) -> Int { divided.placements.sum(placement => placement.sent.sum()) }
fn unplaced(divided: Division) -> Int { divided.placements.sum(placement => placement.unplaced) }

fn cases(count: Int) -> Text {
  if count == 1 { "1 case" } else { "{count} cases" }
}

data GiftLine { count: Int, label: Text }

// Returns the lines that end each pantry's list, and those that end the unplaced one.
fn gift_lines(
  deliveries: [Delivery],
  pantries: [Pantry],
) -> (List<List<GiftLine>>, List<GiftLine>) {
  var by_pantry = List.filled(pantries.size, List<GiftLine>()), left = List<GiftLine>()
  for storage in [Storage.chilled, Storage.dry] {
    for delivery in deliveries {
      if delivery.gift.storage != storage { continue }
      item = printf.replace_control_chars(delivery.gift.item.text)
      note = if storage is :chilled { "chilled, reserved" } else { "reserved" }
      if delivery.sent > 0 {
        by_pantry[delivery.to].push(GiftLine { count: delivery.sent, label: "{item} ({note})" })
      }

      if delivery.unplaced > 0 {
        pantry = printf.replace_control_chars(pantries[delivery.to].name.text)
        left.push(GiftLine { count: delivery.unplaced, label: "{item} ({note} for {pantry})" })
      }
    }
  }

  (by_pantry, left)
}

// `part` says how many of a shared lot's cases belong on this list.
fn packing_list(
  title: Str,
  stock: Stock,
  plan: Plan,
  reserved: [GiftLine],
  part: fn(Placement) -> Int,
) -> Text {
  chilled = plan.chilled.placements.map(part)
  dry = plan.dry.placements.map(part)
  total = chilled.sum() + dry.sum() + reserved.sum(line => line.count)
  heading = "{printf.replace_control_chars(title)}: {cases(total)}\n"
  heading
    + item_lines(stock.chilled, chilled, :chilled)
    + item_lines(stock.dry, dry, :dry)
    + reserved.map(line => list_line(line.count, line.label)).join("")
}

fn label(lot: Lot, storage: Storage) -> Text {
  name = printf.replace_control_chars(lot.item.text)
  if storage is :chilled { "{name} (chilled)" } else { name }
}

fn item_lines(lots: [Lot], counts: [Int], storage: Storage) -> Text {
  var lines = ""
  for i, lot in lots {
    if counts[i] == 0 { continue }
    lines.add(list_line(counts[i], label(lot, storage)))
  }

  lines
}

fn list_line(count: Int, what: Str) -> Text { "  {"{count}".pad_start(4)}  {what}\n" }

fn shares_table(pantries: [Pantry], ledger: Ledger, plan: Plan) -> Text {
  var rows: List<List<Text>> = [
    ["", "", "Fridge", "Chilled", "Chilled", "Dry", "Dry", "Owed", "Owed"],
    ["Pantry", "Need", "space", "share", "sent", "share", "sent", "before", "now"],
  ]
  for j, pantry in pantries {
    chilled = plan.chilled.portions[j]
    dry = plan.dry.portions[j]
    rows.push([
      pantry.name.text,
      Millionths.units(pantry.need).text().without_trailing_zeros(),
      "{pantry.fridge_space}",
      two_places(chilled.share),
      "{chilled.cases}",
      two_places(dry.share),
      "{dry.cases}",
      two_places(ledger.owed(pantry.name.key)),
      two_places(plan.next_ledger.owed(pantry.name.key)),
    ])
  }

  unicode.format_table(rows, [
    :left,
    :right,
    :right,
    :right,
    :right,
    :right,
    :right,
    :right,
    :right,
  ])
}

// Returns a section for each of the lots that has any cases.
fn item_sections(
  storage: Storage,
  lots: [Lot],
  divided: Division,
  pantries: [Pantry],
  before: Ledger,
  now: Ledger,
) -> List<Text> {
  var sections = List<Text>()
  for i, lot in lots {
    if lot.cases == 0 { continue }
    placement = divided.placements[i]
    left = if placement.unplaced > 0 { ", {placement.unplaced} unplaced" } else { "" }
    var section = "{label(lot, storage)}: {cases(lot.cases)}{left}\n"
    item = Item { storage, key: lot.item.key }
    if not pantries.is_empty() {
      section.add(item_table(item, placement, pantries, before, now))
    }

    sections.push(section)
  }

  sections
}

fn item_table(
  item: Item,
  placement: Placement,
  pantries: [Pantry],
  before: Ledger,
  now: Ledger,
) -> Text {
  var rows: List<List<Text>> = [["Pantry", "Part", "Sent", "Owed before", "Owed now"]]
  for j, pantry in pantries {
    rows.push([
      pantry.name.text,
      two_places(placement.parts[j]),
      "{placement.sent[j]}",
      two_places(before.owed_of(item, pantry.name.key)),
      two_places(now.owed_of(item, pantry.name.key)),
    ])
  }

  unicode.format_table(rows, [:left, :right, :right, :right, :right])
}

type Hundredths = Decimal(2)

fn two_places(millionths: Int) -> Text {
  rounded = Hundredths.from_decimal(Millionths.units(millionths), :half_up)
    else panic("a number with fewer places fits")
  rounded.text()
}
