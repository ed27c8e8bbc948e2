// What the three files have in common, tried through their readers.
import ./inputs
import ./ledger_file

// These are all different names, though some only differ by a space, an accent or punctuation.
table Place     | words: Str {
  oak_st        | "Oak St"
  oakst         | "OakSt"
  oak_st_east   | "Oak St East"
  cafe          | "Cafe St"
  accented      | "Caf\u{e9} St"
  annes         | "St. Anne's"
  no_apostrophe | "St. Annes"
  no_period     | "St Anne's"
  backtick      | "St. Anne`s"
  acute         | "St. Anne\u{b4}s"
  quoted        | "'Tis 'n' Such"
}

table Apostrophe | text: Str {
  straight       | "'"
  opening        | "‘"
  closing        | "’"
}

table Gap     | text: Str {
  space       | " "
  two_spaces  | "  "
  no_break    | "\u{a0}"
  narrow      | "\u{202f}"
  ideographic | "\u{3000}"
  tab         | "\t"
  wrapped     | " \r\n"
}

table Invisible  | text: Str {
  nothing        | ""
  zero_width     | "\u{200b}"
  soft_hyphen    | "\u{ad}"
  direction_mark | "\u{200e}"
  word_joiner    | "\u{2060}"
  byte_order     | "\u{feff}"
}

// One of the ways to type some words that a reader takes for the same thing.
data Spelling {
  gap: Gap,
  apostrophe: Apostrophe,
  invisible: Invisible,
  at: u8,
  is_padded: Bool,
  is_upper: Bool,
  has_separate_accents: Bool,
}

// Returns a quoted cell.
fn Spelling.of(self, words: Str) -> Text {
  var plain: Text = if @is_padded { " {words} " } else { "{words}" }
  if @is_upper { plain = unicode.upper(plain) }
  if @has_separate_accents { plain = unicode.nfd(plain) }
  var typed = ""
  for i, character in plain.char_list() {
    if i == Int(@at) % plain.char_count() { typed.add(@invisible.text) }
    match character {
      ' ' => typed.add(@gap.text)
      '\'' => typed.add(@apostrophe.text)
      else => typed.push_char(character)
    }
  }

  "\"{typed}\""
}

// The cases and the pantries refuse such a cell, as they do a ditto mark at the end of a row.
fn Spelling.begins_with_line_break(self) -> Bool { @is_padded and @gap is :wrapped }

const ditto_message = "this looks like a ditto mark (\"); type the value in its place"

test "two names are the same in every file just when they read the same" (
  place: Place,
  spelling: Spelling,
  other_spelling: Spelling,
) {
  for other_place in Place.all {
    (name, other) = (spelling.of(place.words), other_spelling.of(other_place.words))
    is_same = place == other_place

    ledger = ledger_file.read("pantry,owed\n{name},0.5\n")
    if not other_spelling.begins_with_line_break() {
      listed = inputs.read_pantries("pantry,need,fridge_space\n{other},1,2\n")
      expect ledger.owed(listed[0].name.key) == if is_same { 500_000 } else { 0 }
    }

    pantries = "pantry,need,fridge_space\n{name},1,2\n{other},1,2\n"
    cases = "item,cases,chilled\n{name},1,no\n{other},2,no\n"
    if spelling.begins_with_line_break() or other_spelling.begins_with_line_break() {
      expect Weekly.pantries.mistake_in(pantries)?.message == ditto_message
      expect Weekly.cases.mistake_in(cases)?.message == ditto_message
      continue
    }

    if is_same {
      expect inputs.read_pantries(pantries) fails Mistake { .. }
    } else {
      expect inputs.read_pantries(pantries).size == 2
    }

    stock = inputs.read_stock(cases)
    expect stock.dry.map(lot => lot.cases) == if is_same { [3][..] } else { [1, 2][..] }
  }
}

// A straight apostrophe at the start of a name is also the mark that the ledger's writer adds.
test "a ledger with any styles of apostrophe in it keeps the whole balance" (
  rows: List<(Apostrophe, Apostrophe, i32)>,
  listed: Apostrophe,
) {
  for (start, end) in [("O", "s"), ("", "s"), ("", ""), ("", "=x")] {
    // An earlier version kept an account for each spelling, and saved them all.
    var saved = Map<Text, Int>()
    for (first, second, owed) in rows {
      saved.get_or_insert("{start}{first.text}7{second.text}{end}", 0) += owed
    }

    var writer = csv.Writer.for_people(',', [:words])
    writer.write_row(["pantry", "owed"])
    for name, owed in saved { writer.write_row([name, Millionths.units(owed).text()]) }

    ledger = ledger_file.read(writer.take_text())
    key = Name("{start}{listed.text}7{listed.text}{end}").key
    expect ledger.owed(key) == saved.values().sum() and ledger.accounts.size == min(rows.size, 1)
    expect ledger_file.read(ledger_file.write(ledger)) == ledger
  }
}

test "a heading is found however it's spelled" (spelling: Spelling) {
  headings = "{spelling.of("pantry")},{spelling.of("need")},{spelling.of("fridge space")}"
  text = "{headings}\nOak,1,2\n"
  if spelling.begins_with_line_break() {
    expect Weekly.pantries.mistake_in(text) == Mistake { line: 1, message: ditto_message }
  } else {
    expect inputs.read_pantries(text)[0].fridge_space == 2
  }
}

test "a name that shows nothing is blank" (spelling: Spelling) {
  text = "pantry,need,fridge_space\n{spelling.of(" ")},1,2\n"
  message = if spelling.gap is :wrapped {
    ditto_message
  } else {
    "pantry must be a name, not blank"
  }

  expect Weekly.pantries.mistake_in(text) == Mistake { line: 2, message }
}

table Unused | text: Str {
  empty      | ""
  space      | " "
  notes      | "Notes"
  same_notes | "NOTES"
  quoted     | "\"a, b\""
}

table Blank | text: Str {
  empty     | ""
  spaces    | " \t"
  invisible | "\u{200b}"
  narrow    | ","
  three     | ",,"
  wide      | ", ,\"\",,,,,,,,,,,,"
}

// What a sheet may have besides its data, and where.
data Clutter { columns: List<(u8, Unused, Unused)>, rows: List<(u8, Blank)> }

// Adds the clutter to a plain file, in which the headings come first.
fn Clutter.added_to(self, plain: Str) -> List<Text> {
  var lines = List<Text>()
  for i, line in plain.lines() {
    var cells = line.split(',').map(each => "{each}")
    for (at, heading, content) in @columns {
      cells.insert(Int(at) % (cells.size + 1), if i == 0 { heading.text } else { content.text })
    }

    lines.push(cells.join(","))
  }

  for (at, blank) in @rows { lines.insert(Int(at) % (lines.size + 1), blank.text) }
  lines
}

test "other columns and blank rows make no difference to any file" (clutter: Clutter) {
  cases = "item,cases,chilled\nMilk,3,yes\nRice,4,no"
  expect inputs.read_stock(clutter.added_to(cases).join("\n")) == inputs.read_stock(cases)

  pantries = "pantry,need,fridge_space\nOak,3,2\nElm,1,0"
  expect inputs.read_pantries(clutter.added_to(pantries).join("\n"))
    == inputs.read_pantries(pantries)

  ledger = "pantry,owed\nOak,0.5\n'007,-0.5"
  expect ledger_file.read(clutter.added_to(ledger).join("\n")) == ledger_file.read(ledger)
}

fn line_of_mistake(cases: Str) -> Int? {
  _ = inputs.read_stock(cases) catch mistake { return mistake.line }
  none
}

test "other columns and blank rows don't hide a mistake, or where it is" (clutter: Clutter) {
  // Each has the word "wrong" on the line at fault.
  for plain in [
    "item,cases,wrong\nRice,4,no",
    "item,cases,chilled,CASES,wrong\nRice,4,no,5,x",
    "item,cases,chilled\nRice,4,no\nTea,wrong,no",
    "item,cases,chilled\nRice,4,no\nwrong,4",
    "item,chilled,cases\nRice,no,4\nwrong,no,1,200",
  ] {
    lines = clutter.added_to(plain)
    at = lines.find_where(line => line.contains("wrong")) else panic("each has the word")
    expect line_of_mistake(lines.join("\n")) == at + 1
  }
}

table LineBreak | text: Str {
  lf            | "\n"
  cr_lf         | "\r\n"
}

// What can follow a ditto mark without anyone seeing it.
table Padding | text: Str {
  nothing     | ""
  spaces      | "  "
  tab         | "\t"
  no_break    | "\u{a0}"
  invisible   | " \u{200b}"
}

// Each has unused columns at the start, in the middle and at the end.
table Weekly | plain: Str {
  cases      | "a,item,b,cases,chilled,c\n,Rice,x,4,no,x\nx,Milk,,2,yes,\nx,Tea,x,1,no,x"
  pantries   | "a,pantry,b,need,fridge_space,c\n,Oak,x,4,0,x\nx,Elm,,2,9,\nx,Ash,x,1,3,x"
}

fn Weekly.mistake_in(self, text: Str) -> Mistake? {
  {
    match self {
      :cases => _ = inputs.read_stock(text)
      :pantries => _ = inputs.read_pantries(text)
    }
  } catch mistake {
    return mistake
  }

  none
}

data Spot { row: u8, column: u8 }

// Puts a ditto mark in each of these cells. Only the first is padded, since anything after a
// closing quote is refused by itself.
fn with_dittos(plain: Str, spots: [Spot], padding: Padding, line_break: LineBreak) -> Text {
  var rows = plain.lines().map(line => line.split(',').map(each => "{each}"))
  for spot in spots { rows[Int(spot.row) % 4][Int(spot.column) % 6] = "\"" }
  (before, after) = rows.map(row => row.join(",")).join(line_break.text).cut('"')
  "{before}\"{padding.text}{after else panic("there's a spot")}"
}

test "nothing is read from a file with ditto marks, wherever they are" (
  file: Weekly,
  spots: List<Spot>,
  padding: Padding,
  line_break: LineBreak,
) {
  expect file.mistake_in(file.plain) is none

  // Two in one column leave every row with the right number of cells, so always try those.
  for column in 0..6 {
    for (upper, lower) in [(1, 2), (1, 3), (2, 3), (0, 1), (0, 3)] {
      pair = [upper, lower].map(row => Spot { row: u8(row), column: u8(column) })
      mistake = file.mistake_in(with_dittos(file.plain, pair, padding, line_break))
      expect mistake is some(found) and found.line == upper + 1 and found.message == ditto_message
      expect file.mistake_in(with_dittos(file.plain, pair + spots, padding, line_break)) is not none
    }
  }
}

table Piece | text: Str {
  word      | "Dock"
  quote     | "\"\""
  space     | " "
  comma     | ","
  lf        | "\n"
  cr_lf     | "\r\n"
}

test "a quoted cell is only refused if it spans lines, and begins as a ditto mark's does" (
  file: Weekly,
  pieces: List<Piece>,
) {
  quoted = "\"{pieces.map(piece => piece.text).join("")}\""
  is_ditto = pieces.any(piece => piece is :lf | :cr_lf)
    and pieces.first_where(piece => piece is not :space) is some(:comma | :lf | :cr_lf)

  // The cell ends the last row, or else a row of its own that has nothing else.
  mistake = file.mistake_in("{file.plain.trim_suffix("x")}{quoted}")
  expect mistake?.line == if is_ditto { 4 } else { none }
  if is_ditto {
    expect file.mistake_in("{file.plain}\n,{quoted}") is some(found)
      and found.line == 5
      and found.message == ditto_message
  }

  // The program writes the ledger, and a name in it may begin with anything.
  expect ledger_file.read("pantry,owed,note\nOak,0.5,{quoted}").owed("oak") == 500_000
}

table Label   | words: Str      | is_totals: Bool {
  total       | "Total"         | true
  totals      | "Totals"        | true
  subtotal    | "Subtotal"      | true
  grand_total | "Grand total"   | true
  total_care  | "Total Care"    | false
  ends_so     | "Oak total"     | false
  totally     | "Totally"       | false
  grand       | "Grand"         | false
  inner_colon | "Total: cereal" | false
}

test "just the names of totals are refused, however they're typed, and the ledger keeps them all" (
  file: Weekly,
  spelling: Spelling,
) {
  // Each file's own numbers, blanks, and something that's a mistake in itself.
  rests = [if file is :cases { "7,no" } else { "7,2" }, ",", "#REF!,"]
  for label in Label.all {
    for colon in ["", ":", " :"] {
      name = spelling.of("{label.words}{colon}")
      expect ledger_file.read("pantry,owed\n{name},0.5\n").accounts.values()[0].owed == 500_000

      typed = unicode.trim(name.trim_chars("\""))
      expected: Mistake? = if spelling.begins_with_line_break() {
        Mistake { line: 5, message: ditto_message }
      } else if label.is_totals {
        message = "\"{typed}\" looks like a totals row; delete the row or rename it"
        Mistake { line: 5, message }
      } else {
        none
      }

      for rest in rests[..if label.is_totals { rests.size } else { 1 }] {
        expect file.mistake_in("{file.plain}\n,{name},,{rest},") == expected
      }
    }
  }
}

test "a gift is never shared out under a heading that begins as reserved_for does" (
  spelling: Spelling,
  drawn: Text,
  clutter: Clutter,
) {
  if spelling.begins_with_line_break() { return }
  for ending in ["", "e", "ed", "ed-for", "edfor", "ed for", "ed for whom", "ation", "e{drawn}"] {
    heading = spelling.of("Reserv{ending.replace("\"", "")}")
    lines = clutter.added_to("item,cases,chilled,HERE\nRice,6,no,Elm")
    stock = inputs.read_stock(lines.join("\n").replace("HERE", heading)) catch mistake {
      expect ending != "ed for" and lines[mistake.line - 1].contains("HERE")
      expect mistake.message.contains(heading)
      continue
    }

    expect stock.dry.is_empty() and stock.gifts.map(gift => gift.pantry.text) == ["Elm"]
  }
}

table Mark   | text: Str {
  straight   | "\"\""
  opening    | "“"
  closing    | "”"
  apostrophe | "'"
  left       | "‘"
  right      | "’"
  ditto      | "\u{3003}"
}

test "just the names that have only ditto marks are refused, and the ledger keeps them all" (
  file: Weekly,
  first: Mark,
  others: List<(Padding, Invisible, Mark)>,
) {
  more = others.map(((padding, invisible, mark)) => "{padding.text}{invisible.text}{mark.text}")
  marks = first.text + more.join("")
  rest = if file is :cases { "7,no" } else { "7,2" }
  for name in [marks, " {marks}\u{200b} "] {
    // A row with one ditto mark often has more, or blanks.
    for cells in [rest, ",", "\u{3003},\u{3003}"] {
      expect file.mistake_in("{file.plain}\n,\"{name}\",,{cells},")
        == Mistake { line: 5, message: ditto_message }
    }

    ledger = ledger_file.read("pantry,owed\n\"{name}\",0.5\n")
    expect ledger.accounts.values().map(account => account.owed) == [500_000]
    expect ledger_file.read(ledger_file.write(ledger)) == ledger
  }

  for name in ["12{marks} pizza", "{marks}n{marks}", "{marks}."] {
    expect file.mistake_in("{file.plain}\n\"{marks}\",\"{name}\",,{rest},\"{marks}\"") is none
  }
}

test "any ledger that the first version could save opens with every balance, as does the next" (
  rows: List<(Invisible, Gap?, Text?, Invisible, i32)>,
) {
  // It took any name that wasn't all spaces, and told names apart by `name_key`.
  var writer = csv.Writer.for_people(',', [:words]), keys = Set<Text>(), owed = Map<Text, Int>()
  writer.write_row(["pantry", "owed"])
  for (start, gap, words, end, balance) in rows {
    typed = "{start.text}{gap?.text else ""}{words else ""}{end.text}"
    name = unicode.trim(typed)
    if name.is_empty() or not keys.add(unicode.name_key(name)) { continue }
    writer.write_row([name, Millionths.units(balance).text()])
    owed.get_or_insert(key_of(name), 0) += balance
  }

  ledger = ledger_file.read("\u{feff}{writer.take_text()}")
  expect ledger.accounts.size == owed.size and owed.all((key, sum) => ledger.owed(key) == sum)
  expect ledger_file.read(ledger_file.write(ledger)) == ledger
}

test "a ledger's name can't be empty, or all spaces" (gap: Gap?) {
  expect ledger_file.read("pantry,owed\n\"{gap?.text else ""}\",0.5\n") fails Mistake {
    line: 2,
    message: "pantry must be a name, not blank",
  }
}
