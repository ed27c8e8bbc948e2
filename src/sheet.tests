// What the three files have in common, tried through their readers.
import ./inputs
import ./ledger_file

// These are all different names, though some only differ by a space or an accent.
table Place   | words: Str {
  oak_st      | "Oak St"
  oakst       | "OakSt"
  oak_st_east | "Oak St East"
  cafe        | "Cafe St"
  accented    | "Caf\u{e9} St"
}

table Gap     | text: Str {
  space       | " "
  two_spaces  | "  "
  no_break    | "\u{a0}"
  narrow      | "\u{202f}"
  ideographic | "\u{3000}"
  tab         | "\t"
  wrapped     | " \r\n"
}

table Invisible  | text: Str {
  nothing        | ""
  zero_width     | "\u{200b}"
  soft_hyphen    | "\u{ad}"
  direction_mark | "\u{200e}"
  word_joiner    | "\u{2060}"
  byte_order     | "\u{feff}"
}

// One of the ways to type some words that a reader takes for the same thing.
data Spelling {
  gap: Gap,
  invisible: Invisible,
  at: u8,
  is_padded: Bool,
  is_upper: Bool,
  has_separate_accents: Bool,
}

// Returns a quoted cell.
fn Spelling.of(self, words: Str) -> Text {
  var plain: Text = if @is_padded { " {words} " } else { "{words}" }
  if @is_upper { plain = unicode.upper(plain) }
  if @has_separate_accents { plain = unicode.nfd(plain) }
  var typed = ""
  for i, character in plain.char_list() {
    if i == Int(@at) % plain.char_count() { typed.add(@invisible.text) }
    if character == ' ' { typed.add(@gap.text) } else { typed.push_char(character) }
  }

  "\"{typed}\""
}

test "two names are the same in every file just when they read the same" (
  place: Place,
  spelling: Spelling,
  other_spelling: Spelling,
) {
  for other_place in Place.all {
    (name, other) = (spelling.of(place.words), other_spelling.of(other_place.words))
    is_same = place == other_place

    pantries = "pantry,need,fridge_space\n{name},1,2\n{other},1,2\n"
    if is_same {
      expect inputs.read_pantries(pantries) fails Mistake { .. }
    } else {
      expect inputs.read_pantries(pantries).size == 2
    }

    stock = inputs.read_stock("item,cases,chilled\n{name},1,no\n{other},2,no\n")
    expect stock.dry.map(lot => lot.cases) == if is_same { [3][..] } else { [1, 2][..] }

    ledger = ledger_file.read("pantry,owed\n{name},0.5\n")
    listed = inputs.read_pantries("pantry,need,fridge_space\n{other},1,2\n")
    expect ledger.owed(listed[0].name.key) == if is_same { 500_000 } else { 0 }
  }
}

test "a heading is found however it's spelled" (spelling: Spelling) {
  headings = "{spelling.of("pantry")},{spelling.of("need")},{spelling.of("fridge space")}"
  expect inputs.read_pantries("{headings}\nOak,1,2\n")[0].fridge_space == 2
}

test "a name that shows nothing is blank" (spelling: Spelling) {
  expect inputs.read_pantries("pantry,need,fridge_space\n{spelling.of(" ")},1,2\n") fails Mistake {
    line: 2,
    message: "pantry must be a name, not blank",
  }
}
