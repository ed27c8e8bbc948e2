// What the three files have in common, tried through their readers.
import ./inputs
import ./ledger_file
import ./typing { Clutter, Spelling, Weekly, ditto_message }

// These are all different names, though some only differ by a space, an accent or punctuation.
table Place     | words: Str {
  oak_st        | "Oak St"
  oakst         | "OakSt"
  oak_st_east   | "Oak St East"
  cafe          | "Cafe St"
  accented      | "Caf\u{e9} St"
  annes         | "St. Anne's"
  no_apostrophe | "St. Annes"
  no_period     | "St Anne's"
  backtick      | "St. Anne`s"
  acute         | "St. Anne\u{b4}s"
  quoted        | "'Tis 'n' Such"
}

fn line_of_mistake(cases: Str) -> Int? {
  _ = inputs.read_stock(cases) catch mistake { return mistake.line }
  none
}

// Spelling

test "two names are the same in every file just when they read the same" (
  place: Place,
  spelling: Spelling,
  other_spelling: Spelling,
) {
  for other_place in Place.all {
    (name, other) = (spelling.of(place.words), other_spelling.of(other_place.words))
    is_same = place == other_place

    ledger = ledger_file.read("pantry,owed\n{name},0.5\n")
    if not other_spelling.begins_with_line_break() {
      listed = inputs.read_pantries("pantry,need,fridge_space\n{other},1,2\n")
      expect ledger.owed(listed[0].name.key) == if is_same { 500_000 } else { 0 }
    }

    pantries = "pantry,need,fridge_space\n{name},1,2\n{other},1,2\n"
    cases = "item,cases,chilled\n{name},1,no\n{other},2,no\n"
    if spelling.begins_with_line_break() or other_spelling.begins_with_line_break() {
      expect Weekly.pantries.mistake_in(pantries)?.message == ditto_message
      expect Weekly.cases.mistake_in(cases)?.message == ditto_message
      continue
    }

    if is_same {
      expect inputs.read_pantries(pantries) fails Mistake { .. }
    } else {
      expect inputs.read_pantries(pantries).size == 2
    }

    stock = inputs.read_stock(cases)
    expect stock.dry.map(lot => lot.cases) == if is_same { [3][..] } else { [1, 2][..] }
  }
}

test "a heading is found however it's spelled" (spelling: Spelling) {
  headings = "{spelling.of("pantry")},{spelling.of("need")},{spelling.of("fridge space")}"
  text = "{headings}\nOak,1,2\n"
  if spelling.begins_with_line_break() {
    expect Weekly.pantries.mistake_in(text) == Mistake { line: 1, message: ditto_message }
  } else {
    expect inputs.read_pantries(text)[0].fridge_space == 2
  }
}

test "a name that shows nothing is blank" (spelling: Spelling) {
  text = "pantry,need,fridge_space\n{spelling.of(" ")},1,2\n"
  message = if spelling.gap is :wrapped {
    ditto_message
  } else {
    "pantry must be a name, not blank"
  }

  expect Weekly.pantries.mistake_in(text) == Mistake { line: 2, message }
}

// Other columns and blank rows

test "other columns and blank rows make no difference to any file" (clutter: Clutter) {
  cases = "item,cases,chilled\nMilk,3,yes\nRice,4,no"
  expect inputs.read_stock(clutter.added_to(cases).join("\n")) == inputs.read_stock(cases)

  pantries = "pantry,need,fridge_space\nOak,3,2\nElm,1,0"
  expect inputs.read_pantries(clutter.added_to(pantries).join("\n"))
    == inputs.read_pantries(pantries)

  ledger = "pantry,owed\nOak,0.5\n'007,-0.5"
  expect ledger_file.read(clutter.added_to(ledger).join("\n")) == ledger_file.read(ledger)
}

test "other columns and blank rows don't hide a mistake, or where it is" (clutter: Clutter) {
  // Each has the word "wrong" on the line at fault.
  for plain in [
    "item,cases,wrong\nRice,4,no",
    "item,cases,chilled,CASES,wrong\nRice,4,no,5,x",
    "item,cases,chilled\nRice,4,no\nTea,wrong,no",
    "item,cases,chilled\nRice,4,no\nwrong,4",
    "item,chilled,cases\nRice,no,4\nwrong,no,1,200",
  ] {
    lines = clutter.added_to(plain)
    at = lines.find_where(line => line.contains("wrong")) else panic("each has the word")
    expect line_of_mistake(lines.join("\n")) == at + 1
  }
}
