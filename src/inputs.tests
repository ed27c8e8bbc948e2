import ./typing { Clutter, Spelling }

const with_reserved = "item,cases,chilled,reserved_for"

fn stock_mistake(rows: Str) -> Text {
  _ = read_stock("item,cases,chilled\n{rows}") catch e { return "{e.line}: {e.message}" }
  "none"
}

fn pantry_mistake(rows: Str) -> Text {
  _ = read_pantries("pantry,need,fridge_space\n{rows}") catch e { return "{e.line}: {e.message}" }
  "none"
}

// The cases and the pantries

test "rows for the same item and storage are added together" {
  expect read_stock("item,cases,chilled\nMilk,3,yes\nRice,4,no\nmilk,2,Y\nMilk,1,FALSE\n")
    == Stock {
      chilled: [Lot { item: Name("Milk"), cases: 5 }],
      dry: [Lot { item: Name("Rice"), cases: 4 }, Lot { item: Name("Milk"), cases: 1 }],
    }
}

test "an item's rows are added together across apostrophes, and shown as first typed" {
  expect read_stock("item,cases,chilled\nCampbell’s,3,no\nCampbell's,4,no\nCampbell‘s,1,no\n").dry
    == [Lot { item: Name("Campbell’s"), cases: 8 }]
}

test "a spreadsheet's export is read as it is" {
  text = "\u{feff}Fridge Space,Phone, Pantry ,NEED\r\n 4 ,555,\"Oak, East\",12.5\r\n,,,\r\n\r\n"
  expect read_pantries(text)
    == [Pantry { name: Name("Oak, East"), need: 12_500_000, fridge_space: 4 }]
}

test "columns that aren't used may share a heading" {
  text = "pantry,Contact,Phone,Contact,Phone,need,fridge_space\nOak,Ann,555,Bo,556,1,2\n"
  expect read_pantries(text) == [Pantry { name: Name("Oak"), need: 1_000_000, fridge_space: 2 }]
}

test "a blank row is skipped, above the headings or with too few commas" {
  text = each(",,\nitem,cases,chilled\nRice,4,no\n", "item,cases,chilled\nRice,4,no\n \n")
  expect read_stock(text).dry == [Lot { item: Name("Rice"), cases: 4 }]
}

test "a missing heading is a mistake, even with no rows" {
  expect read_stock(each("", "item,cases\n", "item;cases;chilled\n")) fails Mistake { line: 1, .. }
}

test "mistakes in the cases" {
  expect stock_mistake("Rice,1,no\nMilk,2,") == "3: chilled must be yes or no, not blank"
  expect stock_mistake(" ,2,no") == "2: item must be a name, not blank"
  expect stock_mistake("a,1000000000000,no\nb,1,yes")
    == "3: the cases add up to more than a trillion"
  expect stock_mistake("\"Rice,1,no") == "2: a quote isn't closed"
  expect stock_mistake("Rice,1,200,no").starts_with("2: ")

  number = each("-1", "2.5", "ten", "1000000000001", "99999999999999999999")
  expect stock_mistake("Rice,{number},no")
    == "2: cases must be a whole number from 0 to a trillion, not \"{number}\""
}

test "mistakes in the pantries" {
  expect pantry_mistake("Oak,1,1\n oak,2,2") == "3: oak is listed twice"
  expect pantry_mistake("Oak,1,")
    == "2: fridge_space must be a whole number from 0 to a trillion, not blank"
  expect pantry_mistake("a,1000000000000,0\nb,0.000001,0")
    == "3: the needs add up to more than a trillion"
  expect pantry_mistake("Oak,{each("", "-1", "many", "0.0000001", "1e30")},1")
    .starts_with("2: need must be a number")
}

// Reserved rows

test "a row whose reserved_for shows nothing is shared" {
  expect read_stock("{with_reserved}\nRice,4,no,{each("", " ", "\u{a0}", "\u{200b}")}\n")
    == read_stock("item,cases,chilled\nRice,4,no\n")
}

test "a reserved row of 0 cases still gives its place and spelling" {
  stock = read_stock("{with_reserved}\nTEA,0,no,Elm\nRice,1,no,Elm\ntea,2,no,elm\n")
  expect stock.gifts.map(gift => "{gift.cases} {gift.item.text}") == ["2 TEA", "1 Rice"]
}

test "the limit on cases counts the reserved ones" {
  (first, second) = (each("", "Elm"), each("", "Elm", "Oak"))
  expect read_stock(
    "{with_reserved}\na,1000000000000,no,{first}\na,1,no,{second}\n"
  ) fails Mistake { line: 3, message: "the cases add up to more than a trillion" }
}

test "the first row that's reserved for no pantry is the one reported" {
  stock =
    read_stock("{with_reserved}\nTea,1,no,Oak\n\nRice,0,no,Pine\nMilk,1,yes,Fir\nRice,1,no,PINE\n")
  message = "this is reserved for \"Pine\", which isn't among this week's pantries"
  expect check_gifts(stock, read_pantries("pantry,need,fridge_space\nOak,1,0\n")) fails Mistake {
    line: 4,
    message,
  }
}

// The heading reserved_for

test "reserved_for can't be repeated, and isn't asked for if it's missing" {
  expect read_stock("{with_reserved},Reserved For\nRice,1,no,Elm,Oak\n") fails Mistake {
    line: 1,
    message: "there's more than one column called reserved_for",
  }

  message = "there's no column called chilled; expected the headings item,cases,chilled"
  expect read_stock("item,cases\n") fails Mistake { line: 1, message }
}

test "a slip for reserved_for is refused even with no rows, but after a missing column" {
  expect read_stock("\nitem,cases,chilled,Reserved\n") fails Mistake { line: 2, .. }
  message = "there's no column called chilled; expected the headings item,cases,chilled"
  expect read_stock("item,cases,Reserved\n") fails Mistake { line: 1, message }
}

test "of several mistakes in the headings, it's always the same one that's reported" {
  (headings, start) = each(
    ("item,item,cases,Reserved", "there's more than one column called item"),
    ("item,chilled,chilled,Reserved", "there's no column called cases"),
    ("item,item,cases,chilled,Reserved", "the heading \"Reserved\" looks like reserved_for"),
    ("{with_reserved},reserved_for,cases", "there's more than one column called cases"),
  )
  expect read_stock(headings) fails Mistake { message, .. } and message.starts_with(start)
}

test "other headings are still ignored, and so is any beside reserved_for or among the pantries" {
  plain = read_stock("item,cases,chilled\nRice,6,no\n")
  other = each("Earmarked", "Preservatives", "Reser", "Not reserved")
  expect read_stock("item,cases,chilled,{other}\nRice,6,no,Elm\n") == plain
  expect read_stock("Reserved by,{with_reserved}\nAnn,Rice,6,no,\n") == plain
  expect read_pantries("pantry,need,fridge_space,Reserved\nOak,1,2,yes\n").size == 1
}

test "a gift is never shared out under a heading that begins as reserved_for does" (
  spelling: Spelling,
  drawn: Text,
  clutter: Clutter,
) {
  if spelling.begins_with_line_break() { return }
  for ending in ["", "e", "ed", "ed-for", "edfor", "ed for", "ed for whom", "ation", "e{drawn}"] {
    heading = spelling.of("Reserv{ending.replace("\"", "")}")
    lines = clutter.added_to("item,cases,chilled,HERE\nRice,6,no,Elm")
    stock = read_stock(lines.join("\n").replace("HERE", heading)) catch mistake {
      expect ending != "ed for" and lines[mistake.line - 1].contains("HERE")
      expect mistake.message.contains(heading)
      continue
    }

    expect stock.dry.is_empty() and stock.gifts.map(gift => gift.pantry.text) == ["Elm"]
  }
}
