// The ways that people type a file, which the tests of the readers draw from.
import unicode
import ./inputs
import ./sheet { Mistake }

pub const ditto_message = "this looks like a ditto mark (\"); type the value in its place"

// Ways to spell the same words

pub table Apostrophe | text: Str {
  straight           | "'"
  opening            | "‘"
  closing            | "’"
}

pub table Gap | text: Str {
  space       | " "
  two_spaces  | "  "
  no_break    | "\u{a0}"
  narrow      | "\u{202f}"
  ideographic | "\u{3000}"
  tab         | "\t"
  wrapped     | " \r\n"
}

pub table Invisible | text: Str {
  nothing           | ""
  zero_width        | "\u{200b}"
  soft_hyphen       | "\u{ad}"
  direction_mark    | "\u{200e}"
  word_joiner       | "\u{2060}"
  byte_order        | "\u{feff}"
}

// One of the ways to type some words that a reader takes for the same thing.
pub data Spelling {
  gap: Gap,
  apostrophe: Apostrophe,
  invisible: Invisible,
  at: u8,
  is_padded: Bool,
  is_upper: Bool,
  has_separate_accents: Bool,
}

// Returns a quoted cell.
pub fn Spelling.of(self, words: Str) -> Text {
  var plain: Text = if @is_padded { " {words} " } else { "{words}" }
  if @is_upper { plain = unicode.upper(plain) }
  if @has_separate_accents { plain = unicode.nfd(plain) }
  var typed = ""
  for i, character in plain.char_list() {
    if i == Int(@at) % plain.char_count() { typed.add(@invisible.text) }
    match character {
      ' ' => typed.add(@gap.text)
      '\'' => typed.add(@apostrophe.text)
      else => typed.push_char(character)
    }
  }

  "\"{typed}\""
}

// The cases and the pantries refuse such a cell, as they do a ditto mark at the end of a row.
pub fn Spelling.begins_with_line_break(self) -> Bool { @is_padded and @gap is :wrapped }

// Columns and rows that hold no data

pub table Unused | text: Str {
  empty          | ""
  space          | " "
  notes          | "Notes"
  same_notes     | "NOTES"
  quoted         | "\"a, b\""
}

pub table Blank | text: Str {
  empty         | ""
  spaces        | " \t"
  invisible     | "\u{200b}"
  narrow        | ","
  three         | ",,"
  wide          | ", ,\"\",,,,,,,,,,,,"
}

// What a sheet may have besides its data, and where.
pub data Clutter { columns: List<(u8, Unused, Unused)>, rows: List<(u8, Blank)> }

// Adds the clutter to a plain file, in which the headings come first.
pub fn Clutter.added_to(self, plain: Str) -> List<Text> {
  var lines = List<Text>()
  for i, line in plain.lines() {
    var cells = line.split(',').map(each => "{each}")
    for (at, heading, content) in @columns {
      cells.insert(Int(at) % (cells.size + 1), if i == 0 { heading.text } else { content.text })
    }

    lines.push(cells.join(","))
  }

  for (at, blank) in @rows { lines.insert(Int(at) % (lines.size + 1), blank.text) }
  lines
}

// The two files that are typed each week

// Each has unused columns at the start, in the middle and at the end.
pub table Weekly | plain: Str {
  cases          | "a,item,b,cases,chilled,c\n,Rice,x,4,no,x\nx,Milk,,2,yes,\nx,Tea,x,1,no,x"
  pantries       | "a,pantry,b,need,fridge_space,c\n,Oak,x,4,0,x\nx,Elm,,2,9,\nx,Ash,x,1,3,x"
}

pub fn Weekly.mistake_in(self, text: Str) -> Mistake? {
  {
    match self {
      :cases => _ = inputs.read_stock(text)
      :pantries => _ = inputs.read_pantries(text)
    }
  } catch mistake {
    return mistake
  }

  none
}
