// What each pantry is owed from the rounding of earlier weeks.
import unicode

// A name as someone typed it. Two names with the same key mean the same thing.
pub type Name { pub readonly text: Text, pub readonly key: Text }

pub fn Name.new(typed: Str) -> Name { Name { text: unicode.trim(typed), key: key_of(typed) } }

// Returns a name that matches no pantry's, since no other key begins with a space.
pub fn Name.set_apart(self) -> Name { Name { text: @text, key: " {@text}" } }

// Ignores case, and whatever a reader wouldn't notice: invisible characters, the kind and number of
// the spaces, and the style of an apostrophe. It's empty if the text shows nothing.
pub fn key_of(typed: Str) -> Text {
  var visible = ""
  for character in typed.chars {
    if unicode.is_default_ignorable(character) { continue }
    visible.push_char(if character is '‘' | '’' { '\'' } else { character })
  }

  unicode.name_key(unicode.words(visible).join(" "))
}

// `owed` is in millionths of a case. It's negative if the pantry has had more than its share.
pub data Account { pantry: Text, owed: Int }

pub type Ledger { pub readonly accounts: Map<Text, Account> }

pub fn Ledger.new() -> Ledger { Ledger { accounts: Map() } }

// A pantry that isn't in the ledger is owed nothing.
pub fn Ledger.owed(self, key: Str) -> Int { @accounts.get(key)?.owed else 0 }

// Adds to what a pantry is owed, and opens its account if it has none.
pub fn Ledger.credit(edit self, name: Name, millionths: Int) {
  claim every key: Text {
    @owed(key) == (old self).owed(key) + if key == name.key { millionths } else { 0 }
  }

  @accounts[name.key] = Account { pantry: name.text, owed: @owed(name.key) + millionths }
}

test "a pantry keeps its account however its name is typed" {
  var ledger = Ledger()
  ledger.credit(Name("Café Nord"), 5)
  ledger.credit(Name(" CAFE\u{301} nord "), -2)
  expect ledger.accounts.size == 1 and ledger.owed(Name("café nord").key) == 3
}
