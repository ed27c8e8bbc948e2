// The names that people type, and when two of them are the same.
import unicode

// A name as someone typed it. Two names with the same key mean the same thing.
pub type Name { pub readonly text: Text, pub readonly key: Text }

pub fn Name.new(typed: Str) -> Name { Name { text: unicode.trim(typed), key: key_of(typed) } }

// Returns a name that matches no pantry's, since no other key begins with a space.
pub fn Name.set_apart(self) -> Name { Name { text: @text, key: " {@text}" } }

// Ignores case, and whatever a reader wouldn't notice: invisible characters, the kind and number of
// the spaces, and the style of an apostrophe. It's empty if the text shows nothing.
pub fn key_of(typed: Str) -> Text {
  var visible = ""
  for character in typed.chars {
    if unicode.is_default_ignorable(character) { continue }
    visible.push_char(if character is '‘' | '’' { '\'' } else { character })
  }

  unicode.name_key(unicode.words(visible).join(" "))
}

pub fn is_blank(text: Str) -> Bool { key_of(text).is_empty() }
