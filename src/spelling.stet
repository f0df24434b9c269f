// How names look to a reader. Text that's pasted from mail or a spreadsheet often has characters in
// it that nobody can see.
import unicode

// Whether it shows as nothing at all, not even a gap.
fn is_unseen(char: Char) -> Bool {
  unicode.is_default_ignorable(char) or (unicode.category(char) == :control and not char.is_space())
}

pub fn is_visible(char: Char) -> Bool { not char.is_space() and not is_unseen(char) }

// Names with the same key are spellings of one name. On its own, `name_key` would tell them apart
// by an unseen character, or by the kind of space between two words.
pub fn key(name: Str) -> Text {
  var shown = ""
  for char in name.chars {
    if not is_unseen(char) { shown.push_char(char) }
  }

  unicode.name_key(unicode.words(shown).join(" "))
}

// Quotes a name for a message, with the code of each character that a reader would miss.
pub fn quoted(name: Str) -> Text {
  var shown = ""
  for char in name.chars {
    if char == ' ' or is_visible(char) {
      shown.push_char(char)
    } else {
      shown.add("<U+{Int(char).hex(4).upper_ascii()}>")
    }
  }

  "\"{shown}\""
}
