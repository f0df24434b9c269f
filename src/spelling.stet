// How names look to a reader. Text that's pasted from mail or a spreadsheet often has characters in
// it that nobody can see.
import unicode

// Whether it shows as nothing at all, not even a gap.
fn is_unseen(char: Char) -> Bool {
  unicode.is_default_ignorable(char) or (unicode.category(char) == :control and not char.is_space())
}

pub fn is_visible(char: Char) -> Bool { not char.is_space() and not is_unseen(char) }

const full_width_offset = 0xff01 - 0x21
const dot_above: Char = '\u{307}'

// The ordinary character that this one is written in place of, if it's a known look-alike.
fn ordinary(char: Char) -> Char {
  narrow = if char is '\u{ff01}'..='\u{ff5e}' {
    Char(u8(Int(char) - full_width_offset))
  } else {
    char
  }

  match narrow {
    '`' | '\u{b4}' | '\u{2bc}' | '\u{2018}' | '\u{2019}' => '\''
    '\u{2010}'..='\u{2015}' | '\u{2212}' => '-'
    '\u{2800}' => ' '
    '\u{131}' => 'i'  // The Turkish i with no dot.
    else => narrow
  }
}

// Whether it's a mark that NFD puts between a letter and a dot above it, as it does one below.
fn goes_before_dot(char: Char) -> Bool { unicode.nfd("{dot_above}{char}") == "{char}{dot_above}" }

// Names with the same key are spellings of one name. On its own, `name_key` would tell them apart
// by an unseen character, a look-alike, a Turkish i, or the kind of space between two words.
pub fn key(name: Str) -> Text {
  var shown = ""
  for char in name.chars {
    if not is_unseen(char) { shown.push_char(char) }
  }

  // Folding comes first, since it can produce a look-alike. Accents are then set apart from their
  // letters, as they always are from full-width ones.
  var plain = "", is_on_i = false
  for folded in unicode.nfd(unicode.name_key(shown)).chars {
    char = ordinary(folded)
    if is_on_i and char == dot_above { continue }  // Folding leaves the dot of İ on its i.
    is_on_i = char == 'i' or (is_on_i and goes_before_dot(char))
    plain.push_char(char)
  }

  unicode.words(plain).join(" ")
}

// Finds the first name that's another spelling of an earlier one, and returns the position where
// each spelling is first written.
pub fn find_two_spellings(names: [Text]) -> (Size, Size)? {
  claim (result is none) == have_one_spelling(names)
  claim if result is some((earlier, later)) {
    earlier < later < names.size and are_two_spellings(names[earlier], names[later])
  }

  var earliest = Map<Text, Size>()
  for at, name in names {
    invariant every kept, first in earliest { first < at and key(names[first]) == kept }
    invariant every seen in names[..at] {
      earliest.get(key(seen)) is some(first) and names[first] == seen
    }

    earlier = earliest.get_or_insert(key(name), at)
    if names[earlier] != name { return (earlier, at) }
  }

  none
}

// Quotes a name for a message, with the code of each character that a reader would miss.
pub fn quoted(name: Str) -> Text {
  var shown = ""
  for char in name.chars {
    if char == ' ' or is_visible(char) {
      shown.push_char(char)
    } else {
      shown.add("<U+{Int(char).hex(4).upper_ascii()}>")
    }
  }

  "\"{shown}\""
}

pub spec fn have_one_spelling(names: [Text]) -> Bool {
  every first in names {
    every second in names { first == second or key(first) != key(second) }
  }
}

pub spec fn are_two_spellings(first: Text, second: Text) -> Bool {
  first != second and key(first) == key(second)
}
