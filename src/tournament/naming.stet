// Judges the names in a results file: which are allowed, and which are too alike to be two teams.
import unicode
import ./problems { Problem, longest_name }

pub fn read(words: [Str]) -> Text {
  name = words.join(" ")
  if name.is_empty() { fail Problem.no_name }
  if words.has("#") { fail Problem.hash_as_word }
  if name.starts_with("#") { fail Problem.hash_first }
  if name.char_count() > longest_name { fail Problem.name_too_long }
  if name.chars.any(is_control) { fail Problem.control_in_name }
  if name.chars.all(is_invisible) { fail Problem.name_invisible }
  name
}

// This takes in the marks that turn text round, and the two code points that XML can't hold.
fn is_control(character: Char) -> Bool {
  character.is_unsafe_to_print() or character is '\u{fffe}' | '\u{ffff}'
}

pub fn are_alike(one: Str, other: Str) -> Bool { likeness(one) == likeness(other) }

// What's the same in two spellings of one name. Characters are dropped first, since one may stand
// between a letter and its accent.
fn likeness(name: Str) -> Text {
  kept =
    unicode.split_where(name, character => is_invisible(character) or is_punctuation(character))
  unicode.name_key(kept.join(""))
}

fn is_invisible(character: Char) -> Bool {
  character.is_space() or unicode.is_default_ignorable(character)
}

fn is_punctuation(character: Char) -> Bool { unicode.category(character).label.starts_with("P") }
