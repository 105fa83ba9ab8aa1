// Invisible marks that make each name run in its own direction, on a page that runs from left to
// right. A name can't have any of its own.
import unicode

// What's between these runs from right to left, and doesn't affect what's around it.
const opening: Char = '\u{2067}'
const closing: Char = '\u{2069}'

pub fn is_isolating(character: Char) -> Bool { character == opening or character == closing }

// A name runs in the direction of its first letter, even if it starts or ends with something else.
pub fn of_name(name: Str) -> Text {
  first =
    name.chars.first_where(one => unicode.is_letter(one) and not unicode.is_default_ignorable(one))
  if first is some(letter) and is_right_to_left(letter) { "{opening}{name}{closing}" } else { name }
}

// Letters that are written from right to left would take the score after them along, and show 4–1
// as 1–4. A left-to-right mark stops that, whichever way their name runs.
pub fn in_sentence(name: Str) -> Text {
  if name.chars.any(is_right_to_left) { "{of_name(name)}\u{200e}" } else { name }
}

// Each line is drawn by itself, so a name that's wrapped has to be closed and opened again.
pub fn carry_over(edit lines: [Text]) {
  var is_open = false
  for edit line in lines {
    if is_open { line = "{opening}{line}" }
    is_open = line.count("{opening}") > line.count("{closing}")
    if is_open { line.push_char(closing) }
  }
}

// The blocks that Unicode keeps for such scripts.
fn is_right_to_left(character: Char) -> Bool {
  Int(character) is 0x590..=0x8ff | 0xfb1d..=0xfdff | 0xfe70..=0xfefc | 0x10800..=0x10fff
    | 0x1e800..=0x1efff
}
