// Splits a file's bytes into lines of text.
import ./problems { Problem }

const byte_order_mark: Char = '\u{feff}'

// Returns the line that starts at `at`, without any byte-order marks, and moves past its ending.
pub fn read(file: [u8], edit at: Int) -> Text {
  var line = ""
  while at < file.size {
    (character, size) = file.decode_char(at) else fail Problem.not_utf8
    at += size
    if character == '\r' {
      while skip(byte_order_mark, file, edit at) {}
      _ = skip('\n', file, edit at)
    }

    if character is '\n' | '\r' | '\u{b}' | '\u{c}' | '\u{85}' | '\u{2028}' | '\u{2029}' { break }
    if character != byte_order_mark { line.push_char(character) }
  }

  line
}

// Moves past `wanted` if it comes next, and says whether it did.
fn skip(wanted: Char, file: [u8], edit at: Int) -> Bool {
  (character, size) = file.decode_char(at) else return false
  if character == wanted { at += size }
  character == wanted
}
