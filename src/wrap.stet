// Breaks text into lines, which SVG doesn't do.
import unicode
import ./direction
import ./widths

const narrow = ascii_set(" .,;:[]ijlftI")
const wide = ascii_set("mwM%")
const broad_letters = "æœжмфшщыюљњφψω"

// In hundredths of the font's size. These are Helvetica's widths, rounded up in a few groups. A
// change here can move the line breaks of a key that's already in print.
fn width_of(character: Char) -> Int {
  match character {
    '’' => 28
    '–' | '−' => 59
    'W' => 95
    '@' => 102
    'G' | 'O' | 'Q' | '&' => 78
    'r' => 34
    ' '..='~' => ascii_width(u8(Int(character)))
    'À'..='ſ' | 'Ά'..='ώ' | 'Ѐ'..='џ' | 'א'..='ת' => letter_width(character)
    '\u{fe0f}' => 100  // This turns the character before it into an emoji.
    else => fallback_width(character)
  }
}

fn ascii_width(byte: u8) -> Int {
  if narrow.has(byte) { return 28 }
  if wide.has(byte) { return 90 }
  if byte is 'A'..='Z' { 73 } else { 56 }
}

fn letter_width(letter: Char) -> Int {
  is_broad = broad_letters.chars.has(unicode.lower_char(letter)) or letter == 'ŵ' or letter == 'Ŵ'
  (if unicode.is_lower(letter) { 66 } else { 82 }) + if is_broad { 28 } else { 0 }
}

// These come from whatever font has them, so this is generous.
fn fallback_width(character: Char) -> Int {
  match unicode.char_width(character) {
    0 => 0
    2 if unicode.is_letter(character) => 102
    else => 145
  }
}

const bold_extra = 6

// The room that a line has, which is `width` pixels, and the type that it's set in.
pub data Measure { width: Int, font_size: Int, is_bold: Bool = false }

pub fn Measure.fits(self, line: Str) -> Bool {
  extra = if @is_bold { bold_extra } else { 0 }
  drawn = line.chars.filter(character => not direction.is_isolating(character))
  drawn.sum(character => width_of(character) + extra) * @font_size <= @width * 100
}

// `fits` leaves room to spare, which only moves a word to the next line. Cutting one is worse, so
// that takes a closer look.
fn Measure.needs_cutting(self, word: Str) -> Bool {
  not @fits(word) and widths.of(word, width_of) * @font_size > @width * 100
}

// Fills each line with as many words as fit. A citation such as "[3, 7]" stays with the word before
// it, and a word stays whole, unless that's too wide for a line by itself.
pub fn lines(text: Str, measure: Measure) -> List<Text> {
  var filled = List<Text>()
  for run in unbreakable_runs(text) {
    for word in if measure.fits(run) { [run[..]] } else { run.words().list() } {
      if edit filled.last() is some(line) and measure.fits("{line} {word}") {
        line.add(" {word}")
      } else if measure.needs_cutting(word) {
        filled.append(pieces(word, measure))
      } else {
        filled.push(word)
      }
    }
  }

  direction.carry_over(edit filled)
  filled
}

// Cuts a word as often as it takes to fit, but doesn't part a letter from its accents.
fn pieces(word: Str, measure: Measure) -> List<Text> {
  var cut = List<Text>()
  for letter in unicode.graphemes(word) {
    for part in if measure.fits(letter) {
      [copy letter]
    } else {
      letter.chars.map(one => "{one}")
    } {
      if edit cut.last() is some(piece) and measure.fits(piece + part) {
        piece.add(part)
      } else {
        cut.push(part)
      }
    }
  }

  cut
}

fn unbreakable_runs(text: Str) -> List<Text> {
  var runs = List<Text>()
  for word in text.words() {
    if edit runs.last() is some(run)
        and (word.starts_with("[") or run.count("[") > run.count("]")) {
      run.add(" {word}")
    } else {
      runs.push(word)
    }
  }

  runs
}
