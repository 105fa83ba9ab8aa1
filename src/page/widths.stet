// How wide text is, in hundredths of the font's size. The program can't see a reader's fonts, so it
// has two estimates:
// - `generous` leaves room to spare. It decides where a line ends, what size a label is set in and
//   where a word is cut, since erring there only takes a little more space.
// - `measured` is close to what a browser draws. It only decides whether a word that's too wide by
//   the other estimate is really cut, since that spoils a name.
//
// Pages that are in print depend on both, so neither can be changed or stand in for the other.
import unicode
import ./direction

// The generous estimate

const bold_extra = 6

pub fn generous(line: Str, is_bold: Bool) -> Int {
  extra = if is_bold { bold_extra } else { 0 }
  drawn = line.chars.filter(character => not direction.is_isolating(character))
  drawn.sum(character => generous_width(character) + extra)
}

// These are Helvetica's widths, rounded up in a few groups.
fn generous_width(character: Char) -> Int {
  match character {
    '’' => 28
    '–' | '−' => 59
    'W' => 95
    '@' => 102
    'G' | 'O' | 'Q' | '&' => 78
    'r' => 34
    ' '..='~' => ascii_width(u8(Int(character)))
    'À'..='ſ' | 'Ά'..='ώ' | 'Ѐ'..='џ' | 'א'..='ת' => letter_width(character)
    '\u{fe0f}' => 100  // This turns the character before it into an emoji.
    else => any_font_width(character)
  }
}

const narrow = ascii_set(" .,;:[]ijlftI")
const wide = ascii_set("mwM%")

fn ascii_width(byte: u8) -> Int {
  if narrow.has(byte) { return 28 }
  if wide.has(byte) { return 90 }
  if byte is 'A'..='Z' { 73 } else { 56 }
}

const broad_letters = "æœŵжмфшщыюљњφψω"

fn letter_width(letter: Char) -> Int {
  is_broad = broad_letters.chars.has(unicode.lower_char(letter))
  (if unicode.is_lower(letter) { 66 } else { 82 }) + if is_broad { 28 } else { 0 }
}

// Helvetica lacks these, so they come from whatever font has them.
fn any_font_width(character: Char) -> Int {
  match unicode.char_width(character) {
    0 => 0
    2 if unicode.is_letter(character) => 102
    else => 145
  }
}

// The measured estimate

// This holds for bold type and for plain.
pub fn measured(word: Str) -> Int {
  characters = word.char_list()
  var total = 0
  for at, character in characters {
    next = characters[at + 1..].first_where(later => unicode.category(later) != :nonspacing_mark)
    total += measured_width(character, next) else unmeasured_width(character)
  }

  total
}

// test/measure_widths.py writes this. A line has a form, a width and the characters that take that
// width at most. An Arabic letter is "joined" if another follows it.
const measurements: [u8] = embed "widths.txt"

const usual = widths_in("usual")
const joined = widths_in("joined")

fn widths_in(form: Str) -> Map<Char, Int> {
  var widths = Map<Char, Int>()
  for line in (measurements.utf8() else panic("widths.txt is UTF-8")).lines() {
    [own_form, digits, characters] = line.words().list() else panic("a line has three words")
    width = digits.to_int() else panic("a width is a whole number")
    if own_form == form {
      for character in characters.chars { widths[character] = width }
    }
  }

  widths
}

fn measured_width(character: Char, next: Char?) -> Int? {
  if next is some(later) and joins_on(later) and joined.get(character) is some(width) {
    return width
  }

  usual.get(character)
}

// Every Arabic letter but a hamza by itself joins on to the one before it.
fn joins_on(character: Char) -> Bool {
  unicode.script(character) == :arabic and unicode.is_letter(character) and character != '\u{621}'
}

// A guess, for what widths.txt lacks. Three groups of scripts get a little over their letters'
// average, and marks and all else get the generous width.
fn unmeasured_width(character: Char) -> Int {
  match character {
    '\u{ad}' => 0  // a soft hyphen
    _ if unicode.char_width(character) == 0 => generous_width(character)
    '\u{620}'..='\u{6ff}' => 75  // the rest of Arabic, as in Urdu
    '\u{900}'..='\u{aff}' => 75  // Devanagari, Bengali, Gurmukhi and Gujarati
    '\u{e00}'..='\u{e7f}' => 65  // Thai
    else => generous_width(character)
  }
}
