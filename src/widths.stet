// How wide characters really are in the page's fonts, in hundredths of the font's size.
import unicode

// test/measure_widths.py writes this. A line has a form, a width and the characters that take that
// width at most, in bold or plain type. An Arabic letter is "joined" if another follows it.
const measured: [u8] = embed "widths.txt"

const usual = widths_in("usual")
const joined = widths_in("joined")

fn widths_in(form: Str) -> Map<Char, Int> {
  var widths = Map<Char, Int>()
  for line in (measured.utf8() else panic("widths.txt is UTF-8")).lines() {
    [own_form, digits, characters] = line.words().list() else panic("a line has three words")
    width = digits.to_int() else panic("a width is a whole number")
    if own_form == form {
      for character in characters.chars { widths[character] = width }
    }
  }

  widths
}

// The width of a word. `guess` gives that of any character which isn't known here.
pub fn of(word: Str, guess: fn(Char) -> Int) -> Int {
  characters = word.char_list()
  var total = 0
  for at, character in characters {
    next = characters[at + 1..].first_where(later => unicode.category(later) != :nonspacing_mark)
    total += known_width(character, next) else guess(character)
  }

  total
}

const soft_hyphen: Char = '\u{ad}'

fn known_width(character: Char, next: Char?) -> Int? {
  if next is some(later) and joins_on(later) and joined.get(character) is some(width) {
    return width
  }

  if usual.get(character) is some(width) { return width }
  if character == soft_hyphen { return 0 }
  if unicode.char_width(character) == 0 { return none }

  // The fonts that were measured lack these letters, so they get a little over their average.
  match character {
    '\u{620}'..='\u{6ff}' => 75  // the rest of Arabic, as in Urdu
    '\u{900}'..='\u{aff}' => 75  // Devanagari, Bengali, Gurmukhi and Gujarati
    '\u{e00}'..='\u{e7f}' => 65  // Thai
    else => none
  }
}

// Every Arabic letter but a hamza by itself joins on to the one before it.
fn joins_on(character: Char) -> Bool {
  unicode.script(character) == :arabic and unicode.is_letter(character) and character != '\u{621}'
}
