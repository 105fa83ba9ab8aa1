// Breaks text into lines, which SVG doesn't do.
import unicode
import ./direction
import ./widths

// The room that a line has, which is `width` pixels, and the type that it's set in.
pub data Measure { width: Int, font_size: Int, is_bold: Bool = false }

// These go by the two estimates that widths.stet describes.
pub fn Measure.fits_generously(self, line: Str) -> Bool { @holds(widths.generous(line, @is_bold)) }
fn Measure.fits_as_measured(self, word: Str) -> Bool { @holds(widths.measured(word)) }

fn Measure.holds(self, hundredths: Int) -> Bool { hundredths * @font_size <= @width * 100 }

fn Measure.needs_cutting(self, word: Str) -> Bool {
  not @fits_generously(word) and not @fits_as_measured(word)
}

// Fills each line with as many words as fit. A citation such as "[3, 7]" stays with the word before
// it, and a word stays whole, unless that's too wide for a line by itself.
pub fn lines(text: Str, measure: Measure) -> List<Text> {
  var filled = List<Text>()
  for run in unbreakable_runs(text) {
    for word in if measure.fits_generously(run) { [run[..]] } else { run.words().list() } {
      if edit filled.last() is some(line) and measure.fits_generously("{line} {word}") {
        line.add(" {word}")
      } else if measure.needs_cutting(word) {
        filled.append(pieces(word, measure))
      } else {
        filled.push(word)
      }
    }
  }

  direction.carry_over(edit filled)
  filled
}

// Cuts a word as often as it takes to fit, but doesn't part a letter from its accents.
fn pieces(word: Str, measure: Measure) -> List<Text> {
  var cut = List<Text>()
  for letter in unicode.graphemes(word) {
    for part in if measure.fits_generously(letter) {
      [copy letter]
    } else {
      letter.chars.map(one => "{one}")
    } {
      if edit cut.last() is some(piece) and measure.fits_generously(piece + part) {
        piece.add(part)
      } else {
        cut.push(part)
      }
    }
  }

  cut
}

fn unbreakable_runs(text: Str) -> List<Text> {
  var runs = List<Text>()
  for word in text.words() {
    if edit runs.last() is some(run)
        and (word.starts_with("[") or run.count("[") > run.count("]")) {
      run.add(" {word}")
    } else {
      runs.push(word)
    }
  }

  runs
}
