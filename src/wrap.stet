// Breaks text into lines, which SVG doesn't do.

const narrow = ascii_set(" .,;:[]ijlftI")
const wide = ascii_set("mwMW")

// In hundredths of the font's size. These are Helvetica's widths, rounded up in a few groups.
fn width_of(character: Char) -> Int {
  if character == '’' { return 28 }
  byte = u8.of(Int(character)) else return 59
  if narrow.has(byte) { return 28 }
  if wide.has(byte) { return 90 }
  if byte is 'A'..='Z' { 73 } else if byte == 'r' { 34 } else { 56 }
}

// Fills each line with as many words as fit in `width` pixels. A citation such as "[3, 7]" stays
// with the word before it.
pub fn lines(text: Str, font_size: Int, width: Int) -> List<Text> {
  var filled = List<Text>()
  for word in unbreakable_runs(text) {
    if edit filled.last() is some(line) and fits("{line} {word}", font_size, width) {
      line.add(" {word}")
    } else {
      filled.push(word)
    }
  }

  filled
}

fn fits(line: Str, font_size: Int, width: Int) -> Bool {
  line.char_list().sum(width_of) * font_size <= width * 100
}

fn unbreakable_runs(text: Str) -> List<Text> {
  var runs = List<Text>()
  for word in text.words() {
    if edit runs.last() is some(run)
        and (word.starts_with("[") or run.count("[") > run.count("]")) {
      run.add(" {word}")
    } else {
      runs.push(word)
    }
  }

  runs
}

expect lines("one two three four", 10, 45) == ["one two", "three four"]
expect lines("so they won [3, 17]. So", 10, 60) == ["so they", "won [3, 17].", "So"]
expect lines("", 10, 60).is_empty()
