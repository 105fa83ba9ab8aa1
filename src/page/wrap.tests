fn room(width: Int) -> Measure { Measure { width, font_size: 10 } }

expect lines("one two three four", room(45)) == ["one two", "three four"]
expect lines("so they won [3, 17]. So", room(60)) == ["so they", "won [3, 17].", "So"]
expect lines("", room(60)).is_empty()

test "bold type takes more room" {
  expect lines("three four", Measure { ..room(45), is_bold: true }) == ["three", "four"]
}

test "a bracket in a name doesn't hold the rest of the paragraph together" {
  expect lines("Oak [B won one game", room(45)) == ["Oak [B", "won one", "game"]
}

test "a word is only cut if it's too wide for a line, and keeps its accents" {
  expect lines("v WWWWWW XI", room(45)) == ["v", "WWWW", "WW XI"]
  expect lines("e\u{301}".repeat(3), room(12)) == ["e\u{301}e\u{301}", "e\u{301}"]
}

test "a word that fits is whole, even without room to spare" {
  column = Measure { width: 111, font_size: 12, is_bold: true }
  word = each(
    "Mönchengladbach",
    "Mönchen\u{ad}gladbach",
    "Днепропетровск",
    "الإسماعيلي",
    "საბურთალო",
    "เชียงรายยูไนเต็ด",
    "तिरुवनंतपुरम",
    "東".repeat(9),
  )
  expect lines("v {word} XI", column) == ["v", word, "XI"]
  expect lines(word.repeat(3), column).size > 1
}

test "every line fits, and nothing is lost" (words: List<Text>, is_bold: Bool) {
  text = unicode.words(words.join(" ")).join(" ")
  measure = Measure { ..room(60), is_bold }
  wrapped = lines(text, measure)
  for line in wrapped {
    expect if line.has(' ') {
      measure.fits_generously(line)
    } else {
      not measure.needs_cutting(line)
    }
  }

  expect squeezed(wrapped.join("")) == squeezed(text)
}

// Wrapping drops spaces, and adds the marks that carry a name's direction to the next line.
fn squeezed(text: Str) -> Text {
  text.replace(" ", "").replace("\u{2067}", "").replace("\u{2069}", "")
}
