// Helpers that read a page back.

// The words on a page, in the order that they were drawn.
pub fn words_on(page_text: Str) -> List<Text> {
  page_text.lines().filter_map(line => line.strip_suffix("</text>")?.cut('>').1.map(s => copy s))
}

pub fn height_of(page_text: Str) -> Int {
  (_, some(rest)) = page_text.cut_text(`height="`) else panic("the page has no height")
  rest.cut('"').0.to_int() else panic("a height is a whole number")
}

// The rows of the key's table, each as a club and its seven entries.
pub fn restored_rows(page_text: Str) -> List<Text> {
  words = words_on(page_text)
  start = words.find_last_where(word => word == "Pts") else panic("the page has no table")
  end = words.find("* smudged in the puzzle") else panic("the table has no note")
  words[start + 1..end].chunks(8).map(row => row.join(" "))
}
