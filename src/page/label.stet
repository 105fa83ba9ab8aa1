// Fits a team's name into its place in a table or a grid.
import ./svg { Sheet, Style }
import ./type_size
import ./wrap { Measure }

// Bold words, on one line or several.
pub data Label { lines: List<Text>, font_size: Int }

const leading = 2

fn Label.line_height(self) -> Int { @font_size + leading }

// How much room it takes, with a little above and below.
pub fn Label.height(self) -> Int { @lines.size * @line_height() + leading }

// A label is as tall as it needs to be if there's no `max_height`.
pub data Room { width: Int, font_size: Int, max_height: Int? }

// Sets all of these in one size, which is the largest that suits them. The type only gets smaller
// than the steps' if that's the last way to stay within `max_height`.
pub fn fit(texts: [Text], room: Room) -> List<Label> {
  claim result.size == texts.size

  for font_size in reverse 1..room.font_size + 1 {
    measure = Measure { width: room.width, font_size, is_bold: true }
    labels = texts.map(text => Label { lines: wrap.lines(text, measure), font_size })
    is_cramped = labels.any(label => label.lines.size > 2)
      or texts.any(text => not text.words().all(word => measure.fits_generously(word)))
    if is_cramped and font_size > type_size.small { continue }
    if labels.all(label => label.height() <= (room.max_height else label.height())) {
      return labels
    }
  }

  panic("a name is short enough to fit in some size")
}

// Writes halfway down the `height` pixels that start at `sheet.y`.
pub fn Label.draw(self, edit sheet: Sheet, x: Int, height: Int, color: Str, anchor: svg.Anchor) {
  style = Style { size: @font_size, color, anchor, is_bold: true }
  first = sheet.baseline(height, @font_size) - (@lines.size - 1) * @line_height() / 2
  for at, line in @lines { sheet.write(x, first + at * @line_height(), line, style) }
}
