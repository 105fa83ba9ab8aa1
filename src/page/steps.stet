// Sets the key's steps in two columns of text, of about the same length.
import ../key/story { Paragraph, Settled }
import ./svg { Sheet, Style, green, left, right }
import ./type_size
import ./wrap { Measure }

const paragraph_gap = 9
const gutter = 24
const number_width = 24
const number_gap = 7  // This is the part of that between a step's number and its words.
const column_width = (right - left - gutter) / 2

data Line { words: Text, color: Str, is_bold: Bool }

pub fn draw(edit sheet: Sheet, paragraphs: [Paragraph], names: [Text]) {
  blocks = paragraphs.map(paragraph => lines_of(paragraph, names))
  split = best_split(blocks.map(block => block.size * type_size.small_line_height + paragraph_gap))
  top = sheet.y
  var bottom = top, x = left
  for at, block in blocks {
    if at == split {
      x += column_width + gutter
      sheet.y = top
    }

    draw_block(edit sheet, x, at + 1, block)
    bottom = max(bottom, sheet.y)
  }

  sheet.y = bottom
}

// How many blocks go in the first column, so that the longer column is as short as it can be.
fn best_split(heights: [Int]) -> Int {
  longer = List.filled_by(heights.size, at => max(heights[..at + 1].sum(), heights[at + 1..].sum()))
  1 + (longer.find_min_by(height => height) else panic("a key has at least one step"))
}

fn draw_block(edit sheet: Sheet, x: Int, number: Int, block: [Line]) {
  sheet.y += paragraph_gap
  style = Style { size: type_size.small, color: green, anchor: :end, is_bold: true }
  sheet.write(
    x + number_width - number_gap,
    sheet.y + type_size.small_line_height,
    "{number}.",
    style,
  )
  for line in block {
    sheet.y += type_size.small_line_height
    sheet.write(x + number_width, sheet.y, line.words, Style {
      size: type_size.small,
      color: line.color,
      is_bold: line.is_bold,
    })
  }
}

fn lines_of(paragraph: Paragraph, names: [Text]) -> List<Line> {
  var lines = wrapped(paragraph.topic, svg.black, is_bold: true)
  lines += wrapped(paragraph.reasoning, svg.black, is_bold: false)
  for settled in paragraph.settled {
    lines += wrapped(announcement(settled, names), green, is_bold: true)
  }

  lines
}

fn wrapped(text: Str, color: Str, is_bold: Bool) -> List<Line> {
  from color

  measure = Measure { width: column_width - number_width, font_size: type_size.small, is_bold }
  wrap.lines(text, measure).map(words => Line { words, color, is_bold })
}

fn announcement(settled: Settled, names: [Text]) -> Text {
  (home, away) = (names[settled.game.home], names[settled.game.away])
  match settled.game.score {
    some(score) => "→ {home} {score.home}–{score.away} {away}{settled.citation}"
    none => "→ {home} v {away} not played{settled.citation}"
  }
}

expect best_split([10, 10, 10]) == 1
expect best_split([5, 5, 5, 20]) == 3
