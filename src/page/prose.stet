// Draws the words that stand outside the tables, the grids and the steps. Each part moves down the
// page by its own spacing, in pixels.
import ./svg { Sheet, Style, gray, green, left, right }
import ./type_size
import ./wording { Section }
import ./wrap { Measure }

// These are all measured from the title's baseline.
const above_title = 30
const title_to_rule = 12
const below_title = 22

const rule_thickness = 3

pub fn draw_masthead(edit sheet: Sheet, title: Str, seed: Int) {
  sheet.y += above_title
  sheet.write(left, sheet.y, title, Style { size: type_size.title, color: green, is_bold: true })
  number_style = Style { size: type_size.medium, color: gray, anchor: :end }
  sheet.write(right, sheet.y, wording.puzzle_number(seed), number_style)
  sheet.box(left, sheet.y + title_to_rule, right - left, rule_thickness, green)
  sheet.y += below_title
}

pub fn draw_introduction(edit sheet: Sheet, given_count: Size) {
  for line in wording.introduction(given_count) {
    sheet.y += type_size.medium_line_height
    sheet.write(left, sheet.y, line, Style { size: type_size.medium })
  }
}

const above_heading = 42
const below_heading = 10

pub fn draw_heading(edit sheet: Sheet, section: Section) {
  sheet.y += above_heading
  heading_style = Style { size: type_size.heading, color: green, is_bold: true }
  sheet.write(left, sheet.y, section.heading, heading_style)
  note_style = Style { size: type_size.small, color: gray, anchor: :end }
  sheet.write(right, sheet.y, section.note, note_style)
  sheet.y += below_heading
}

const above_hint = 14

pub fn draw_hint(edit sheet: Sheet, words: Str) {
  sheet.y += above_hint
  for line in wrap.lines(words, Measure { width: right - left, font_size: type_size.small }) {
    sheet.y += type_size.small_line_height
    sheet.write(left, sheet.y, line, Style { size: type_size.small })
  }
}

// These are all measured from the dashed line.
const above_fold = 52
const words_above_fold = 6
const below_fold = 30

const dash_length = 6

pub fn draw_fold(edit sheet: Sheet) {
  sheet.y += above_fold
  for x in 0..svg.width by 2 * dash_length { sheet.box(x, sheet.y, dash_length, 1, gray) }
  style = Style { size: type_size.tiny, color: gray, anchor: :middle }
  sheet.write(svg.width / 2, sheet.y - words_above_fold, wording.fold, style)
  sheet.y += below_fold
}
