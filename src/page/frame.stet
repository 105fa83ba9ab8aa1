// What both tables and both grids are drawn in: a band of headings, striped rows that each start
// with a team's name, and a line underneath.
import ../season { Club }
import ./direction
import ./label { Label, Room }
import ./svg { Sheet, Style, black, green, left, pale, right, white }
import ./type_size

// How large a frame is drawn. A band or a row grows to hold its words, up to any maximum.
pub data Scale {
  band_height: Int,
  max_band_height: Int?,
  heading_size: Int,
  row_height: Int,
  max_row_height: Int?,
  name_size: Int,
}

// The puzzle has room to write in, but has to fit one sheet whatever the names are.
pub const roomy = Scale {
  band_height: 28,
  max_band_height: 100,
  heading_size: 14,
  row_height: 40,
  max_row_height: 40,
  name_size: 16,
}

// The key is as small as its steps, to keep it on one sheet, and never smaller.
pub const compact = Scale {
  band_height: 18,
  max_band_height: none,
  heading_size: type_size.small,
  row_height: 16,
  max_row_height: none,
  name_size: type_size.small,
}

// The names take this much of each row, and the headings share the rest.
const name_width = 204

// The space that's kept clear to the left of a name, to its right and around a heading.
const name_indent = 12
const name_gap = 6
const heading_padding_x = 4
const heading_padding_y = 1

// Where a row meets a column. `x` is its middle, and its top is at `sheet.y`.
pub data Place { row: Size, column: Size, x: Int, height: Int }

// Writes halfway down the row.
pub fn Place.write(self, edit sheet: Sheet, words: Str, style: Style) {
  sheet.write(@x, sheet.baseline(@height, style.size), words, Style { ..style, anchor: :middle })
}

pub fn row_labels(clubs: [Club], scale: Scale) -> List<Label> {
  label.fit(clubs.map(club => direction.of_name(club.name)), Room {
    width: name_width - name_indent - name_gap,
    font_size: scale.name_size,
    max_height: scale.max_row_height,
  })
}

// `fill` draws what stands in each place, a row at a time.
pub fn draw(
  edit sheet: Sheet,
  headings: [Text],
  names: [Label],
  scale: Scale,
  fill: fn(edit Sheet, Place),
) {
  column_width = (right - left - name_width) / headings.size
  draw_band(edit sheet, headings, column_width, scale)
  for row, name in names {
    height = max(scale.row_height, name.height())
    if row % 2 == 1 { sheet.box(left, sheet.y, right - left, height, pale) }
    name.draw(edit sheet, left + name_indent, height, black, :start)
    for column in 0..headings.size {
      fill(edit sheet, Place { row, column, x: center_of(column, column_width), height })
    }

    sheet.y += height
  }

  sheet.box(left, sheet.y, right - left, 1, green)
}

fn draw_band(edit sheet: Sheet, headings: [Text], column_width: Int, scale: Scale) {
  labels = label.fit(headings, Room {
    width: column_width - 2 * heading_padding_x,
    font_size: scale.heading_size,
    max_height: scale.max_band_height,
  })

  var height = scale.band_height
  for heading in labels {
    height = max(height, heading.height() + 2 * heading_padding_y)
  }

  sheet.box(left, sheet.y, right - left, height, green)
  for column, heading in labels {
    heading.draw(edit sheet, center_of(column, column_width), height, white, :middle)
  }

  sheet.y += height
}

fn center_of(column: Int, column_width: Int) -> Int {
  left + name_width + column * column_width + column_width / 2
}
