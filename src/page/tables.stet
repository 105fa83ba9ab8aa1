// Draws the league table: smudged in the puzzle, and restored in the key.
import random
import ../league { Column }
import ../puzzle { Puzzle }
import ../season { Club }
import ../standings { Cell, Table }
import ./frame { Place, Scale }
import ./ink
import ./svg { Sheet, Style, gray, left, right }
import ./type_size
import ./wording

// The puzzle itself is made from stream 0 of its number. With a stream of their own, the smudges'
// shapes have nothing to do with the results.
const smudge_stream = 1

// From the foot of each table to the baseline of its legend.
const smudged_legend_drop = 18
const restored_legend_drop = 15

const half_an_asterisk = 2

pub fn draw_smudged(edit sheet: Sheet, clubs: [Club], standings: Table, seed: Int) {
  var rng = random.stream(seed, smudge_stream)
  draw_entries(edit sheet, clubs, frame.roomy, (edit page, place, cell) => {
    match standings.get(cell) {
      some(entry) => place.write(edit page, "{entry}", Style { size: type_size.large })
      none => page.add(ink.smudge(place.x, page.y + place.height / 2, edit rng))
    }
  })

  sheet.y += smudged_legend_drop
  draw_legend(edit sheet, sheet.y)
}

// The puzzle's table with every number in it, and an asterisk on each one that was smudged.
pub fn draw_restored(edit sheet: Sheet, clubs: [Club], solved: Puzzle) {
  style = Style { size: type_size.small }
  draw_entries(edit sheet, clubs, frame.compact, (edit page, place, cell) => {
    entry = solved.restore(cell)

    // Moving a marked number over keeps the digits in line.
    (mark, nudge) = if entry.was_smudged { ("*", half_an_asterisk) } else { ("", 0) }
    Place { ..place, x: place.x + nudge }.write(edit page, "{entry.number}{mark}", style)
  })

  // These hang in the space above the next heading, so they don't make the key longer.
  sheet.write(left, sheet.y + restored_legend_drop, wording.asterisk_note, style)
  draw_legend(edit sheet, sheet.y + restored_legend_drop)
}

fn draw_entries(edit sheet: Sheet, clubs: [Club], scale: Scale, fill: fn(edit Sheet, Place, Cell)) {
  headings: List<Text> = Column.all.map(column => column.heading)
  frame.draw(edit sheet, headings, frame.row_labels(clubs, scale), scale, (edit page, place) => {
    fill(edit page, place, Cell { team: place.row, column: Column.all[place.column] })
  })
}

fn draw_legend(edit sheet: Sheet, baseline: Int) {
  style = Style { size: type_size.small, color: gray, anchor: :end }
  sheet.write(right, baseline, wording.legend, style)
}
