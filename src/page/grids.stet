// Draws the grid of results: for a reader to fill in, and with the answers in the key.
import ../league { Match, Team }
import ../season { Club }
import ./direction
import ./frame { Place, Scale }
import ./svg { Sheet, Style, black, gray, white }
import ./type_size
import ./wording

// Each place is blank unless its result is given.
pub fn draw_to_fill_in(edit sheet: Sheet, clubs: [Club], given: [Match]) {
  style = Style { size: type_size.large }
  draw_staircase(edit sheet, clubs, frame.roomy, (edit page, place, home, away) => {
    match meeting(home, away, given) {
      some(game) => place.write(edit page, wording.outcome(game.score), style)
      none => draw_blank(edit page, place)
    }
  })
}

pub fn draw_answers(edit sheet: Sheet, clubs: [Club], given: [Match], results: [Match]) {
  draw_staircase(edit sheet, clubs, frame.compact, (edit page, place, home, away) => {
    game = meeting(home, away, results) else panic("the results list every pair of teams")
    is_given = given.has(game)
    mark = if is_given { wording.given_mark } else { "" }
    place.write(edit page, wording.outcome(game.score) + mark, Style {
      size: type_size.small,
      color: if game.score is none { gray } else { black },
      is_bold: is_given,
    })
  })
}

// A staircase has one place for each two teams. So the first team needs no column, and the last no
// row, though its name still counts in choosing a size, to match the table's names.
fn draw_staircase(
  edit sheet: Sheet,
  clubs: [Club],
  scale: Scale,
  fill: fn(edit Sheet, Place, Team, Team),
) {
  headings = clubs[1..].map(club => wording.opponent(direction.of_name(club.short_name)))
  names = frame.row_labels(clubs, scale)
  frame.draw(edit sheet, headings, names[..names.size - 1], scale, (edit page, place) => {
    (home, away) = (place.row, place.column + 1)
    if home < away { fill(edit page, place, home, away) }
  })
}

fn meeting(home: Team, away: Team, matches: [Match]) -> Match? {
  matches.first_where(game => game.home == home and game.away == away)
}

const box_size = 28
const box_gap = 18
const dash_size = 16

// A dash is lower than the middle of a capital, so this brings it level with the boxes.
const dash_lift = 1

// Two boxes to write a score in, with a dash between them.
fn draw_blank(edit sheet: Sheet, place: Place) {
  top = sheet.y + (place.height - box_size) / 2
  for box_left in [place.x - box_gap / 2 - box_size, place.x + box_gap / 2] {
    sheet.box(box_left, top, box_size, box_size, white, gray)
  }

  baseline = sheet.baseline(place.height, dash_size) - dash_lift
  sheet.write(place.x, baseline, "–", Style { size: dash_size, color: gray, anchor: :middle })
}
