// Lays out an issue as an SVG page.
import ./hint
import ./issue { Issue }
import ./key/story
import ./league { Match, points_for_win }
import ./page/direction
import ./page/grids
import ./page/steps
import ./page/svg { Sheet, Style, gray, green, left, right }
import ./page/tables
import ./page/type_size
import ./page/wrap { Measure }
import ./puzzle { Puzzle }
import ./season { Club }
import ./standings { Table }

const title = "Recover the Match Scores"

pub type Parts = both | puzzle | key

pub fn draw(issue: Issue, parts: Parts, has_hint: Bool) -> Text {
  // Apart from any hint, the puzzle's half is drawn from the smudged table and the given results.
  claim before draw_puzzle(_, _, shown, given, _) {
    shown == issue.puzzle.standings and given == issue.puzzle.given
  }

  // A hint is drawn just when it's asked for and the puzzle is shown, and it's this puzzle's.
  claim (draw_hint called) == (has_hint and parts != :key)
  claim before draw_hint(_, words) {
    draw_fold never called
      and any hint.text(hinted, _) returned told { identical(hinted, issue) and words == told }
  }

  // An entry is only restored for this puzzle's key, and on a whole page only after the fold.
  claim before Puzzle.restore(solved, _) {
    identical(solved, issue.puzzle) and (parts == :key or (parts == :both and draw_fold returned _))
  }

  // Nor is a grid filled in with the answers anywhere but in the key.
  claim before grids.draw_answers(_, _, _, _) {
    parts == :key or (parts == :both and draw_fold returned _)
  }

  var sheet = Sheet.new()
  sheet.y = 44
  if parts != :key {
    draw_puzzle(
      edit sheet,
      issue.clubs,
      issue.puzzle.standings,
      issue.puzzle.given,
      issue.request.seed,
    )
    if has_hint {
      draw_hint(edit sheet, hint.text(issue, names_in_steps(issue.clubs)))
    }
  }

  if parts == :both { draw_fold(edit sheet) }
  if parts != :puzzle { draw_key(edit sheet, issue) }
  sheet.y += 40
  sheet.document(title)
}

// This isn't told the other results, so it can't give them away.
fn draw_puzzle(edit sheet: Sheet, clubs: [Club], standings: Table, given: [Match], seed: Int) {
  draw_masthead(edit sheet, title, seed)
  for line in introduction(given.size) {
    sheet.y += 21
    sheet.write(left, sheet.y, line, Style { size: 14 })
  }

  draw_heading(edit sheet, "The table", "The teams are in alphabetical order.")
  tables.draw_smudged(edit sheet, clubs, standings, seed)
  draw_heading(
    edit sheet,
    "The results",
    "Put the goals of the team on the left first. Cross out any match that hasn’t been played.",
  )
  grids.draw_to_fill_in(edit sheet, clubs, given)
}

fn introduction(given_count: Size) -> List<Text> {
  rules: List<Text> = [
    "Ink has been spilled on the league table, and the fixture book is lost. The season may not be over: no two",
    "teams meet more than once, and some may not have met yet. A win earns {points_for_win} points and a draw earns 1.",
    "Which matches have been played, and what was the score of each? There is only one answer.",
  ]

  match given_count {
    0 => rules
    1 => rules + ["One result is given: its score is already written in the grid."]
    else => rules + ["Some results are given: their scores are already written in the grid."]
  }
}

fn draw_hint(edit sheet: Sheet, words: Str) {
  sheet.y += 14
  for line in wrap.lines(words, Measure { width: right - left, font_size: type_size.small }) {
    sheet.y += type_size.small_line_height
    sheet.write(left, sheet.y, line, Style { size: type_size.small })
  }
}

fn draw_fold(edit sheet: Sheet) {
  sheet.y += 52
  for x in 0..svg.width by 12 { sheet.box(x, sheet.y, 6, 1, gray) }
  sheet.write(svg.width / 2, sheet.y - 6, "Fold here to hide the key", Style {
    size: 11,
    color: gray,
    anchor: :middle,
  })

  sheet.y += 30
}

fn draw_key(edit sheet: Sheet, issue: Issue) {
  draw_masthead(edit sheet, "The Key", issue.request.seed)
  sheet.y += 8
  grids.draw_answers(edit sheet, issue.clubs, issue.puzzle.given, issue.puzzle.results)
  sheet.y += 10
  tables.draw_restored(edit sheet, issue.clubs, issue.puzzle)
  draw_heading(edit sheet, "How to get there", "A number in brackets points to an earlier step.")
  names = names_in_steps(issue.clubs)
  steps.draw(edit sheet, story.tell(issue.key, names, issue.puzzle.given), names)
}

fn names_in_steps(clubs: [Club]) -> List<Text> {
  clubs.map(club => direction.in_sentence(club.short_name))
}

fn draw_masthead(edit sheet: Sheet, words: Str, seed: Int) {
  sheet.y += 30
  sheet.write(left, sheet.y, words, Style { size: 32, color: green, is_bold: true })
  sheet.write(right, sheet.y, "No. {seed}", Style { size: 14, color: gray, anchor: :end })
  sheet.box(left, sheet.y + 12, right - left, 3, green)
  sheet.y += 22
}

fn draw_heading(edit sheet: Sheet, words: Str, note: Str) {
  sheet.y += 42
  sheet.write(left, sheet.y, words, Style { size: 18, color: green, is_bold: true })
  sheet.write(right, sheet.y, note, Style { size: type_size.small, color: gray, anchor: :end })
  sheet.y += 10
}
