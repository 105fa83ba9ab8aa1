// Lays out an issue as an SVG page.
import random
import ./hint
import ./issue { Issue }
import ./key/story
import ./league { Column, Match, Score, Team, points_for_win }
import ./page/direction
import ./page/ink
import ./page/label { Label, Room }
import ./page/steps
import ./page/svg { Sheet, Style, gray, green, left, pale, right, white }
import ./page/type_size
import ./page/wrap { Measure }
import ./puzzle { Puzzle }
import ./season { Club }
import ./standings { Cell, Table }

const title = "Recover the Match Scores"

const legend =
  "P played  ·  W won  ·  D drawn  ·  L lost  ·  F goals scored  ·  A goals conceded  ·  Pts points"

const name_width = 204

const name_indent = 12

// How large a table or a grid is drawn. A band or a row grows to hold its words, up to any maximum.
data Scale {
  band_height: Int,
  max_band_height: Int?,
  heading_size: Int,
  row_height: Int,
  max_row_height: Int?,
  name_size: Int,
}

// The puzzle has room to write in, but has to fit one sheet whatever the names are.
const roomy = Scale {
  band_height: 28,
  max_band_height: 100,
  heading_size: 14,
  row_height: 40,
  max_row_height: 40,
  name_size: 16,
}

// The key is as small as its steps, to keep it on one sheet, and never smaller.
const compact = Scale {
  band_height: 18,
  max_band_height: none,
  heading_size: type_size.small,
  row_height: 16,
  max_row_height: none,
  name_size: type_size.small,
}

pub type Parts = both | puzzle | key

pub fn draw(issue: Issue, parts: Parts, has_hint: Bool) -> Text {
  // Apart from any hint, the puzzle's half is drawn from the smudged table and the given results.
  claim before draw_puzzle(_, _, shown, given, _) {
    shown == issue.puzzle.standings and given == issue.puzzle.given
  }

  // A hint is drawn just when it's asked for and the puzzle is shown, and it's this puzzle's.
  claim (draw_hint called) == (has_hint and parts != :key)
  claim before draw_hint(_, words) {
    draw_fold never called
      and any hint.text(hinted, _) returned told { identical(hinted, issue) and words == told }
  }

  // An entry is only restored for this puzzle's key, and on a whole page only after the fold.
  claim before Puzzle.restore(solved, _) {
    identical(solved, issue.puzzle) and (parts == :key or (parts == :both and draw_fold returned _))
  }

  var sheet = Sheet.new()
  sheet.y = 44
  if parts != :key {
    draw_puzzle(
      edit sheet,
      issue.clubs,
      issue.puzzle.standings,
      issue.puzzle.given,
      issue.request.seed,
    )
    if has_hint {
      draw_hint(edit sheet, hint.text(issue, names_in_steps(issue.clubs)))
    }
  }

  if parts == :both { draw_fold(edit sheet) }
  if parts != :puzzle { draw_key(edit sheet, issue) }
  sheet.y += 40
  sheet.document(title)
}

// This isn't told the other results, so it can't give them away.
fn draw_puzzle(edit sheet: Sheet, clubs: [Club], standings: Table, given: [Match], seed: Int) {
  draw_masthead(edit sheet, title, seed)
  for line in introduction(given.size) {
    sheet.y += 21
    sheet.write(left, sheet.y, line, Style { size: 14 })
  }

  draw_heading(edit sheet, "The table", "The teams are in alphabetical order.")
  draw_table(edit sheet, clubs, standings, seed)
  draw_heading(
    edit sheet,
    "The results",
    "Put the goals of the team on the left first. Cross out any match that hasn’t been played.",
  )
  draw_grid(edit sheet, clubs, roomy, given, answers: [])
}

fn introduction(given_count: Size) -> List<Text> {
  rules: List<Text> = [
    "Ink has been spilled on the league table, and the fixture book is lost. The season may not be over: no two",
    "teams meet more than once, and some may not have met yet. A win earns {points_for_win} points and a draw earns 1.",
    "Which matches have been played, and what was the score of each? There is only one answer.",
  ]

  match given_count {
    0 => rules
    1 => rules + ["One result is given: its score is already written in the grid."]
    else => rules + ["Some results are given: their scores are already written in the grid."]
  }
}

fn draw_hint(edit sheet: Sheet, words: Str) {
  sheet.y += 14
  for line in wrap.lines(words, Measure { width: right - left, font_size: type_size.small }) {
    sheet.y += type_size.small_line_height
    sheet.write(left, sheet.y, line, Style { size: type_size.small })
  }
}

fn draw_fold(edit sheet: Sheet) {
  sheet.y += 52
  for x in 0..svg.width by 12 { sheet.box(x, sheet.y, 6, 1, gray) }
  sheet.write(svg.width / 2, sheet.y - 6, "Fold here to hide the key", Style {
    size: 11,
    color: gray,
    anchor: :middle,
  })

  sheet.y += 30
}

fn draw_key(edit sheet: Sheet, issue: Issue) {
  draw_masthead(edit sheet, "The Key", issue.request.seed)
  sheet.y += 8
  draw_grid(edit sheet, issue.clubs, compact, issue.puzzle.given, issue.puzzle.results)
  sheet.y += 10
  draw_restored_table(edit sheet, issue.clubs, issue.puzzle)
  draw_heading(edit sheet, "How to get there", "A number in brackets points to an earlier step.")
  names = names_in_steps(issue.clubs)
  steps.draw(edit sheet, story.tell(issue.key, names, issue.puzzle.given), names)
}

fn names_in_steps(clubs: [Club]) -> List<Text> {
  clubs.map(club => direction.in_sentence(club.short_name))
}

fn draw_masthead(edit sheet: Sheet, words: Str, seed: Int) {
  sheet.y += 30
  sheet.write(left, sheet.y, words, Style { size: 32, color: green, is_bold: true })
  sheet.write(right, sheet.y, "No. {seed}", Style { size: 14, color: gray, anchor: :end })
  sheet.box(left, sheet.y + 12, right - left, 3, green)
  sheet.y += 22
}

fn draw_heading(edit sheet: Sheet, words: Str, note: Str) {
  sheet.y += 42
  sheet.write(left, sheet.y, words, Style { size: 18, color: green, is_bold: true })
  sheet.write(right, sheet.y, note, Style { size: type_size.small, color: gray, anchor: :end })
  sheet.y += 10
}

// A band of headings, which share the space to the right of the teams' names. Returns the width of
// each.
fn draw_band(edit sheet: Sheet, headings: [Text], scale: Scale) -> Int {
  step = (right - left - name_width) / headings.size
  room = Room { width: step - 8, font_size: scale.heading_size, max_height: scale.max_band_height }
  labels = label.fit(headings, room)
  var height = scale.band_height
  for heading in labels { height = max(height, heading.height() + 2) }

  sheet.box(left, sheet.y, right - left, height, green)
  for at, heading in labels {
    heading.draw(edit sheet, center_of(at, step), height, white, :middle)
  }

  sheet.y += height
  step
}

fn center_of(column: Int, step: Int) -> Int { left + name_width + column * step + step / 2 }

// Writes halfway down the row that starts at `sheet.y`.
fn write_in_row(edit sheet: Sheet, x: Int, height: Int, words: Str, style: Style) {
  sheet.write(x, sheet.baseline(height, style.size), words, style)
}

fn row_labels(clubs: [Club], scale: Scale) -> List<Label> {
  label.fit(clubs.map(club => direction.of_name(club.name)), Room {
    width: name_width - name_indent - 6,
    font_size: scale.name_size,
    max_height: scale.max_row_height,
  })
}

// Returns the row's height.
fn start_row(edit sheet: Sheet, at: Int, name: Label, scale: Scale) -> Int {
  height = max(scale.row_height, name.height())
  if at % 2 == 1 { sheet.box(left, sheet.y, right - left, height, pale) }
  name.draw(edit sheet, left + name_indent, height, svg.black, :start)
  height
}

fn draw_table(edit sheet: Sheet, clubs: [Club], standings: Table, seed: Int) {
  var rng = random.stream(seed, 1)
  step = draw_band(edit sheet, Column.all.map(column => column.heading), roomy)
  for team, name in row_labels(clubs, roomy) {
    height = start_row(edit sheet, team, name, roomy)
    for at, column in Column.all {
      match standings.get(Cell { team, column }) {
        some(entry) => sheet.write(center_of(at, step), sheet.y + 27, "{entry}", Style {
          size: type_size.large,
          anchor: :middle,
        })
        none => sheet.add(ink.smudge(center_of(at, step), sheet.y + height / 2, edit rng))
      }
    }

    sheet.y += height
  }

  sheet.box(left, sheet.y, right - left, 1, green)
  sheet.y += 18
  sheet.write(right, sheet.y, legend, Style { size: type_size.small, color: gray, anchor: :end })
}

// The puzzle's table with every number in it, and an asterisk on each one that was smudged.
fn draw_restored_table(edit sheet: Sheet, clubs: [Club], solved: Puzzle) {
  style = Style { size: type_size.small, anchor: :middle }
  step = draw_band(edit sheet, Column.all.map(column => column.heading), compact)
  for team, name in row_labels(clubs, compact) {
    height = start_row(edit sheet, team, name, compact)
    for at, column in Column.all {
      entry = solved.restore(Cell { team, column })

      // Moving over by half an asterisk keeps the digits in line.
      (mark, nudge) = if entry.was_smudged { ("*", 2) } else { ("", 0) }
      x = center_of(at, step) + nudge
      write_in_row(edit sheet, x, height, "{entry.number}{mark}", style)
    }

    sheet.y += height
  }

  sheet.box(left, sheet.y, right - left, 1, green)

  // These hang in the space above the next heading, so they don't make the key longer.
  sheet.write(left, sheet.y + 15, "* smudged in the puzzle", Style { ..style, anchor: :start })
  sheet.write(right, sheet.y + 15, legend, Style { ..style, color: gray, anchor: :end })
}

// A staircase with a place for each two teams, which is blank unless `given` or `answers` has their
// match.
fn draw_grid(edit sheet: Sheet, clubs: [Club], scale: Scale, given: [Match], answers: [Match]) {
  headings = clubs[1..].map(club => "v {direction.of_name(club.short_name)}")
  step = draw_band(edit sheet, headings, scale)
  names = row_labels(clubs, scale)
  for home in 0..clubs.size - 1 {
    height = start_row(edit sheet, home, names[home], scale)
    for away in home + 1..clubs.size {
      x = center_of(away - 1, step)
      match (meeting(home, away, given), meeting(home, away, answers)) {
        (_, some(game)) => draw_answer(edit sheet, x, height, game.score, given.has(game))
        (some(game), none) => draw_given(edit sheet, x, height, game.score)
        (none, none) => draw_blank(edit sheet, x)
      }
    }

    sheet.y += height
  }

  sheet.box(left, sheet.y, right - left, 1, green)
}

fn meeting(home: Team, away: Team, matches: [Match]) -> Match? {
  matches.first_where(game => game.home == home and game.away == away)
}

fn draw_blank(edit sheet: Sheet, x: Int) {
  for box_left in [x - 37, x + 9] { sheet.box(box_left, sheet.y + 6, 28, 28, white, gray) }
  sheet.write(x, sheet.y + 25, "–", Style { size: 16, color: gray, anchor: :middle })
}

fn draw_given(edit sheet: Sheet, x: Int, height: Int, score: Score?) {
  write_in_row(edit sheet, x, height, result_text(score), Style {
    size: type_size.large,
    anchor: :middle,
  })
}

fn draw_answer(edit sheet: Sheet, x: Int, height: Int, score: Score?, is_given: Bool) {
  mark = if is_given { " (given)" } else { "" }
  write_in_row(edit sheet, x, height, result_text(score) + mark, Style {
    size: type_size.small,
    color: if score is none { gray } else { svg.black },
    anchor: :middle,
    is_bold: is_given,
  })
}

fn result_text(score: Score?) -> Text {
  if score is some(goals) { "{goals.home} – {goals.away}" } else { "not played" }
}
