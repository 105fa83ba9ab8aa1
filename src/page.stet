// Puts the parts of an issue in order, on an SVG page. The modules in page/ draw each one.
import ./hint
import ./issue { Issue }
import ./key/story
import ./league { Match }
import ./page/direction
import ./page/grids
import ./page/prose { draw_fold, draw_heading, draw_hint, draw_introduction, draw_masthead }
import ./page/steps
import ./page/svg { Sheet }
import ./page/tables
import ./page/wording
import ./puzzle { Puzzle }
import ./season { Club }
import ./standings { Table }

pub type Parts = both | puzzle | key

const top_margin = 44
const bottom_margin = 40

pub fn draw(issue: Issue, parts: Parts, has_hint: Bool) -> Text {
  // Apart from any hint, the puzzle's half is drawn from the smudged table and the given results.
  claim before draw_puzzle(_, _, shown, given, _) {
    shown == issue.puzzle.standings and given == issue.puzzle.given
  }

  // A hint is drawn just when it's asked for and the puzzle is shown, and it's this puzzle's.
  claim (draw_hint called) == (has_hint and parts != :key)
  claim before draw_hint(_, words) {
    draw_fold never called
      and any hint.text(hinted, _) returned told { identical(hinted, issue) and words == told }
  }

  // An entry is only restored for this puzzle's key, and on a whole page only after the fold.
  claim before Puzzle.restore(solved, _) {
    identical(solved, issue.puzzle) and (parts == :key or (parts == :both and draw_fold returned _))
  }

  // Nor is a grid filled in with the answers anywhere but in the key.
  claim before grids.draw_answers(_, _, _, _) {
    parts == :key or (parts == :both and draw_fold returned _)
  }

  var sheet = Sheet.new()
  sheet.y = top_margin
  if parts != :key {
    draw_puzzle(
      edit sheet,
      issue.clubs,
      issue.puzzle.standings,
      issue.puzzle.given,
      issue.request.seed,
    )
    if has_hint {
      draw_hint(edit sheet, hint.text(issue, names_in_steps(issue.clubs)))
    }
  }

  if parts == :both { draw_fold(edit sheet) }
  if parts != :puzzle { draw_key(edit sheet, issue) }
  sheet.y += bottom_margin
  sheet.document(wording.title)
}

// This isn't told the other results, so it can't give them away.
fn draw_puzzle(edit sheet: Sheet, clubs: [Club], standings: Table, given: [Match], seed: Int) {
  draw_masthead(edit sheet, wording.title, seed)
  draw_introduction(edit sheet, given.size)
  draw_heading(edit sheet, :standings)
  tables.draw_smudged(edit sheet, clubs, standings, seed)
  draw_heading(edit sheet, :results)
  grids.draw_to_fill_in(edit sheet, clubs, given)
}

// The key's grid and table have no headings, so these keep them apart.
const above_answers = 8
const above_restored_table = 10

fn draw_key(edit sheet: Sheet, issue: Issue) {
  draw_masthead(edit sheet, wording.key_title, issue.request.seed)
  sheet.y += above_answers
  grids.draw_answers(edit sheet, issue.clubs, issue.puzzle.given, issue.puzzle.results)
  sheet.y += above_restored_table
  tables.draw_restored(edit sheet, issue.clubs, issue.puzzle)
  draw_heading(edit sheet, :steps)
  names = names_in_steps(issue.clubs)
  steps.draw(edit sheet, story.tell(issue.key, names, issue.puzzle.given), names)
}

fn names_in_steps(clubs: [Club]) -> List<Text> {
  clubs.map(club => direction.in_sentence(club.short_name))
}
