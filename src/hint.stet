// Picks the step of the key that shows a newcomer where to begin.
import ./issue { Issue }
import ./key/chain { Step, agrees }
import ./key/facts { Fact, all_hold, entry, is_entry, is_result }
import ./key/records { stat_of }
import ./key/story
import ./league { Match }
import ./standings { Cell }

// The hint as it's printed. Its step is told by itself, so nothing else of the key can get into it.
pub fn text(issue: Issue, names: [Text]) -> Text {
  step = pick(issue, names) else return "Hint: none this time."
  "Hint: {story.tell([step], names, issue.puzzle.given)[0].reasoning}"
}

// The earliest step that cites no other, and gives away no smudged number and no result.
fn pick(issue: Issue, names: [Text]) -> Step? {
  spec shown = issue.puzzle.standings

  // It's one of the key's steps, and a reader can see all that it starts from.
  claim if result is some(step) {
    issue.key.has(step) and every fact in step.premises {
      is_entry(fact, shown) or is_result(fact, issue.puzzle.given)
    }
  }

  // It rules out no results that fit the puzzle, so it can't lead a reader astray.
  claim every matches: [Match] {
    if result is some(step) and agrees(matches, shown, issue.puzzle.given) {
      all_hold(step.premises + step.conclusions, shown.rows.size, matches)
    }
  }

  // Nothing in it states the number under a smudge.
  claim if result is some(step) {
    every fact in step.premises + step.conclusions {
      every cell: Cell {
        if cell.team < shown.rows.size and shown.get(cell) is none {
          fact.quantity != entry(cell.team, stat_of(cell.column)) or fact.range.value() is none
        }
      }
    }
  }

  given = issue.puzzle.given
  clues = chain.clues_of(issue.puzzle.standings, given)
  paragraphs = story.tell(issue.key, names, given)
  for at, step in issue.key {
    if not step.premises.all(fact => clues.has(fact)) { continue }
    if step.conclusions.any(fills_an_entry) or not paragraphs[at].settled.is_empty() { continue }

    // It may still cite an earlier step after "That means", and then it reads differently alone.
    if story.tell([step], names, given) == [paragraphs[at]] { return step }
  }

  none
}

// A step only concludes what's new, so the entry is one that's smudged.
fn fills_an_entry(fact: Fact) -> Bool {
  fact.quantity.opponent is none
    and fact.quantity.stat != :difference
    and fact.range.value() is not none
}
