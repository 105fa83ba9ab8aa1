// Picks the step of the key that shows a newcomer where to begin.
import ./issue { Issue }
import ./key/chain { Step }
import ./key/facts { Fact }
import ./key/story

// The hint as it's printed. Its step is told by itself, so nothing else of the key can get into it.
pub fn text(issue: Issue, names: [Text]) -> Text {
  step = pick(issue, names) else return "Hint: none this time."
  "Hint: {story.tell([step], names, issue.puzzle.given)[0].reasoning}"
}

// The earliest step that cites no other, and gives away no smudged number and no result.
fn pick(issue: Issue, names: [Text]) -> Step? {
  given = issue.puzzle.given
  clues = chain.clues_of(issue.puzzle.standings, given)
  paragraphs = story.tell(issue.key, names, given)
  for at, step in issue.key {
    if not step.premises.all(fact => clues.has(fact)) { continue }
    if step.conclusions.any(fills_an_entry) or not paragraphs[at].settled.is_empty() { continue }

    // It may still cite an earlier step after "That means", and then it reads differently alone.
    if story.tell([step], names, given) == [paragraphs[at]] { return step }
  }

  none
}

// A step only concludes what's new, so the entry is one that's smudged.
fn fills_an_entry(fact: Fact) -> Bool {
  fact.quantity.opponent is none
    and fact.quantity.stat != :difference
    and fact.range.value() is not none
}
