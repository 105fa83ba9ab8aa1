// The page's own words. A step's are in key/story.stet, and a hint's in hint.stet.
import ../league { Score, points_for_win }

pub const title = "Recover the Match Scores"
pub const key_title = "The Key"

pub fn puzzle_number(seed: Int) -> Text { "No. {seed}" }

// These lines are broken by hand, to fit between the margins.
pub fn introduction(given_count: Size) -> List<Text> {
  rules: List<Text> = [
    "Ink has been spilled on the league table, and the fixture book is lost. The season may not be over: no two",
    "teams meet more than once, and some may not have met yet. A win earns {points_for_win} points and a draw earns 1.",
    "Which matches have been played, and what was the score of each? There is only one answer.",
  ]

  match given_count {
    0 => rules
    1 => rules + ["One result is given: its score is already written in the grid."]
    else => rules + ["Some results are given: their scores are already written in the grid."]
  }
}

// The note stands at the right-hand end of the heading's line.
pub table Section | heading: Str       | note: Str {
  standings       | "The table"        | "The teams are in alphabetical order."
  results         | "The results"      | "Put the goals of the team on the left first. Cross out any match that hasn’t been played."
  steps           | "How to get there" | "A number in brackets points to an earlier step."
}

pub const fold = "Fold here to hide the key"

pub const legend =
  "P played  ·  W won  ·  D drawn  ·  L lost  ·  F goals scored  ·  A goals conceded  ·  Pts points"

pub const asterisk_note = "* smudged in the puzzle"

pub fn opponent(name: Str) -> Text { "v {name}" }

pub fn outcome(score: Score?) -> Text {
  if score is some(goals) { "{goals.home} – {goals.away}" } else { "not played" }
}

pub const given_mark = " (given)"
