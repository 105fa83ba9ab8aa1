import ./examples { matches_of, table_of }
import ./standings { Cell, Table }

test "three wins in a circle could have gone the other way round" {
  matches = matches_of(3, "1-0 0-1 1-0")
  expect find_rival(Table.of(matches, 3).rows, matches) == matches_of(3, "0-1 1-0 0-1")
}

test "a goalless draw is told from an unplayed match only if the table shows it" {
  matches = matches_of(3, "0-0 1-0 -")
  hidden = table_of(["? 1 ? 0 1 0 ?", "? 0 ? 0 0 0 ?", "1 0 0 1 0 1 0"])
  expect find_rival(hidden.rows, matches) == matches_of(3, "- 1-0 -")

  shown = table_of(["? 1 ? 0 1 0 4", "? 0 ? 0 0 0 ?", "1 0 0 1 0 1 0"])
  expect find_rival(shown.rows, matches) is none
}

type FewGoals = Int where 0 <= it <= 2

// The whole table of a league of three, worked out without the program's help.
fn model_table(scores: [(Int, Int)?]) -> [[Int; 7]; 3] {
  var rows = [[0; 7]; 3]
  for at, (home, away) in [(0, 1), (0, 2), (1, 2)] {
    (home_goals, away_goals) = scores[at] else continue
    for (team, ours, theirs) in [(home, home_goals, away_goals), (away, away_goals, home_goals)] {
      rows[team][0] += 1
      rows[team][if ours > theirs { 1 } else if ours == theirs { 2 } else { 3 }] += 1
      rows[team][4] += ours
      rows[team][5] += theirs
      rows[team][6] = 3 * rows[team][1] + rows[team][2]
    }
  }

  rows
}

test "finds a rival just when trying every score does" (
  drawn: [(FewGoals, FewGoals)?; 3],
  is_smudged: [[Bool; 7]; 3],
  keeps_scored: Bool,
) {
  var matches = league.fixtures(3), scores = List<(Int, Int)?>()
  for at, score in drawn {
    matches[at].score = score.map(((home, away)) => Score { home, away })
    scores.push(score.map(((home, away)) => (Int(home), Int(away))))
  }

  // One whole column of goals stays, so that no score can be above 4.
  kept: Column = if keeps_scored { :scored } else { :conceded }
  var damaged = Table.of(matches, 3), readable = List<(Int, Int)>()
  for team in 0..3 {
    for column in Column.all {
      if is_smudged[team][Int(column)] and column != kept {
        damaged = damaged.smudged(Cell { team, column })
      } else {
        readable.push((team, Int(column)))
      }
    }
  }

  var choices: List<(Int, Int)?> = [none]
  for both in 0..25 { choices.push((both / 5, both % 5)) }
  truth = model_table(scores)
  var solutions = 0
  for first in choices {
    for second in choices {
      for third in choices {
        other = model_table([first, second, third])
        if readable.all(((team, at)) => other[team][at] == truth[team][at]) { solutions += 1 }
      }
    }
  }

  expect (find_rival(damaged.rows, matches) is none) == (solutions == 1)
}
