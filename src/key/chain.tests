import random
import ../examples { matches_of, table_of }
import ../puzzle { Puzzle }
import ../season { TeamCount }
import ./truth { is_true_of }

test "a table that doesn't settle the results has no chain, and nor has an impossible one" {
  expect deduce(table_of(["2 1 0 1 1 1 3", "2 1 0 1 1 1 3", "2 1 0 1 1 1 3"]), []) is none
  expect deduce(table_of(["2 2 0 0 2 0 6", "2 2 0 0 2 0 6", "? ? ? ? 0 ? ?"]), []) is none
}

test "one given result settles three wins in a circle, and a chain is refused without it" {
  circle = table_of(["2 1 0 1 1 1 3", "2 1 0 1 1 1 3", "2 1 0 1 1 1 3"])
  results = matches_of(3, "1-0 0-1 1-0")
  at = each(0..3)
  expect is_deducible(circle, [results[at]]) and not is_deducible(circle, [])

  steps = deduce(circle, [results[at]]) else panic("it needs no guessing")
  expect steps.all(step => step.conclusions.all(fact => is_true_of(fact, results)))
  expect not is_solution(steps, circle, [])
  expect not is_solution(steps, circle, [matches_of(3, "0-1 1-0 0-1")[at]])
}

fn easy_table() -> Table {
  table_of(["? ? ? ? 3 0 6", "1 ? ? ? ? 2 ?", "? ? ? ? ? ? ?"])
}

test "a chain is refused if it lacks any step or premise, or belongs to another table" {
  steps = deduce(easy_table(), []) else panic("it needs no guessing")
  expect is_solution(steps, easy_table(), [])
  expect not is_solution(steps.reversed(), easy_table(), [])
  expect not is_solution(steps, table_of(["? ? ? ? 4 0 6", "1 ? ? ? ? 2 ?", "? ? ? ? ? ? ?"]), [])
  for at, step in steps {
    expect not is_solution(steps[..at] + steps[at + 1..], easy_table(), [])
    for premise in step.premises {
      var damaged = copy steps
      damaged[at].premises.retain(fact => fact != premise)
      expect not is_solution(damaged, easy_table(), [])
    }
  }
}

test "a chain uses only what came before, and ends at the results" (
  team_count: TeamCount,
  seed: Int,
) {
  var rng = random.new(seed)
  results = season.play(team_count, rng.between(0, season.match_count(team_count)), edit rng)
  puzzle = Puzzle.of_invented(results, team_count, edit rng) else return
  steps = deduce(puzzle.standings, []) else return

  var stated = facts.entries_of(puzzle.standings)
  for step in steps {
    expect step.premises.all(fact => stated.has(fact))
    expect leads_to(step.rule, from_truths(team_count, step.premises), step.conclusions)
    expect step.conclusions.all(fact => is_true_of(fact, results) and not stated.has(fact))
    stated.extend(step.conclusions)
  }

  known = from_truths(team_count, stated)
  for game in results {
    expect known.verdict(game.home, game.away)
      == (game.score.map(score => facts.Verdict.ended(score)) else :not_played)
  }
}
