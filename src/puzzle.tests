import ./examples { matches_of, table_of }
import ./league { Score }
import ./season { TeamCount }

test "results that the whole table doesn't settle make no puzzle" {
  var rng = random.new(1)
  expect Puzzle.of_invented(matches_of(3, "1-0 0-1 1-0"), 3, edit rng) is none
}

test "results that it does settle make one, with most of the table smudged" (seed: Int) {
  var rng = random.new(seed)
  puzzle =
    Puzzle.of_invented(matches_of(4, "2-1 0-0 3-3 - 0-4 -"), 4, edit rng) else panic("no puzzle")
  expect puzzle.standings.rows.sum(row => row.entries.count(entry => entry is none)) >= 14
}

test "a score has no limit once one team's F and the other's A are both smudged" {
  matches = matches_of(3, "1-0 - -")
  own_totals = table_of(["1 1 0 0 ? ? 3", "1 0 0 1 0 1 0", "0 0 0 0 0 0 0"])
  expect limits_every_score(own_totals.rows, matches)

  crossed = table_of(["1 1 0 0 ? 0 3", "1 0 0 1 0 ? 0", "0 0 0 0 0 0 0"])
  expect not limits_every_score(crossed.rows, matches)
}

fn real_puzzle(team_count: Size, scores: Str, seed: Int) -> Puzzle {
  var rng = random.new(seed)
  Puzzle.of_real(matches_of(team_count, scores), team_count, edit rng)
}

test "a real season that its table settles has no result given" {
  (team_count, scores) = each((4, "4-4 - 0-2 0-0 3-0 1-0"), (3, "- - 1-2"), (3, "- - -"))
  expect real_puzzle(team_count, scores, each(0..3)).given.is_empty()
}

test "three wins in a circle have one result given, which the number picks" {
  puzzles = List.filled_by(20, seed => real_puzzle(3, "1-0 0-1 1-0", seed))
  expect puzzles.all(puzzle => puzzle.given.size == 1)
  expect Set.of(puzzles.map(puzzle => puzzle.given[0])).size == 3
  expect Set.of(puzzles.map(puzzle => puzzle.standings)).size > 10
}

type FewGoals = Int where 0 <= it <= 3

test "a real puzzle has no other answer that a search can find" (
  team_count: TeamCount,
  scores: [(FewGoals, FewGoals)?; 10],
  seed: Int,
) {
  var rng = random.new(seed), results = league.fixtures(team_count)
  for at, edit game in results {
    game.score = scores[at].map(((home, away)) => Score { home, away })
  }

  puzzle = Puzzle.of_real(results, team_count, edit rng)
  var rest = copy puzzle.standings.rows
  for game in puzzle.given {
    expect game.score is not none and results.has(game)
    for team in [game.home, game.away] { rest[team] = rest[team].without(game, team) }
  }

  expect find_rival(rest, results.filter(game => not puzzle.given.has(game))) is none
}
