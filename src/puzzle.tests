import ./examples { matches_of, table_of }

test "results that the whole table doesn't settle make no puzzle" {
  var rng = random.new(1)
  expect Puzzle.of(matches_of(3, "1-0 0-1 1-0"), 3, edit rng) is none
}

test "results that it does settle make one, with most of the table smudged" (seed: Int) {
  var rng = random.new(seed)
  puzzle = Puzzle.of(matches_of(4, "2-1 0-0 3-3 - 0-4 -"), 4, edit rng) else panic("no puzzle")
  expect puzzle.standings.rows.sum(row => row.entries.count(entry => entry is none)) >= 14
}

test "a score has no limit once one team's F and the other's A are both smudged" {
  matches = matches_of(3, "1-0 - -")
  own_totals = table_of(["1 1 0 0 ? ? 3", "1 0 0 1 0 1 0", "0 0 0 0 0 0 0"])
  expect limits_every_score(own_totals.rows, matches)

  crossed = table_of(["1 1 0 0 ? 0 3", "1 0 0 1 0 ? 0", "0 0 0 0 0 0 0"])
  expect not limits_every_score(crossed.rows, matches)
}
