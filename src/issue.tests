import ./examples { matches_of, table_of }
import ./key/story

test "varied scores appeal more than a run of 1-0s" {
  expect appeal(matches_of(3, "2-1 0-0 1-3"), 10) > appeal(matches_of(3, "1-0 0-1 1-0"), 6)
}

test "the liveliest of eight puzzles is the one that's printed" {
  seed = each(0..6)
  var rng = random.new(seed)
  _ = season.invent_clubs(3, edit rng)
  shortlist = List.filled_by(8, _ => invent(3, 3, edit rng))
  printed = Issue(Request { seed, season: :invented(Plan { team_count: 3, played: 3 }) })
  expect appeal(printed.puzzle.results, printed.key.size)
    == shortlist.map(one => appeal(one.puzzle.results, one.key.size)).max()
}

// A key may be printed a month after its puzzle, by a newer build. If this fails, numbers that are
// already in print have come to mean other puzzles.
test "a number stands for the same puzzle in every build" {
  (team_count, played, villages, scores, rows) = each(
    (3, none, "Acorn Barton Croft", "- 2-1 2-2", "? ? 0 ? ? 1 ?, ? 0 ? ? 2 2 ?, ? ? ? ? ? 4 ?"),
    (
      4,
      none,
      "Alder Barton Cowley Dunton",
      "1-1 1-1 - 2-1 0-2 0-1",
      "? ? ? ? ? 3 5, ? ? 1 ? 1 3 ?, ? ? ? ? 1 2 ?, ? ? 0 ? ? 2 ?",
    ),
    (
      5,
      some(4),
      "Alder Bexley Chart Dunmow Elmley",
      "- - 1-1 - 3-1 0-0 - 2-1 - -",
      "? ? ? ? ? 0 0, ? ? ? ? ? 3 ?, ? ? ? ? ? 1 2, ? ? ? ? 1 3 ?, ? ? ? ? ? 2 0",
    ),
  )
  printed = Issue(Request { seed: 12, season: :invented(Plan { team_count, played }) })
  expect printed.clubs.map(club => club.short_name).join(" ") == villages
  expect printed.puzzle.results == matches_of(team_count, scores)
  expect printed.puzzle.standings == table_of(rows.split(',').list())
}

test "every size of league, however far it has got, has a puzzle whose key gives its results" {
  set_time_limit(120s)
  team_count = each(3..=5)
  played = each(0..=season.match_count(team_count))
  var rng = random.new(1)
  clubs = season.invent_clubs(team_count, edit rng)
  Candidate { puzzle, key } = invent(team_count, played, edit rng)
  expect puzzle.results.count(game => game.score is not none) == played

  settled =
    story.tell(key, clubs.map(club => club.short_name), []).flat_map(paragraph => paragraph.settled)
  expect settled.map(one => one.game).sorted_by(game => (game.away, game.home)) == puzzle.results
}
