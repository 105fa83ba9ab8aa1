import ./examples { matches_of }
import ./key/story

test "varied scores appeal more than a run of 1-0s" {
  expect appeal(matches_of(3, "2-1 0-0 1-3"), 10) > appeal(matches_of(3, "1-0 0-1 1-0"), 6)
}

test "every size of league, however far it has got, has a puzzle whose key gives its results" {
  set_time_limit(120s)
  team_count = each(3..=5)
  played = each(0..=season.match_count(team_count))
  var rng = random.new(1)
  clubs = season.invent_clubs(team_count, edit rng)
  Candidate { puzzle, key } = invent(team_count, played, edit rng)
  expect puzzle.results.count(game => game.score is not none) == played

  settled =
    story.tell(key, clubs.map(club => club.village)).flat_map(paragraph => paragraph.settled)
  expect settled.map(one => one.game).sorted_by(game => (game.away, game.home)) == puzzle.results
}
