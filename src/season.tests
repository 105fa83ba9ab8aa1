test "clubs have their own initials and endings" (team_count: TeamCount, seed: Int) {
  var rng = random.new(seed)
  clubs = invent_clubs(team_count, edit rng)
  expect clubs.map(club => club.short_name[0]) == "ABCDE".bytes[..team_count]
  expect Set.of(clubs.map(club => club.name.cut(' ').1.map(ending => copy ending))).size
    == team_count
}

test "as many matches are played as were asked for" (team_count: TeamCount, seed: Int) {
  var rng = random.new(seed)
  played = rng.between(0, match_count(team_count))
  expect play(team_count, played, edit rng).count(game => game.score is not none) == played
}

test "some seasons are finished and some aren't" {
  var rng = random.new(1)
  expect Set.of(List.filled_by(50, _ => pick_played(4, edit rng))) == Set.of([4, 5, 6])
}
