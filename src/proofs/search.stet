// Why the search misses no results.
part of search

// What any team's totals have in common, after at most so many games.
spec fn is_record(matches: [Match], team: Team, games: Int) -> Bool {
  won = total(matches, team, :won)
  drawn = total(matches, team, :drawn)
  lost = total(matches, team, :lost)
  scored = total(matches, team, :scored)
  conceded = total(matches, team, :conceded)
  won >= 0
    and drawn >= 0
    and lost >= 0
    and won + drawn + lost <= games
    and total(matches, team, :played) == won + drawn + lost
    and total(matches, team, :points) == points_for_win * won + drawn
    and scored >= won
    and conceded >= lost
    and (lost > 0 or scored - conceded >= won)
    and (won > 0 or conceded - scored >= lost)
    and (won + drawn + lost > 0 or (scored == 0 and conceded == 0))
}

proof fn totals_are_a_record(other: [Match], matches: [Match], team: Team) {
  require same_fixtures(other, matches)
  claim is_record(other, team, matches.count(game => game.involves(team)))

  if other.size > 0 {
    totals_are_a_record(other[..other.size - 1], matches[..matches.size - 1], team)
  }
}

// `rest` is `rows` without this match.
spec fn is_rest(rest: [Row], rows: [Row], game: Match) -> Bool {
  rest.size == rows.size
    and every team in 0..rows.size { is_row_rest(rest[team], rows[team], team, game) }
}

spec fn is_row_rest(rest: Row, row: Row, team: Team, game: Match) -> Bool {
  every column: Column {
    match row.get(column) {
      some(entry) => rest.get(column) is some(left) and left == entry - game.share(team, column)
      none => rest.get(column) is none
    }
  }
}

proof fn rest_of_row_fits(rest: Row, row: Row, team: Team, matches: [Match]) {
  require matches.size > 0, is_row_rest(rest, row, team, matches[matches.size - 1])
  claim row_fits(row, team, matches) == row_fits(rest, team, matches[..matches.size - 1])
}

proof fn rest_fits(rest: [Row], rows: [Row], matches: [Match]) {
  require matches.size > 0, is_rest(rest, rows, matches[matches.size - 1])
  claim fits(rows, matches) == fits(rest, matches[..matches.size - 1])
}

// No results that end with this match fit the rows, apart from `matches` if they're let off.
spec fn is_ruled_out(last: Score?, rows: [Row], matches: [Match], must_differ: Bool) -> Bool {
  every other: [Match] {
    if same_fixtures(other, matches)
        and other.size > 0
        and other[other.size - 1].score == last
        and fits(rows, other) {
      must_differ and other == matches
    }
  }
}

// No scores for these fixtures make up the row.
spec fn is_out_of_reach(row: Row, team: Team, matches: [Match]) -> Bool {
  every other: [Match] {
    if same_fixtures(other, matches) { not row_fits(row, team, other) }
  }
}

proof fn ruled_out_by_row(
  rest: Row,
  team: Team,
  guess: Match,
  rows: [Row],
  matches: [Match],
  must_differ: Bool,
) {
  require matches.size > 0, team < rows.size
  require guess.home == matches[matches.size - 1].home, guess.away == matches[matches.size - 1].away
  require is_row_rest(rest, rows[team], team, guess)
  require is_out_of_reach(rest, team, matches[..matches.size - 1])
  claim is_ruled_out(guess.score, rows, matches, must_differ)

  prove every other: [Match] {
    if same_fixtures(other, matches) and other[other.size - 1].score == guess.score {
      not fits(rows, other)
    }
  } by {
    rest_of_row_fits(rest, rows[team], team, other)
  }
}

proof fn ruled_out_by_search(
  rest: [Row],
  guess: Match,
  rows: [Row],
  matches: [Match],
  must_differ: Bool,
) {
  require matches.size > 0
  require guess.home == matches[matches.size - 1].home, guess.away == matches[matches.size - 1].away
  require is_rest(rest, rows, guess)
  require every other: [Match] {
    if same_fixtures(other, matches[..matches.size - 1]) and fits(rest, other) {
      must_differ and guess == matches[matches.size - 1] and other == matches[..matches.size - 1]
    }
  }

  claim is_ruled_out(guess.score, rows, matches, must_differ)

  prove every other: [Match] {
    if same_fixtures(other, matches)
        and other[other.size - 1].score == guess.score
        and fits(rows, other) {
      must_differ and other == matches
    }
  } by {
    rest_fits(rest, rows, other)
  }
}

spec fn is_within_limits(score: Score?, home: Row, away: Row) -> Bool {
  played = score else return true
  (if goal_limit(home, away) is some(limit) { played.home <= limit } else { true })
    and (if goal_limit(away, home) is some(limit) { played.away <= limit } else { true })
}

proof fn last_score_is_within_limits(rows: [Row], other: [Match]) {
  require other.size > 0, other[other.size - 1].away < rows.size, fits(rows, other)
  claim is_within_limits(
    other[other.size - 1].score,
    rows[other[other.size - 1].home],
    rows[other[other.size - 1].away],
  )

  game = other[other.size - 1]
  earlier = other[..other.size - 1]
  totals_are_a_record(earlier, earlier, game.home)
  totals_are_a_record(earlier, earlier, game.away)
}
