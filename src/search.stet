// Works out whether a table's results can be recovered, by searching for a second set that fits it.
import ./league { Column, Goals, Match, Score, Team, points_for_win, same_fixtures, total }
import ./standings { Row, fits, row_fits }

part proofs/search

// No other results fit these rows, however high their scores.
pub spec fn has_no_rival(rows: [Row], matches: [Match]) -> Bool {
  every other: [Match] {
    if same_fixtures(other, matches) and fits(rows, other) { other == matches }
  }
}

// The most that `team` can have scored against `opponent`, going by the totals that can be read.
pub fn goal_limit(team: Row, opponent: Row) -> Int? {
  scored = team.get(:scored) else return opponent.get(:conceded)
  conceded = opponent.get(:conceded) else return scored
  min(scored, conceded)
}

// Both teams' scores in every match have an upper limit.
pub spec fn is_limited(rows: [Row], matches: [Match]) -> Bool {
  every game in matches {
    game.away < rows.size
      and (rows[game.home].get(:scored) is not none or rows[game.away].get(:conceded) is not none)
      and (rows[game.away].get(:scored) is not none or rows[game.home].get(:conceded) is not none)
  }
}

// Returns different results for the same fixtures that fit the rows, if there are any.
pub fn find_rival(rows: [Row], matches: [Match]) -> List<Match>? {
  proved require is_limited(rows, matches)
  claim if result is some(rival) {
    same_fixtures(rival, matches) and fits(rows, rival) and rival != matches
  }

  claim if result is none { has_no_rival(rows, matches) }

  search(rows, matches, must_differ: true)
}

// Tries each score for the last match, takes it out of the rows, and goes on with the matches
// before it. The fixtures' order finishes one team at a time, which ends most wrong guesses early.
fn search(rows: [Row], matches: [Match], must_differ: Bool) -> List<Match>? {
  proved require is_limited(rows, matches)
  claim if result is some(found) {
    same_fixtures(found, matches) and fits(rows, found) and (not must_differ or found != matches)
  }

  claim if result is none {
    every other: [Match] {
      if same_fixtures(other, matches) and fits(rows, other) { must_differ and other == matches }
    }
  }

  game = matches.last() else return if not must_differ and is_spent(rows) { [] } else { none }
  earlier = matches[..matches.size - 1]
  scores = scores_to_try(rows[game.home], rows[game.away])
  for at, score in scores {
    invariant every tried in 0..at { is_ruled_out(scores[tried], rows, matches, must_differ) }

    guess = Match { ..game, score }
    home = rows[game.home].without(guess, game.home)
    if not is_in_reach(home, game.home, earlier) {
      proof ruled_out_by_row(home, game.home, guess, rows, matches, must_differ)
      continue
    }

    away = rows[game.away].without(guess, game.away)
    if not is_in_reach(away, game.away, earlier) {
      proof ruled_out_by_row(away, game.away, guess, rows, matches, must_differ)
      continue
    }

    var rest = copy rows
    rest[game.home] = home
    rest[game.away] = away
    if search(rest, earlier, must_differ and guess == game) is some(found) {
      proof rest_fits(rest, rows, found + [guess])
      return found + [guess]
    }

    proof ruled_out_by_search(rest, guess, rows, matches, must_differ)
  }

  prove every other: [Match] {
    if same_fixtures(other, matches) and fits(rows, other) { must_differ and other == matches }
  } by {
    last_score_is_within_limits(rows, other)
  }

  none
}

fn is_spent(rows: [Row]) -> Bool {
  claim result == fits(rows, [])

  rows.all(row => Column.all.all(column => allows(row.get(column), 0)))
}

// A quick test that looks at one team alone. If it's false, no scores can make up the row.
fn is_in_reach(row: Row, team: Team, matches: [Match]) -> Bool {
  claim result or is_out_of_reach(row, team, matches)

  games = matches.count(game => game.involves(team))
  if could_fit(row, games) { return true }

  prove every other: [Match] {
    if same_fixtures(other, matches) { not row_fits(row, team, other) }
  } by {
    totals_are_a_record(other, matches, team)
    prove not allows_record(
      row,
      total(other, team, :won),
      total(other, team, :drawn),
      total(other, team, :lost),
    )
  }

  false
}

// Includes none, for a match that hasn't been played.
fn scores_to_try(home: Row, away: Row) -> List<Score?> {
  claim every score: Score? {
    if is_within_limits(score, home, away) { result.has(score) }
  }

  home_limit = goal_limit(home, away) else panic("every score has a limit")
  away_limit = goal_limit(away, home) else panic("every score has a limit")
  var scores: List<Score?> = [none]
  for home_goals in 0..home_limit + 1 {
    invariant every score: Score {
      if score.home < home_goals and score.away <= away_limit { scores.has(score) }
    }

    for away_goals in 0..away_limit + 1 {
      scores.push(Score { home: home_goals, away: away_goals })
    }
  }

  scores
}

// Whether one team could make up this row in at most so many games, whoever it played.
fn could_fit(row: Row, games: Size) -> Bool {
  claim result or every won in 0..games + 1 {
    every drawn in 0..games - won + 1 {
      every lost in 0..games - won - drawn + 1 { not allows_record(row, won, drawn, lost) }
    }
  }

  for won in 0..games + 1 {
    if not allows(row.get(:won), won) { continue }
    for drawn in 0..games - won + 1 {
      for lost in 0..games - won - drawn + 1 {
        if allows_record(row, won, drawn, lost) { return true }
      }
    }
  }

  false
}

fn allows_record(row: Row, won: Size, drawn: Size, lost: Size) -> Bool {
  allows(row.get(:won), won)
    and allows(row.get(:drawn), drawn)
    and allows(row.get(:lost), lost)
    and allows(row.get(:played), won + drawn + lost)
    and allows(row.get(:points), points_for_win * won + drawn)
    and goals_could_fit(row.get(:scored), row.get(:conceded), won, drawn, lost)
}

fn goals_could_fit(scored: Int?, conceded: Int?, won: Int, drawn: Int, lost: Int) -> Bool {
  if won + drawn + lost == 0 { return allows(scored, 0) and allows(conceded, 0) }
  if scored is some(goals) and goals < won { return false }
  if conceded is some(goals) and goals < lost { return false }

  (some(goals_for), some(goals_against)) = (scored, conceded) else return true
  (lost > 0 or goals_for - goals_against >= won) and (won > 0 or goals_against - goals_for >= lost)
}

fn allows(entry: Int?, value: Int) -> Bool { entry is none or entry == value }
