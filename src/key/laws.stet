// What the key's statements mean, and the laws that hold of every league. This is only for proofs.
import ../league { Column, Match, Team, is_round_robin, total }
import ./records { Stat, Tally, stat_of }

// What `team`'s match with `other` adds to a stat. If `other` is the team itself, it's what all of
// its matches add up to.
pub spec fn amount(matches: [Match], team: Int, other: Int, stat: Stat) -> Int {
  matches.sum(game => part(game, team, other, stat))
}

spec fn part(game: Match, team: Int, other: Int, stat: Stat) -> Int {
  if other != game.home and other != game.away { return 0 }
  if team == game.home { return share_of(game, game.home, stat) }
  if team == game.away { share_of(game, game.away, stat) } else { 0 }
}

spec fn share_of(game: Match, team: Team, stat: Stat) -> Int {
  match stat {
    :played => game.share(team, :played)
    :won => game.share(team, :won)
    :drawn => game.share(team, :drawn)
    :lost => game.share(team, :lost)
    :scored => game.share(team, :scored)
    :conceded => game.share(team, :conceded)
    :difference => game.share(team, :scored) - game.share(team, :conceded)
    :points => game.share(team, :points)
  }
}

// The key means by an entry just what the table does.
pub proof fn amount_is_total(matches: [Match], team: Team, column: Column) {
  claim amount(matches, team, team, stat_of(column)) == total(matches, team, column)
}

pub proof fn difference_is_of_totals(matches: [Match], team: Team) {
  claim amount(matches, team, team, :difference)
    == total(matches, team, :scored) - total(matches, team, :conceded)
}

pub spec fn tally_of(matches: [Match], team: Int, other: Int) -> Tally {
  Tally {
    won: amount(matches, team, other, :won),
    drawn: amount(matches, team, other, :drawn),
    lost: amount(matches, team, other, :lost),
    scored: amount(matches, team, other, :scored),
    conceded: amount(matches, team, other, :conceded),
  }
}

pub proof fn amounts_are_a_tally(matches: [Match], team: Int, other: Int) {
  about tally_of(matches, team, other)
  claim tally_of(matches, team, other).is_possible()
  claim every stat: Stat {
    tally_of(matches, team, other).get(stat) == amount(matches, team, other, stat)
  }

  if matches.size > 0 {
    amounts_are_a_tally(matches[..matches.size - 1], team, other)
  }
}

// One team's win is the other's loss, and so on.
pub proof fn sides_agree(matches: [Match], team: Int, other: Int) {
  require team != other
  claim amount(matches, team, other, :played) == amount(matches, other, team, :played)
  claim amount(matches, team, other, :drawn) == amount(matches, other, team, :drawn)
  claim amount(matches, team, other, :won) == amount(matches, other, team, :lost)
  claim amount(matches, team, other, :scored) == amount(matches, other, team, :conceded)
  claim amount(matches, team, other, :difference) == -amount(matches, other, team, :difference)
}

pub proof fn teams_meet_once(matches: [Match], team_count: Int, team: Int, other: Int) {
  require is_round_robin(matches, team_count), team != other
  claim amount(matches, team, other, :played) <= 1
}

// What a team's matches against the first `count` teams add up to.
pub spec fn against_first(matches: [Match], team: Int, count: Int, stat: Stat) -> Int {
  if count <= 0 { return 0 }
  against_first(matches, team, count - 1, stat)
    + if count - 1 == team { 0 } else { amount(matches, team, count - 1, stat) }
}

pub proof fn matches_add_up(matches: [Match], team_count: Int, team: Int, stat: Stat) {
  require every game in matches { game.away < team_count }
  claim amount(matches, team, team, stat) == against_first(matches, team, team_count, stat)

  if matches.last() is some(game) {
    matches_add_up(matches[..matches.size - 1], team_count, team, stat)
    against_one_more(matches[..matches.size - 1], game, team, team_count, stat)
  }
}

proof fn against_one_more(earlier: [Match], game: Match, team: Int, count: Int, stat: Stat) {
  claim against_first(earlier + [game], team, count, stat)
    == against_first(earlier, team, count, stat)
      + if (if team == game.home { game.away } else { game.home }) < count {
        part(game, team, team, stat)
      } else {
        0
      }

  if count > 0 { against_one_more(earlier, game, team, count - 1, stat) }
}

pub proof fn games_are_limited(matches: [Match], team_count: Int, team: Int) {
  require is_round_robin(matches, team_count), 0 <= team < team_count
  claim amount(matches, team, team, :played) < team_count

  matches_add_up(matches, team_count, team, :played)
  games_against_first(matches, team_count, team, team_count)
}

proof fn games_against_first(matches: [Match], team_count: Int, team: Int, count: Int) {
  require is_round_robin(matches, team_count), team >= 0, count >= 0
  claim against_first(matches, team, count, :played) <= if team < count { count - 1 } else { count }

  if count > 0 { games_against_first(matches, team_count, team, count - 1) }
}
