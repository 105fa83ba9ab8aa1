// A league in which each pair of teams meets at most once, and what its matches add up to.

// A team's position in the table.
pub type Team = Size
pub type Goals = Size

pub data Score { home: Goals, away: Goals }

// The one meeting of two teams. It has no score if it hasn't been played. Playing at home only
// means being named first.
pub data Match { home: Team, away: Team, score: Score? } where home < away

pub table Column | heading: Str {
  played         | "P"
  won            | "W"
  drawn          | "D"
  lost           | "L"
  scored         | "F"
  conceded       | "A"
  points         | "Pts"
}

pub const points_for_win = 3

// What one match adds to a column for a team that scored and conceded these goals in it.
pub fn Column.earned(self, scored: Goals, conceded: Goals) -> Int {
  match self {
    :played => 1
    :won => if scored > conceded { 1 } else { 0 }
    :drawn => if scored == conceded { 1 } else { 0 }
    :lost => if scored < conceded { 1 } else { 0 }
    :scored => scored
    :conceded => conceded
    :points => if scored > conceded { points_for_win } else if scored == conceded { 1 } else { 0 }
  }
}

// What this match adds to one entry of the table.
pub fn Match.share(self, team: Team, column: Column) -> Int {
  score = @score else return 0
  if team == @home { return column.earned(score.home, score.away) }
  if team == @away { return column.earned(score.away, score.home) }
  0
}

pub fn Match.involves(self, team: Team) -> Bool { team == @home or team == @away }

pub spec fn total(matches: [Match], team: Team, column: Column) -> Int {
  matches.sum(game => game.share(team, column))
}

pub spec fn played_count(matches: [Match]) -> Int { matches.count(game => game.score is not none) }

// Each of the given matches is among these, with the same score.
pub spec fn includes(matches: [Match], given: [Match]) -> Bool {
  every game in given { matches.has(game) }
}

// The same teams meet, whatever the scores are and whether or not the matches were played.
pub spec fn same_fixtures(one: [Match], other: [Match]) -> Bool {
  one.size == other.size and every at in 0..one.size {
    one[at].home == other[at].home and one[at].away == other[at].away
  }
}

// Every match is between teams of the league, and every pair of them is listed exactly once.
pub spec fn is_round_robin(matches: [Match], team_count: Int) -> Bool {
  (every game in matches { game.away < team_count })
    and (every later in 0..matches.size {
      every earlier in 0..later {
        matches[earlier].home != matches[later].home or matches[earlier].away != matches[later].away
      }
    })
    and 2 * matches.size == team_count * (team_count - 1)
}

// The matches of a league before any has been played.
pub fn fixtures(team_count: Size) -> List<Match> {
  claim is_round_robin(result, team_count)
  claim every game in result { game.score is none }
  claim every game: Match {
    if game.away < team_count and game.score is none { result.has(game) }
  }

  var matches = List<Match>()
  for away in 0..team_count {
    for home in 0..away {
      invariant every game: Match {
        if (game.away < away or (game.away == away and game.home < home)) and game.score is none {
          matches.has(game)
        }
      }

      invariant every game in matches {
        game.away < away or (game.away == away and game.home < home)
      }

      matches.push(Match { home, away, score: none })
    }
  }

  matches
}

pub spec fn column_total(matches: [Match], team_count: Int, column: Column) -> Int {
  range_list(0, team_count).sum(team => total(matches, team, column))
}

// The goals that the teams scored add up to the goals that they conceded, and their wins to their
// losses. Each game, and each draw, counts for two teams.
pub proof fn columns_balance(matches: [Match], team_count: Size) {
  require every game in matches { game.away < team_count }
  claim column_total(matches, team_count, :scored) == column_total(matches, team_count, :conceded)
  claim column_total(matches, team_count, :won) == column_total(matches, team_count, :lost)
  claim column_total(matches, team_count, :played) % 2 == 0
  claim column_total(matches, team_count, :drawn) % 2 == 0

  if matches.last() is some(game) {
    earlier = matches[..matches.size - 1]
    columns_balance(earlier, team_count)
    columns_of_one_more(earlier, game, team_count)
  }
}

proof fn columns_of_one_more(earlier: [Match], game: Match, team_count: Size) {
  claim every column: Column {
    column_total(earlier + [game], team_count, column)
      == column_total(earlier, team_count, column)
        + (if game.home < team_count { game.share(game.home, column) } else { 0 })
        + (if game.away < team_count { game.share(game.away, column) } else { 0 })
  }

  if team_count > 0 { columns_of_one_more(earlier, game, team_count - 1) }
}
