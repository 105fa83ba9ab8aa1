// Invents teams and plays their tournament.
import random
import ./league { Goals, Match, Score, is_round_robin, played_count }

pub const fewest_teams = 3
pub const most_teams = 5  // With more, a finished table almost never settles its results.

// Neither this message nor the help for --teams can name a constant, so a test compares them.
pub type TeamCount = Int where fewest_teams <= it <= most_teams, "must be from 3 to 5"

// The nth team's name starts with the nth letter, so that an initial is enough to jot it down.
const villages: List<List<Text>> = [
  ["Ashby", "Alder", "Arden", "Amble", "Acorn"],
  ["Brill", "Barton", "Birch", "Bexley", "Brook"],
  ["Combe", "Croft", "Calder", "Cowley", "Chart"],
  ["Denby", "Dale", "Dunmow", "Darley", "Dunton"],
  ["Elton", "Eyam", "Esher", "Elmley", "Eastry"],
]

const endings: List<Text> = [
  "Rovers", "United", "Town", "Athletic", "Wanderers", "Albion", "Rangers", "Swifts", "Old Boys",
]

// The short name is for the steps and the grids' headings.
pub data Club { name: Text, short_name: Text }

// The clubs are in alphabetical order, since a table in order of points would give hints.
pub fn invent_clubs(team_count: TeamCount, edit rng: random.Rng) -> List<Club> {
  claim result.size == team_count

  var clubs = List<Club>()
  for team, ending in rng.sample(endings, team_count) {
    village = villages[team][rng.below(villages[team].size)]
    clubs.push(Club { name: "{village} {ending}", short_name: village })
  }

  clubs
}

pub fn match_count(team_count: TeamCount) -> Size { team_count * (team_count - 1) / 2 }

// Picks how far the season has got, which is at least two thirds of the way.
pub fn pick_played(team_count: TeamCount, edit rng: random.Rng) -> Size {
  claim result <= match_count(team_count) and 3 * result >= 2 * match_count(team_count)

  all = match_count(team_count)
  all - rng.below(all / 3 + 1)
}

// Plays so many of the fixtures, picked at random, and leaves the rest without a score.
pub fn play(team_count: TeamCount, played: Size, edit rng: random.Rng) -> List<Match> {
  require played <= match_count(team_count)
  claim is_round_robin(result, team_count) and played_count(result) == played

  strengths = List.filled_by(team_count, _ => 0.65 + 0.7 * rng.float())
  var matches = league.fixtures(team_count)
  picked = rng.sample(List.filled_by(matches.size, at => at), played)
  for done, at in picked {
    invariant played_count(matches) == done
    invariant every later in done..picked.size { matches[picked[later]].score is none }

    edge = strengths[matches[at].home] / strengths[matches[at].away]
    matches[at].score = Score { home: attack(edge, edit rng), away: attack(1.0 / edge, edit rng) }
  }

  matches
}

const chances_per_match = 6
const even_odds_of_scoring = 0.2

// The goals of a team that's `edge` times as strong as its opponent.
fn attack(edge: F64, edit rng: random.Rng) -> Goals {
  var goals = 0
  for _ in 0..chances_per_match {
    if rng.float() < even_odds_of_scoring * edge { goals += 1 }
  }

  goals
}
