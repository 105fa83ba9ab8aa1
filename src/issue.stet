// Makes the puzzle for one issue of the newsletter. The same request always gives the same issue.
import random
import ./key/chain { Step, ends_at, follows_from }
import ./league { Match, played_count }
import ./puzzle { Puzzle }
import ./season { Club, TeamCount }
import ./tournament { Tournament }

pub data Request { seed: Int, season: Season }

pub type Season = invented(Plan) | real(Tournament)

// If `played` is none, the seed decides how far the season has got.
pub data Plan { team_count: TeamCount, played: Size? }
  where played is none or played is some(n) and n <= season.match_count(team_count)

pub type Issue {
  pub readonly request: Request,
  pub readonly clubs: List<Club>,
  pub readonly puzzle: Puzzle,
  pub readonly key: List<Step>,
}
  claim @clubs.size == @puzzle.standings.rows.size
  claim follows_from(@key, @puzzle.standings, @puzzle.given)
  claim ends_at(@key, @puzzle.standings.rows.size, @puzzle.given, @puzzle.results)
  claim match @request.season {
    :invented(plan) => keeps_to(plan, @puzzle)
    :real(tournament) => @puzzle.origin == :real
      and @puzzle.results == tournament.results
      and @clubs == clubs_of(tournament)
  }

spec fn keeps_to(plan: Plan, puzzle: Puzzle) -> Bool {
  puzzle.origin == :invented
    and puzzle.standings.rows.size == plan.team_count
    and match plan.played {
      some(played) => played_count(puzzle.results) == played
      none => 3 * played_count(puzzle.results) >= 2 * puzzle.results.size
    }
}

pub fn Issue.new(request: Request) -> Issue uses nothing {
  claim result.request == request

  // All that's left to chance comes from the puzzle's number.
  claim before random.new(seed) { seed == request.seed }
  claim never uses random.stream

  var rng = random.new(request.seed)
  match request.season {
    :invented(plan) => {
      clubs = season.invent_clubs(plan.team_count, edit rng)
      best = liveliest(plan, edit rng)
      Issue { request, clubs, puzzle: best.puzzle, key: best.key }
    }
    :real(tournament) => {
      puzzle = Puzzle.of_real(tournament.results, tournament.names.size, edit rng)
      key = chain.deduce(puzzle.standings, puzzle.given)
        else panic("it was smudged to need no guess")
      Issue { request, clubs: clubs_of(tournament), puzzle, key }
    }
  }
}

// A real team's name is never shortened.
fn clubs_of(tournament: Tournament) -> List<Club> {
  tournament.names.map(name => Club { name, short_name: name })
}

// The liveliest of this many puzzles is the one that's printed.
const shortlist_size = 8

fn liveliest(plan: Plan, edit rng: random.Rng) -> Candidate {
  claim keeps_to(plan, result.puzzle)
  claim chain.solves(result.key, result.puzzle.standings, [])

  played = plan.played else season.pick_played(plan.team_count, edit rng)
  var best = invent(plan.team_count, played, edit rng)
  for _ in 1..shortlist_size {
    other = invent(plan.team_count, played, edit rng)
    if appeal(other.puzzle.results, other.key.size) > appeal(best.puzzle.results, best.key.size) {
      best = other
    }
  }

  best
}

data Candidate { puzzle: Puzzle, key: List<Step> }

// Plays seasons until one makes a puzzle that can be solved without guessing.
fn invent(team_count: TeamCount, played: Size, edit rng: random.Rng) -> Candidate {
  claim result.puzzle.origin == :invented and result.puzzle.standings.rows.size == team_count
  claim played_count(result.puzzle.results) == played
  claim chain.solves(result.key, result.puzzle.standings, [])

  loop {
    puzzle = Puzzle.of_invented(season.play(team_count, played, edit rng), team_count, edit rng)
      else continue
    if chain.deduce(puzzle.standings, []) is some(key) { return Candidate { puzzle, key } }
  }
}

// Tables are easiest to recover when hardly anyone scores, which is dull. So this rewards different
// scores, and matches in which both teams scored. A shorter key counts for a little.
fn appeal(results: [Match], step_count: Size) -> Int {
  scores = results
    .filter_map(game => game.score)
    .map(score => (max(score.home, score.away), min(score.home, score.away)))
  6 * Set.of(scores).size + 4 * scores.count(((_, fewer)) => fewer > 0) - step_count
}
