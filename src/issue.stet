// Makes the puzzle for one issue of the newsletter. The same request always gives the same issue.
import random
import ./key/chain { Step, ends_at, follows_from }
import ./league { Match, played_count }
import ./puzzle { Puzzle }
import ./season { Club, TeamCount }

// If `played` is none, the seed decides how far the season has got.
pub data Request { seed: Int, team_count: TeamCount, played: Size? }
  where played is none or played is some(n) and n <= season.match_count(team_count)

pub type Issue {
  pub readonly request: Request,
  pub readonly clubs: List<Club>,
  pub readonly puzzle: Puzzle,
  pub readonly key: List<Step>,
}
  claim @clubs.size == @request.team_count and @puzzle.standings.rows.size == @request.team_count
  claim follows_from(@key, @puzzle.standings, [])
  claim ends_at(@key, @puzzle.standings.rows.size, [], @puzzle.results)
  claim match @request.played {
    some(played) => played_count(@puzzle.results) == played
    none => 3 * played_count(@puzzle.results) >= 2 * @puzzle.results.size
  }

// The liveliest of this many puzzles is the one that's printed.
const shortlist_size = 8

pub fn Issue.new(request: Request) -> Issue uses nothing {
  claim result.request == request

  // All that's left to chance comes from the puzzle's number.
  claim before random.new(seed) { seed == request.seed }
  claim never uses random.stream

  var rng = random.new(request.seed)
  clubs = season.invent_clubs(request.team_count, edit rng)
  played = request.played else season.pick_played(request.team_count, edit rng)
  var best = invent(request.team_count, played, edit rng)
  for _ in 1..shortlist_size {
    other = invent(request.team_count, played, edit rng)
    if appeal(other.puzzle.results, other.key.size) > appeal(best.puzzle.results, best.key.size) {
      best = other
    }
  }

  Issue { request, clubs, puzzle: best.puzzle, key: best.key }
}

data Candidate { puzzle: Puzzle, key: List<Step> }

// Plays seasons until one makes a puzzle that can be solved without guessing.
fn invent(team_count: TeamCount, played: Size, edit rng: random.Rng) -> Candidate {
  claim result.puzzle.standings.rows.size == team_count
  claim played_count(result.puzzle.results) == played
  claim chain.solves(result.key, result.puzzle.standings, [])

  loop {
    puzzle =
      Puzzle.of(season.play(team_count, played, edit rng), team_count, edit rng) else continue
    if chain.deduce(puzzle.standings, []) is some(key) { return Candidate { puzzle, key } }
  }
}

// Tables are easiest to recover when hardly anyone scores, which is dull. So this rewards different
// scores, and matches in which both teams scored. A shorter key counts for a little.
fn appeal(results: [Match], step_count: Size) -> Int {
  scores = results
    .filter_map(game => game.score)
    .map(score => (max(score.home, score.away), min(score.home, score.away)))
  6 * Set.of(scores).size + 4 * scores.count(((_, fewer)) => fewer > 0) - step_count
}
