// Makes the puzzle for one issue of the newsletter. The same request always gives the same issue.
import random
import ./puzzle { Puzzle }
import ./season { Club, TeamCount }

// If `played` is none, the seed decides how far the season has got.
pub data Request { seed: Int, team_count: TeamCount, played: Size? }
  where played is none or played is some(n) and n <= season.match_count(team_count)

pub data Issue { request: Request, clubs: List<Club>, puzzle: Puzzle }

pub fn Issue.new(request: Request) -> Issue {
  var rng = random.new(request.seed)
  clubs = season.invent_clubs(request.team_count, edit rng)
  played = request.played else season.pick_played(request.team_count, edit rng)
  loop {
    results = season.play(request.team_count, played, edit rng)
    if Puzzle.of(results, request.team_count, edit rng) is some(puzzle) {
      return Issue { request, clubs, puzzle }
    }
  }
}
