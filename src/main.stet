import cli
import io
import ./issue { Issue, Request }
import ./page { Parts }
import ./season { TeamCount }

// Makes a puzzle from a smudged league table, as an SVG page.
data Options {
  teams: TeamCount = 4,  // how many teams there are, from 3 to 5
  played: Size?,         // how many matches have been played (default: two thirds or more)
  seed: Int?,            // the puzzle's number (default: a new one)
  show: Parts = :both,   // what goes on the page
  out: cli.File?,        // where to save the page (default: print it)
} where show != :key or seed is not none, "--show key needs --seed, the number on the puzzle's page"

Options is cli.Cli {
  teams as "--teams N",
  played as "--played N",
  seed as "--seed N",
  show as "--show",
  out as "-o --out FILE"
}

// A new puzzle's number is short enough to copy from the page.
const new_seeds = 1_000_000

fn main() -> u8 {
  // The puzzle is the one that was asked for, whichever of its parts are shown.
  claim before Issue.new(request) {
    any cli.read<Options>(_, _, _, _, _) returned asked {
      request.team_count == asked.teams
        and request.played == asked.played
        and (asked.seed is none or asked.seed == request.seed)
    }
  }

  claim before page.draw(shown, _) {
    any Issue.new(_) returned made { identical(shown, made) }
  }

  // The parts are those that were asked for. A key without its puzzle answers one that's already in
  // print, so it can't be for a number that was made up.
  claim before page.draw(shown, parts) {
    any cli.read<Options>(_, _, _, _, _) returned asked {
      parts == asked.show and (parts != :key or asked.seed == shown.request.seed)
    }
  }

  options = cli.read<Options>("match-scores") catch e { return cli.report(e) }
  most = season.match_count(options.teams)
  if options.played is some(played) and played > most {
    return cli.report(
      cli.invalid("match-scores", "--played: {options.teams} teams have only {most} matches")
    )
  }

  seed = options.seed else Random.below(new_seeds)
  drawn = page.draw(
    Issue(Request { seed, team_count: options.teams, played: options.played }),
    options.show,
  )
  io.save_or_print(options.out?.path(), add => add(drawn)) catch e {
    return io.report(1, "match-scores: {e}")
  }

  0
}
