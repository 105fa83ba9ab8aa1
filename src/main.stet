import cli
import io
import ./issue { Issue, Plan, Request, Season }
import ./page { Parts }
import ./season { TeamCount }
import ./tournament { Tournament }

// Makes a puzzle from a smudged league table, as an SVG page.
data Options {
  results: cli.File?,   // a file of your own teams and results (default: invent some)
  teams: TeamCount?,    // how many teams there are, from 3 to 5 (default: 4)
  played: Size?,        // how many matches have been played (default: two thirds or more)
  seed: Int?,           // the puzzle's number (default: a new one)
  show: Parts = :both,  // what goes on the page
  hint: Bool,           // print one of the key's steps under the puzzle
  out: cli.File?,       // where to save the page (default: print it)
}
  where show != :key or seed is not none,
    "--show key needs --seed, the number on the puzzle's page",
    results is none or teams is none, "--teams can't be used with --results",
    results is none or played is none, "--played can't be used with --results"

Options is cli.Cli {
  results as "--results FILE",
  teams as "--teams N",
  played as "--played N",
  seed as "--seed N",
  show as "--show",
  hint as "--hint",
  out as "-o --out FILE"
}

const usual_teams = 4

// A new puzzle's number is short enough to copy from the page.
const new_seeds = 1_000_000

fn main() -> u8 {
  // The puzzle is the one that was asked for, whichever of its parts are shown, and with or
  // without a hint.
  claim before Issue.new(request) {
    any cli.read<Options>(_, _, _, _, _) returned asked {
      (asked.seed is none or asked.seed == request.seed) and match request.season {
        :invented(plan) => asked.results is none
          and plan.team_count == (asked.teams else 4)
          and plan.played == asked.played
        :real(tournament) => asked.results is not none
          and any Tournament.read(_) returned read { tournament == read }
      }
    }
  }

  claim before page.draw(shown, _, _) {
    any Issue.new(_) returned made { identical(shown, made) }
  }

  // The parts are those that were asked for. A key without its puzzle answers one that's already in
  // print, so it can't be for a number that was made up.
  claim before page.draw(shown, parts, has_hint) {
    any cli.read<Options>(_, _, _, _, _) returned asked {
      parts == asked.show
        and has_hint == asked.hint
        and (parts != :key or asked.seed == shown.request.seed)
    }
  }

  options = cli.read<Options>("match-scores") catch e { return cli.report(e) }
  asked_for = season_of(options) catch e {
    return match e {
      cli.Error(wrong) => cli.report(wrong)
      io.Error(unread) => io.report(1, "match-scores: {unread}")
      tournament.BadFile(bad) => io.report(1, "match-scores: --results: {bad}")
    }
  }

  seed = options.seed else Random.below(new_seeds)
  drawn = page.draw(Issue(Request { seed, season: asked_for }), options.show, options.hint)
  io.save_or_print(options.out?.path(), add => add(drawn)) catch e {
    return io.report(1, "match-scores: {e}")
  }

  0
}

fn season_of(options: Options) -> Season {
  if options.results is some(file) {
    if options.out is some(out) and io.is_same_file(file.path(), out.path()) {
      fail cli.invalid("match-scores", "--out would replace the --results file")
    }

    return :real(Tournament.read(io.read(file.path())))
  }

  team_count = options.teams else usual_teams
  most = season.match_count(team_count)
  if options.played is some(played) and played > most {
    fail cli.invalid("match-scores", "--played: {team_count} teams have only {most} matches")
  }

  :invented(Plan { team_count, played: options.played })
}
