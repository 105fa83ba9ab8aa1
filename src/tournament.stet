// Gathers the teams and matches of a real tournament from a results file.
import unicode
import ./league { Match, Score, is_round_robin }
import ./season { TeamCount, most_teams }
import ./tournament/lines
import ./tournament/listing { Listing }
import ./tournament/naming
import ./tournament/problems { Problem }

// Nothing is kept of the order that the file had them in, so that can't change a page.
pub type Tournament { pub readonly names: List<Text>, pub readonly results: List<Match> }
  claim 3 <= @names.size <= 5
  claim is_round_robin(@results, @names.size)

// `line` counts from 1, and is none if no one line is at fault.
pub data BadFile { line: Int?, problem: Problem }

pub BadFile is Shown {
  fn text(self) -> LogLine {
    if @line is some(line) { "line {line}: {@problem.message}" } else { @problem.message }
  }
}

pub fn Tournament.read(file: [u8]) -> Tournament {
  var names = List<Text>(), listings = List<Listing>(), number = 0, at = 0
  while at < file.size {
    number += 1
    add_line(lines.read(file, edit at), edit names, edit listings) catch problem {
      fail BadFile { line: number, problem }
    }
  }

  team_count = TeamCount.of(names.size) else fail BadFile { line: none, problem: :too_few_teams }
  names.sort_by(name => unicode.lower(name))
  var results = league.fixtures(team_count)
  for edit game in results {
    game.score = score_of(names[game.home], names[game.away], listings)
  }

  Tournament { names, results }
}

fn add_line(line: Str, edit names: List<Text>, edit listings: List<Listing>) {
  listed = Listing.read(line) else return
  add_team(listed.first, edit names)
  add_team(listed.second, edit names)
  if listed.first == listed.second { fail Problem.plays_itself }
  if listings.any(other => other.has(listed.first) and other.has(listed.second)) {
    fail Problem.pair_repeated
  }

  listings.push(listed)
}

fn add_team(name: Str, edit names: List<Text>) {
  if names.any(other => other == name) { return }
  if names.any(other => naming.are_alike(other, name)) { fail Problem.names_alike }
  if names.size == most_teams { fail Problem.too_many_teams }
  names.push(name)
}

// A pair that isn't listed hasn't played.
fn score_of(home: Str, away: Str, listings: [Listing]) -> Score? {
  listed = try listings.first_where(one => one.has(home) and one.has(away))
  score = try listed.score
  if listed.first == home { score } else { Score { home: score.away, away: score.home } }
}
