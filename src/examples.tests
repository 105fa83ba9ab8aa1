// Small leagues that several modules' tests share.
import ./league { Match, Score }
import ./standings { Row, Table }

// Builds a league from its scores, in the order of the fixtures: 0 v 1, 0 v 2, 1 v 2, 0 v 3 and so
// on. A score is written as "2-1", or as "-" if the match hasn't been played.
pub fn matches_of(team_count: Size, scores: Str) -> List<Match> {
  var matches = league.fixtures(team_count)
  words = scores.words().list()
  expect words.size == matches.size
  for at, word in words {
    if word == "-" { continue }
    (home, some(away)) = word.cut('-') else panic("a score has a dash")
    matches[at].score = Score { home: number(home), away: number(away) }
  }

  matches
}

fn number(text: Str) -> Size { Size(text.to_int() else panic("expected a number")) }

// Builds a table from a line for each team, such as "2 1 ? 0 3 ? 4", where ? is a smudge.
pub fn table_of(lines: [Str]) -> Table {
  Table {
    rows: lines.map(line => {
      entries = line.words().map(word => word.to_int())
      Row.of(column => entries[Int(column)])
    }),
  }
}
