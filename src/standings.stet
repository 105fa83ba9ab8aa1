// The league table, in which any entry may be smudged.
import ./league { Column, Match, Team, total }

// One team's entries, in the order of Column. A smudged entry is none.
pub data Row { entries: [Int?; 7] }

pub fn Row.get(self, column: Column) -> Int? { @entries[Int(column)] }

pub fn Row.of(entry: fn(Column) -> Int?) -> Row {
  Row {
    entries: [
      entry(:played),
      entry(:won),
      entry(:drawn),
      entry(:lost),
      entry(:scored),
      entry(:conceded),
      entry(:points),
    ],
  }
}

pub data Table { rows: List<Row> }

// The place of one entry.
pub data Cell { team: Team, column: Column }

pub fn Table.get(self, cell: Cell) -> Int? { @rows[cell.team].get(cell.column) }

pub spec fn row_fits(row: Row, team: Team, matches: [Match]) -> Bool {
  every column: Column {
    if row.get(column) is some(entry) { entry == total(matches, team, column) }
  }
}

// The matches add up to every entry that can be read.
pub spec fn fits(rows: [Row], matches: [Match]) -> Bool {
  every team in 0..rows.size { row_fits(rows[team], team, matches) }
}

// Adds up the matches, and smudges nothing.
pub fn Table.of(matches: [Match], team_count: Size) -> Table {
  claim result.rows.size == team_count and fits(result.rows, matches)
  claim every row in result.rows {
    every column: Column { row.get(column) is not none }
  }

  Table { rows: List.filled_by(team_count, team => row_of(matches, team)) }
}

fn row_of(matches: [Match], team: Team) -> Row {
  claim every column: Column { result.get(column) == total(matches, team, column) }

  Row.of(column => matches.sum(game => game.share(team, column)))
}

// What's left of a team's row for its other matches to add up to.
pub fn Row.without(self, game: Match, team: Team) -> Row {
  claim every column: Column {
    result.get(column) == @get(column).map(entry => entry - game.share(team, column))
  }

  Row.of(column => @get(column).map(entry => entry - game.share(team, column)))
}

pub fn Table.smudged(self, cell: Cell) -> Table {
  require cell.team < @rows.size
  claim result.rows.size == @rows.size
  claim every other: Cell {
    if other.team < @rows.size {
      result.get(other) == if other == cell { none } else { @get(other) }
    }
  }

  var rows = copy @rows
  rows[cell.team].entries[Int(cell.column)] = none
  Table { rows }
}
