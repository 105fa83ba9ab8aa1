// A damaged table with one solution, and the smudging that makes it.
import random
import ./league { Column, Match, column_total, is_round_robin, total }
import ./search { find_rival, goal_limit, has_no_rival, is_limited, same_fixtures }
import ./standings { Cell, Row, Table, fits }

pub type Puzzle { pub readonly standings: Table, pub readonly results: List<Match> }
  claim is_round_robin(@results, @standings.rows.size)
  claim fits(@standings.rows, @results) and has_no_rival(@standings.rows, @results)
  claim is_limited(@standings.rows, @results)
  // The smudging has gone as far as it can.
  claim every cell: Cell {
    if cell.team < @standings.rows.size and @standings.get(cell) is not none {
      is_needed(@standings, cell, @results)
    }
  }

// Smudging this entry would leave a score with no limit, or let other results fit.
pub spec fn is_needed(standings: Table, cell: Cell, results: [Match]) -> Bool {
  rows = standings.smudged(cell).rows
  not is_limited(rows, results) or not has_no_rival(rows, results)
}

// A solver who stops at the readable totals misses no score, and finds that the goals balance.
pub proof fn goals_are_accounted_for(puzzle: Puzzle, at: Size) {
  require at < puzzle.results.size

  spec rows = puzzle.standings.rows
  spec game = puzzle.results[at]
  claim if game.score is some(score) {
    goal_limit(rows[game.home], rows[game.away]) is some(limit) and score.home <= limit
  }

  claim if game.score is some(score) {
    goal_limit(rows[game.away], rows[game.home]) is some(limit) and score.away <= limit
  }

  claim column_total(puzzle.results, rows.size, :scored)
    == column_total(puzzle.results, rows.size, :conceded)

  league.goals_balance(puzzle.results, rows.size)
}

// One place in the table, as the key shows it.
pub data Restored { number: Int, was_smudged: Bool }

pub fn Puzzle.restore(self, cell: Cell) -> Restored {
  require cell.team < @standings.rows.size
  claim result.number == total(@results, cell.team, cell.column)
  claim result.was_smudged == (@standings.get(cell) is none)

  // Whoever compares the right key with their puzzle never finds a difference.
  claim if @standings.get(cell) is some(printed) { result.number == printed }

  Restored {
    number: @results.sum(game => game.share(cell.team, cell.column)),
    was_smudged: @standings.get(cell) is none,
  }
}

// Returns none if even the whole table doesn't settle the results.
pub fn Puzzle.of(results: [Match], team_count: Size, edit rng: random.Rng) -> Puzzle? {
  proved require is_round_robin(results, team_count)
  claim if result is some(puzzle) {
    puzzle.results == results and puzzle.standings.rows.size == team_count
  }

  var standings = Table.of(results, team_count)
  if find_rival(standings.rows, results) is not none { return none }

  // One pass is enough, as an entry that's needed now is still needed after more smudging.
  order = shuffled_cells(team_count, edit rng)
  for at, cell in order {
    invariant standings.rows.size == team_count
    invariant fits(standings.rows, results) and has_no_rival(standings.rows, results)
    invariant is_limited(standings.rows, results)
    invariant every done in 0..at {
      standings.get(order[done]) is none or is_needed(standings, order[done], results)
    }

    smudged = standings.smudged(cell)
    if limits_every_score(smudged.rows, results) and find_rival(smudged.rows, results) is none {
      proof hiding_keeps_fit(standings.rows, smudged.rows, results)
      prove every done in 0..at {
        if is_needed(standings, order[done], results) { is_needed(smudged, order[done], results) }
      } by {
        stays_needed(standings, smudged, order[done], results)
      }

      standings = smudged
    }
  }

  Puzzle { standings, results }
}

fn shuffled_cells(team_count: Size, edit rng: random.Rng) -> List<Cell> {
  claim every cell: Cell { result.has(cell) == (cell.team < team_count) }

  var cells = List<Cell>()
  for team in 0..team_count {
    cells.extend(Column.all.map(column => Cell { team, column }))
  }

  rng.shuffle(edit cells)
  cells
}

fn limits_every_score(rows: [Row], matches: [Match]) -> Bool {
  proved require every game in matches { game.away < rows.size }
  claim result == is_limited(rows, matches)

  matches.all(game => {
    goal_limit(rows[game.home], rows[game.away]) is not none
      and goal_limit(rows[game.away], rows[game.home]) is not none
  })
}

// `damaged` has the same entries as `rows`, apart from any that are smudged.
spec fn shows_less(damaged: [Row], rows: [Row]) -> Bool {
  damaged.size == rows.size and every team in 0..rows.size {
    every column: Column {
      damaged[team].get(column) is none or damaged[team].get(column) == rows[team].get(column)
    }
  }
}

proof fn hiding_keeps_fit(rows: [Row], damaged: [Row], matches: [Match]) {
  require shows_less(damaged, rows), fits(rows, matches)
  claim fits(damaged, matches)
}

// Results that would have fitted without this entry still fit once more is hidden.
proof fn stays_needed(standings: Table, damaged: Table, cell: Cell, results: [Match]) {
  require shows_less(damaged.rows, standings.rows), cell.team < standings.rows.size
  require is_needed(standings, cell, results)
  claim is_needed(damaged, cell, results)
}
