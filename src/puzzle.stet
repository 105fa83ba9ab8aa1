// A damaged table with one solution, and the smudging that makes it.
import random
import ./key/chain { is_deducible, is_only_answer }
import ./league { Column, Match, column_total, includes, is_round_robin, total }
import ./search { find_rival, goal_limit, has_no_rival, is_limited }
import ./standings { Cell, Row, Table, fits }

// An invented season can be thrown away if it makes no puzzle, and a real one can't.
pub type Origin = invented | real

// `given` has the results that are written in the puzzle's grid.
pub type Puzzle {
  pub readonly origin: Origin,
  pub readonly standings: Table,
  pub readonly given: List<Match>,
  pub readonly results: List<Match>,
}
  claim is_round_robin(@results, @standings.rows.size)
  claim fits(@standings.rows, @results) and includes(@results, @given)
  claim is_only_answer(@results, @standings, @given)
  claim is_limited(@standings.rows, @results)
  claim match @origin {
    :invented => @given.is_empty()
    :real => are_all_needed(@given, Table.of(@results, @standings.rows.size))
  }

  // The smudging has gone as far as it can.
  claim every cell: Cell {
    if cell.team < @standings.rows.size and @standings.get(cell) is not none {
      match @origin {
        :invented => is_needed(@standings, cell, @results)
        :real => not is_limited(@standings.smudged(cell).rows, @results)
          or not is_deducible(@standings.smudged(cell), @given)
      }
    }
  }

// Smudging this entry would leave a score with no limit, or let other results fit.
pub spec fn is_needed(standings: Table, cell: Cell, results: [Match]) -> Bool {
  rows = standings.smudged(cell).rows
  not is_limited(rows, results) or not has_no_rival(rows, results)
}

// Only played matches are given, and without any one of them even the whole table needs a guess.
spec fn are_all_needed(given: [Match], whole: Table) -> Bool {
  (every game in given {
    game.score is not none and not is_deducible(whole, without(given, game))
  }) and (given.is_empty() or not is_deducible(whole, []))
}

// A solver who stops at the readable totals misses no score, and finds that the goals balance.
pub proof fn goals_are_accounted_for(puzzle: Puzzle, at: Size) {
  require at < puzzle.results.size

  spec rows = puzzle.standings.rows
  spec game = puzzle.results[at]
  claim if game.score is some(score) {
    goal_limit(rows[game.home], rows[game.away]) is some(limit) and score.home <= limit
  }

  claim if game.score is some(score) {
    goal_limit(rows[game.away], rows[game.home]) is some(limit) and score.away <= limit
  }

  claim column_total(puzzle.results, rows.size, :scored)
    == column_total(puzzle.results, rows.size, :conceded)

  league.columns_balance(puzzle.results, rows.size)
}

// One place in the table, as the key shows it.
pub data Restored { number: Int, was_smudged: Bool }

pub fn Puzzle.restore(self, cell: Cell) -> Restored {
  require cell.team < @standings.rows.size
  claim result.number == total(@results, cell.team, cell.column)
  claim result.was_smudged == (@standings.get(cell) is none)

  // Whoever compares the right key with their puzzle never finds a difference.
  claim if @standings.get(cell) is some(printed) { result.number == printed }

  Restored {
    number: @results.sum(game => game.share(cell.team, cell.column)),
    was_smudged: @standings.get(cell) is none,
  }
}

// Returns none if even the whole table doesn't settle the results.
pub fn Puzzle.of_invented(results: [Match], team_count: Size, edit rng: random.Rng) -> Puzzle? {
  proved require is_round_robin(results, team_count)
  claim if result is some(puzzle) {
    puzzle.origin == :invented
      and puzzle.results == results
      and puzzle.standings.rows.size == team_count
  }

  var standings = Table.of(results, team_count)
  if find_rival(standings.rows, results) is not none { return none }

  // One pass is enough, as an entry that's needed now is still needed after more smudging.
  order = shuffled_cells(team_count, edit rng)
  for at, cell in order {
    invariant standings.rows.size == team_count
    invariant fits(standings.rows, results) and has_no_rival(standings.rows, results)
    invariant is_limited(standings.rows, results)
    invariant every done in 0..at {
      standings.get(order[done]) is none or is_needed(standings, order[done], results)
    }

    smudged = standings.smudged(cell)
    if limits_every_score(smudged.rows, results) and find_rival(smudged.rows, results) is none {
      proof hiding_keeps_fit(standings.rows, smudged.rows, results)
      prove every done in 0..at {
        if is_needed(standings, order[done], results) { is_needed(smudged, order[done], results) }
      } by {
        stays_needed(standings, smudged, order[done], results)
      }

      standings = smudged
    }
  }

  Puzzle { origin: :invented, standings, given: [], results }
}

// Any real season makes a puzzle, once enough of its results are given. Whatever the rules can
// deduce is the only answer, so this needs no search, which would be slow with high scores.
pub fn Puzzle.of_real(results: [Match], team_count: Size, edit rng: random.Rng) -> Puzzle {
  proved require is_round_robin(results, team_count)
  claim result.origin == :real and result.results == results
  claim result.standings.rows.size == team_count

  var standings = Table.of(results, team_count)
  given = pick_given(results, standings, edit rng)
  order = shuffled_cells(team_count, edit rng)
  loop {
    invariant standings.rows.size == team_count and fits(standings.rows, results)
    invariant is_limited(standings.rows, results) and is_deducible(standings, given)

    cell = order.first_where(cell => can_smudge(standings, cell, given, results)) else break
    standings = standings.smudged(cell)
  }

  Puzzle { origin: :real, standings, given, results }
}

// Starts with every played match, and takes them away for as long as the rest are enough.
fn pick_given(results: [Match], whole: Table, edit rng: random.Rng) -> List<Match> {
  claim includes(results, result) and is_deducible(whole, result) and are_all_needed(result, whole)

  if is_deducible(whole, []) { return [] }

  var given = results.filter(game => game.score is not none)
  rng.shuffle(edit given)
  if not is_deducible(whole, given) {
    panic("with every score given, P shows that the rest are unplayed")
  }

  loop {
    invariant every game in given { game.score is not none }

    spare = given.first_where(game => is_deducible(whole, without(given, game))) else return given
    given = without(given, spare)
  }
}

fn without(matches: [Match], game: Match) -> List<Match> { matches.filter(other => other != game) }

fn can_smudge(standings: Table, cell: Cell, given: [Match], results: [Match]) -> Bool {
  proved require is_round_robin(results, standings.rows.size)

  standings.get(cell) is not none
    and limits_every_score(standings.smudged(cell).rows, results)
    and is_deducible(standings.smudged(cell), given)
}

fn shuffled_cells(team_count: Size, edit rng: random.Rng) -> List<Cell> {
  claim every cell: Cell { result.has(cell) == (cell.team < team_count) }

  var cells = List<Cell>()
  for team in 0..team_count {
    cells.extend(Column.all.map(column => Cell { team, column }))
  }

  rng.shuffle(edit cells)
  cells
}

fn limits_every_score(rows: [Row], matches: [Match]) -> Bool {
  proved require every game in matches { game.away < rows.size }
  claim result == is_limited(rows, matches)

  matches.all(game => {
    goal_limit(rows[game.home], rows[game.away]) is not none
      and goal_limit(rows[game.away], rows[game.home]) is not none
  })
}

// `damaged` has the same entries as `rows`, apart from any that are smudged.
spec fn shows_less(damaged: [Row], rows: [Row]) -> Bool {
  damaged.size == rows.size and every team in 0..rows.size {
    every column: Column {
      damaged[team].get(column) is none or damaged[team].get(column) == rows[team].get(column)
    }
  }
}

proof fn hiding_keeps_fit(rows: [Row], damaged: [Row], matches: [Match]) {
  require shows_less(damaged, rows), fits(rows, matches)
  claim fits(damaged, matches)
}

// Results that would have fitted without this entry still fit once more is hidden.
proof fn stays_needed(standings: Table, damaged: Table, cell: Cell, results: [Match]) {
  require shows_less(damaged.rows, standings.rows), cell.team < standings.rows.size
  require is_needed(standings, cell, results)
  claim is_needed(damaged, cell, results)
}
