import ./examples { matches_of }

test "a table adds up wins, draws, losses, goals and points" {
  // The last team has still to play the first and the third.
  standings = Table.of(matches_of(4, "2-1 0-0 3-3 - 0-4 -"), 4)
  expect standings.rows.map(row => Column.all.filter_map(column => row.get(column)))
    == [[2, 1, 1, 0, 2, 1, 4], [3, 0, 1, 2, 4, 9, 1], [2, 0, 2, 0, 3, 3, 2], [1, 1, 0, 0, 4, 0, 3]]
}
