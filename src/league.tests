test "each pair of teams has one fixture" {
  expect fixtures(4).map(game => (game.home, game.away))
    == [(0, 1), (0, 2), (1, 2), (0, 3), (1, 3), (2, 3)]
  expect fixtures(1).is_empty()
}
