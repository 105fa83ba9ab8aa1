test "a broad letter is broad in either case" {
  expect ["ŷ", "ŵ", "Ŷ", "Ŵ"].map(letter => generous(letter, is_bold: false)) == [66, 94, 82, 110]
}

test "what wasn't measured is guessed" {
  expect measured("\u{ad}") == 0 and measured("ก") == 65 and measured("ก\u{e34}") == 65
  expect measured("東⚽\u{fe0f}") == generous("東⚽\u{fe0f}", is_bold: false)
}
