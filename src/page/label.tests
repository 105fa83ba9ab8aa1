const row = Room { width: 186, font_size: 16, max_height: 40 }

test "a long name is wrapped at its spaces" {
  expect fit(["Wolverhampton Grammar XI", "Oak"], row) == [
    Label { lines: ["Wolverhampton", "Grammar XI"], font_size: 16 },
    Label { lines: ["Oak"], font_size: 16 },
  ]
}

test "a long word makes every name smaller, and is only cut at the size of the steps" {
  expect fit(["Llanfairpwllgwyngyllgoge", "Oak"], row)
      .map(label => (label.lines.size, label.font_size))
    == [(1, 13), (1, 13)]
  expect fit(["W".repeat(24)], row)
    == [Label { lines: ["W".repeat(15), "W".repeat(9)], font_size: 12 }]
}

test "a name is only smaller than the steps where its height is limited" {
  name = "⚽".repeat(24)
  expect fit([name], row).all(label => label.font_size == 10 and label.height() <= 40)
  expect fit([name], Room { ..row, max_height: none }).all(label => label.font_size == 12)
}

test "a smaller size is better than a third line" {
  expect fit(["v Wolverhampton Grammar XI"], Room { width: 111, font_size: 14, max_height: 100 })
    == [Label { lines: ["v Wolverhampton", "Grammar XI"], font_size: 12 }]
}
