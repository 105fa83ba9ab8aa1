import ./ranges { between, exactly }

test "entries are counted in the singular and the plural" {
  expect about_entry(:won, exactly(0)) == "won no games"
  expect about_entry(:points, exactly(1)) == "took 1 point"
  expect about_entry(:scored, at_least(1)) == "scored at least 1 goal"
  expect about_entry(:conceded, at_most(3)) == "conceded at most 3 goals"
  expect about_entry(:drawn, between(1, 2)) == "drew 1 or 2 games"
  expect about_entry(:played, between(1, 3)) == "played 1 to 3 games"
  expect about_entry(:difference, at_least(-2)) == "had a goal difference of −2 or better"
  expect about_entry(:difference, at_most(1)) == "had a goal difference of +1 or worse"
}

test "several opponents share a phrase" {
  three: List<Text> = ["A", "B", "C"]
  expect about_matches(:won, exactly(1), three) == "beat A, B and C"
  expect about_matches(:played, exactly(0), three) == "didn’t play A, B or C"
  expect about_matches(:scored, at_most(2), three[..2])
    == "scored at most 2 against each of A and B"
}

test "a margin is told as a win or a loss" {
  for (range, expected) in [
    (exactly(0), "neither beat nor lost to A"),
    (at_least(1), "beat A"),
    (exactly(-1), "lost to A by 1 goal"),
    (at_most(-2), "lost to A by at least 2 goals"),
    (at_most(2), "didn’t beat A by more than 2"),
    (between(-1, 0), "didn’t beat A and didn’t lose to A by more than 1"),
  ] {
    expect about_matches(:difference, range, ["A"]) == expected
  }
}

test "a score has the subject's goals first" {
  expect about_score(Score { home: 2, away: 1 }, "A") == "beat A 2–1"
  expect about_score(Score { home: 1, away: 1 }, "A") == "drew 1–1 with A"
  expect about_score(Score { home: 0, away: 3 }, "A") == "lost 0–3 to A"
}
