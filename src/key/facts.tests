import ./ranges { at_least, at_most }

fn verdict_of(facts: [Fact]) -> Verdict? { Knowledge.of(3, facts)?.verdict(0, 1) }

const win = Fact { quantity: share(0, 1, :won), range: exactly(1) }

test "a win with at most one goal is 1-0, whichever side the facts come from" {
  expect verdict_of([win]) == :open
  expect verdict_of([win, Fact { quantity: share(1, 0, :conceded), range: at_most(1) }])
    == :ended(Score { home: 1, away: 0 })
}

test "a match with no goals may not have been played" {
  goalless = [Stat.scored, Stat.conceded].map(stat => Fact {
    quantity: share(0, 1, stat),
    range: exactly(0),
  })

  expect verdict_of(goalless) == :open
  expect verdict_of(goalless + [Fact { quantity: share(1, 0, :drawn), range: exactly(0) }])
    == :not_played
}

test "both teams can't come out ahead" {
  expect verdict_of([win, Fact { quantity: share(1, 0, :difference), range: at_least(0) }]) is none
}
