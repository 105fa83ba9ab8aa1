fn record_of(games: Size, known: [(Stat, Int)]) -> Record {
  var record = Record.blank(games)
  for (stat, value) in known { record.set(stat, exactly(value)) }
  record
}

test "seven points from three games are two wins and a draw" {
  record = record_of(3, [(:points, 7)]).tightened() else panic("it fits")
  expect [Stat.won, Stat.drawn, Stat.lost].map(stat => record.get(stat).value()) == [2, 1, 0]
  expect record.get(:difference) == at_least(2)
}

test "an unbeaten team can't concede more than it scores" {
  expect record_of(3, [(:lost, 0), (:scored, 1), (:conceded, 2)]).tightened() is none
}

type FewGoals = Int where 0 <= it <= 4

test "tightening never rules out what really happened" (
  scores: [(FewGoals, FewGoals)?; 5],
  slack: [(FewGoals, FewGoals)?; 8],
) {
  var truth = [0; 8]
  for score in scores {
    (scored, conceded) = score else continue
    for column in Column.all {
      truth[Int(stat_of(column))] += column.earned(scored, conceded)
    }

    truth[Int(Stat.difference)] += scored - conceded
  }

  var record = Record.blank(5)
  for at, stat in Stat.all {
    (below, above) = slack[at] else continue
    record.set(stat, record.get(stat).intersection(between(truth[at] - below, truth[at] + above)))
  }

  tight = record.tightened() else panic("the truth fits")
  for at, stat in Stat.all { expect tight.get(stat).has(truth[at]) }
  expect tight.tightened() == tight
}
