// Checks facts against real results, without the help of the code that deduces them.
import ../league { Match }
import ./facts { Fact }

pub fn is_true_of(fact: Fact, results: [Match]) -> Bool {
  var value = 0
  for game in results {
    score = game.score else continue
    for (team, opponent, ours, theirs) in [
      (game.home, game.away, score.home, score.away),
      (game.away, game.home, score.away, score.home),
    ] {
      if team != fact.quantity.team or (fact.quantity.opponent else opponent) != opponent {
        continue
      }

      value += match fact.quantity.stat {
        :played => 1
        :won => if ours > theirs { 1 } else { 0 }
        :drawn => if ours == theirs { 1 } else { 0 }
        :lost => if ours < theirs { 1 } else { 0 }
        :scored => ours
        :conceded => theirs
        :difference => ours - theirs
        :points => if ours > theirs { 3 } else if ours == theirs { 1 } else { 0 }
      }
    }
  }

  fact.range.has(value)
}
