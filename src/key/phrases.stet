// Says facts in English. A phrase follows a team's name, as in "Ashby drew with Brill".
import unicode
import ../league { Score }
import ./ranges { Range, at_least, at_most }
import ./records { Stat }

// Joins words as in "a, b and c".
pub fn listed(items: [Text], conjunction: Str = "and") -> Text {
  last = items.last() else panic("a sentence has something to list")
  if items.size == 1 { return last }
  "{items[..items.size - 1].join(", ")} {conjunction} {last}"
}

// A name such as "King's" or "Rovers'" is left as it is, even with invisible marks after it.
pub fn possessive(name: Str) -> Text {
  (visible, _) = unicode.split_suffix_where(name, unicode.is_default_ignorable)
  stem = visible.strip_suffix("s") else visible.strip_suffix("S") else visible
  if stem.ends_with("'") or stem.ends_with("’") { name } else { "{name}’s" }
}

pub fn about_entry(stat: Stat, range: Range) -> Text {
  match stat {
    :played => "played {counted(range, "game")}"
    :won => "won {counted(range, "game")}"
    :drawn => "drew {counted(range, "game")}"
    :lost => "lost {counted(range, "game")}"
    :scored => "scored {counted(range, "goal")}"
    :conceded => "conceded {counted(range, "goal")}"
    :points => "took {counted(range, "point")}"
    :difference => "had a goal difference of {signed_amount(range)}"
  }
}

// Says that the same thing happened against each of these opponents.
pub fn about_matches(stat: Stat, range: Range, opponents: [Text]) -> Text {
  all = listed(opponents)
  either = listed(opponents, "or")
  every_one = if opponents.size > 1 { "each of {all}" } else { all }
  is_zero = range.value() == 0
  match stat {
    :played => if is_zero { "didn’t play {either}" } else { "played {all}" }
    :won => if is_zero { "didn’t beat {either}" } else { "beat {all}" }
    :drawn => if is_zero { "didn’t draw with {either}" } else { "drew with {all}" }
    :lost => if is_zero { "didn’t lose to {either}" } else { "lost to {all}" }
    :scored => if is_zero {
      "didn’t score against {either}"
    } else {
      "scored {amount(range)} against {every_one}"
    }
    :conceded => if is_zero {
      "conceded nothing to {either}"
    } else {
      "conceded {amount(range)} to {every_one}"
    }
    :difference => about_margins(range, every_one, either)
    :points => panic("points are only counted in rows")
  }
}

fn about_margins(range: Range, every_one: Str, either: Str) -> Text {
  if range.value() == 0 { return "neither beat nor lost to {either}" }
  if range.is_within(at_least(1)) { return "beat {every_one}{by(range)}" }
  if range.is_within(at_most(-1)) { return "lost to {every_one}{by(range.negated())}" }

  var limits = List<Text>()
  if range.high is some(high) { limits.push("didn’t beat {either}{by_more_than(high)}") }
  if range.low is some(low) { limits.push("didn’t lose to {either}{by_more_than(-low)}") }
  listed(limits)
}

fn by(margin: Range) -> Text {
  if margin == at_least(1) { "" } else { " by {counted(margin, "goal")}" }
}

fn by_more_than(margin: Int) -> Text {
  if margin == 0 { "" } else { " by more than {margin}" }
}

// The score has the subject's goals first.
pub fn about_score(score: Score, opponent: Str) -> Text {
  goals = "{score.home}–{score.away}"
  if score.home > score.away { return "beat {opponent} {goals}" }
  if score.home < score.away {
    "lost {goals} to {opponent}"
  } else {
    "drew {goals} with {opponent}"
  }
}

fn counted(range: Range, noun: Str) -> Text {
  if range.value() == 0 { return "no {noun}s" }
  "{amount(range)} {noun}{if (range.high else range.low) == 1 { "" } else { "s" }}"
}

fn amount(range: Range) -> Text {
  match (range.low, range.high) {
    (some(low), some(high)) => both_ends(low, high, n => "{n}")
    (some(low), none) => "at least {low}"
    (none, some(high)) => "at most {high}"
    (none, none) => panic("a fact has a limit")
  }
}

fn signed_amount(range: Range) -> Text {
  match (range.low, range.high) {
    (some(low), some(high)) => both_ends(low, high, signed)
    (some(low), none) => "{signed(low)} or better"
    (none, some(high)) => "{signed(high)} or worse"
    (none, none) => panic("a fact has a limit")
  }
}

fn both_ends(low: Int, high: Int, show: fn(Int) -> Text) -> Text {
  if low == high { return show(low) }
  "{show(low)} {if high == low + 1 { "or" } else { "to" }} {show(high)}"
}

fn signed(n: Int) -> Text {
  if n > 0 { "+{n}" } else if n < 0 { "−{-n}" } else { "0" }
}
