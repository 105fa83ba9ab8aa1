// The kinds of deduction that a key is made of. Each is small enough to check by eye.
import ../league { Column, Match, Team, column_total }
import ./facts { Fact, Knowledge, Quantity, all_hold, entry, share }
import ./laws
import ./ranges { Range, between, exactly }
import ./records { Stat, stat_of }

part proofs/rules

pub type Rule =
  | row(Team)            // The entries of one row have to agree with each other.
  | total(Team, Stat)    // A team's matches add up to its entry.
  | balance(Stat, Stat)  // Two columns have the same sum, such as goals scored and conceded.
  | differences          // The goal differences add up to 0.
  | even(Stat)           // A game or a draw counts for two teams, so its column's sum is even.

// Not every rule that can be written down is true: there needn't be as many wins as draws.
pub spec fn Rule.is_law(self, team_count: Int) -> Bool {
  match self {
    :row(team) | :total(team, _) => team < team_count
    :balance(one, other) =>
      (one == :scored and other == :conceded) or (one == :won and other == :lost)
    :differences => true
    :even(stat) => stat is :played | :drawn
  }
}

// The plainer rules come first, so that a key uses them where it can.
pub fn all_rules(team_count: Size) -> List<Rule> {
  claim every rule in result { rule.is_law(team_count) }

  var rules = List<Rule>()
  for team in 0..team_count {
    rules.push(:row(team))
    for stat in [Stat.played, Stat.won, Stat.lost, Stat.drawn, Stat.scored, Stat.conceded] {
      rules.push(:total(team, stat))
    }
  }

  rules.extend([:balance(:scored, :conceded), :balance(:won, :lost), :even(:played), :even(:drawn)])
  for team in 0..team_count { rules.push(:total(team, :difference)) }
  rules + [:differences]
}

// Whether this fact can make a difference to what the rule finds.
pub fn Rule.reads(self, fact: Fact) -> Bool {
  Quantity { team, opponent, stat } = fact.quantity
  match self {
    :row(ours) => team == ours and opponent is none
    :total(ours, added) => if opponent is none {
      team == ours and stat == added
    } else {
      team == ours or opponent == ours
    }
    :balance(one, other) => opponent is none and (stat == one or stat == other)
    :differences => opponent is none and stat == :difference
    :even(counted) => opponent is none and stat == counted
  }
}

// Adds what follows by this rule to what's known, and returns it. Returns none for a contradiction.
pub fn Rule.apply(self, edit known: Knowledge) -> List<Fact>? {
  claim known.team_count == old known.team_count

  // What it finds is true of all the results that were still possible.
  claim every matches: [Match] {
    if @is_law(known.team_count) and (old known).allows(matches) {
      are_true(result, known, matches) and known.allows(matches)
    }
  }

  found = try @findings(known)
  if known.learn_all(found) { found } else { none }
}

// There's no contradiction, and all that was found is true of these results.
pub spec fn are_true(found: List<Fact>?, known: Knowledge, matches: [Match]) -> Bool {
  found is some(facts) and all_hold(facts, known.team_count, matches)
}

fn Rule.findings(self, known: Knowledge) -> List<Fact>? {
  claim every matches: [Match] {
    if @is_law(known.team_count) and known.allows(matches) { are_true(result, known, matches) }
  } by {
    league.columns_balance(matches, known.team_count)
  }

  match self {
    :row(team) => {
      tight = try known.record(team, none).tightened()
      var found = List<Fact>()
      for stat in Stat.all { note(edit found, known, entry(team, stat), tight.get(stat)) }

      found
    }
    :total(team, stat) => equal_sums(known, [entry(team, stat)], shares_of(known, team, stat))
    :balance(one, other) => equal_sums(known, column_of(known, one), column_of(known, other))
    :differences => equal_sums(known, column_of(known, :difference), [])
    :even(stat) => even_sum(known, column_of(known, stat))
  }
}

fn shares_of(known: Knowledge, team: Team, stat: Stat) -> List<Quantity> {
  claim if team < known.team_count { are_in(result, known) }
  claim every matches: [Match] {
    if known.allows(matches) { sum_of(result, matches) == entry(team, stat).value(matches) }
  } by {
    laws.matches_add_up(matches, known.team_count, team, stat)
  }

  var shares = List<Quantity>()
  for opponent in 0..known.team_count {
    invariant every matches: [Match] {
      sum_of(shares, matches) == laws.against_first(matches, team, opponent, stat)
    }

    if opponent != team { shares.push(share(team, opponent, stat)) }
  }

  shares
}

fn column_of(known: Knowledge, stat: Stat) -> List<Quantity> {
  claim are_in(result, known)
  claim every matches: [Match] { adds_up_to_column(result, known.team_count, stat, matches) } by {
    entries_add_up(result, stat, matches)
  }

  List.filled_by(known.team_count, team => entry(team, stat))
}

// Each term has to make up what the others leave.
fn equal_sums(known: Knowledge, left: [Quantity], right: [Quantity]) -> List<Fact>? {
  claim every matches: [Match] {
    if have_equal_sums(known, left, right, matches) { are_true(result, known, matches) }
  }

  var terms = left.map(quantity => known.get(quantity))
  for quantity in right { terms.push(known.get(quantity).negated()) }
  prove terms.size == left.size + right.size
  prove every matches: [Match] {
    if have_equal_sums(known, left, right, matches) {
      are_within(signed_values(left, right, matches).items, terms)
    }
  }

  var found = List<Fact>()
  for at, term in terms {
    range = term.intersection(left_over(terms, at))
    if range.is_empty() { return none }
    if at < left.size {
      note(edit found, known, left[at], range)
    } else {
      note(edit found, known, right[at - left.size], range.negated())
    }
  }

  found
}

// What one term has to be, for them all to add up to 0.
fn left_over(terms: [Range], at: Size) -> Range {
  claim every values: Numbers {
    if at < terms.size and are_within(values.items, terms) {
      result.allows(values.items[at] - values.items.sum())
    }
  }

  var needed = exactly(0)
  for other_at, other in terms {
    invariant every values: Numbers {
      if at < terms.size and are_within(values.items, terms) {
        needed.allows(
          (if at < other_at { values.items[at] } else { 0 }) - values.items[..other_at].sum()
        )
      }
    }

    if other_at != at { needed = needed.minus(other) }
  }

  needed
}

fn even_sum(known: Knowledge, column: [Quantity]) -> List<Fact>? {
  claim every matches: [Match] {
    if known.allows(matches) and are_in(column, known) and sum_of(column, matches) % 2 == 0 {
      are_true(result, known, matches)
    }
  } by {
    settled_and_open(known, column, matches)
  }

  settled = column.filter_map(quantity => known.get(quantity).value()).sum()
  match column.filter(quantity => known.get(quantity).value() is none) {
    [] => if settled % 2 == 0 { [] } else { none }
    [last] => {
      Range { low: some(low), high: some(high) } = known.get(last) else panic("games have limits")
      var found = List<Fact>()
      note(edit found, known, last, between(low + (settled + low) % 2, high - (settled + high) % 2))
      found
    }
    else => []
  }
}

// Records what's new about this range. Its ends are separate facts unless they meet, so that a key
// can leave out the one that it doesn't need.
fn note(edit found: List<Fact>, known: Knowledge, quantity: Quantity, range: Range) {
  claim every matches: [Match] {
    if all_hold(old found, known.team_count, matches)
        and Fact { quantity, range }.holds(known.team_count, matches) {
      all_hold(found, known.team_count, matches)
    }
  }

  before = known.get(quantity)
  if range == before { return }
  if range.value() is not none {
    found.push(Fact { quantity, range })
    return
  }

  if range.low != before.low {
    found.push(Fact { quantity, range: Range { low: range.low } })
  }

  if range.high != before.high {
    found.push(Fact { quantity, range: Range { high: range.high } })
  }
}

// One use of a rule. It has no facts if it found a contradiction.
pub data Finding { rule: Rule, facts: List<Fact> }

pub fn Finding.is_contradiction(self) -> Bool { @facts.is_empty() }

// Applies the rules until nothing new follows, or one of them finds a contradiction.
pub fn follow(edit known: Knowledge) -> List<Finding> {
  claim known.team_count == old known.team_count
  claim every matches: [Match] {
    if (old known).allows(matches) { known.allows(matches) }
  }

  rules = all_rules(known.team_count)
  var findings = List<Finding>()
  loop {
    before = findings.size
    for rule in rules {
      facts = rule.apply(edit known) else return findings + [Finding { rule, facts: [] }]
      if not facts.is_empty() { findings.push(Finding { rule, facts }) }
    }

    if findings.size == before { return findings }
  }
}
