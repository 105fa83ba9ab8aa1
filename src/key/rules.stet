// The kinds of deduction that a key is made of. Each is small enough to check by eye.
import ../league { Team }
import ./facts { Fact, Knowledge, Quantity, entry, share }
import ./ranges { Range, between, exactly }
import ./records { Stat }

pub type Rule =
  | row(Team)            // The entries of one row have to agree with each other.
  | total(Team, Stat)    // A team's matches add up to its entry.
  | balance(Stat, Stat)  // Two columns have the same sum, such as goals scored and conceded.
  | differences          // The goal differences add up to 0.
  | even(Stat)           // A game or a draw counts for two teams, so its column's sum is even.

// The plainer rules come first, so that a key uses them where it can.
pub fn all_rules(team_count: Size) -> List<Rule> {
  var rules = List<Rule>()
  for team in 0..team_count {
    rules.push(:row(team))
    for stat in [Stat.played, Stat.won, Stat.lost, Stat.drawn, Stat.scored, Stat.conceded] {
      rules.push(:total(team, stat))
    }
  }

  rules.extend([:balance(:scored, :conceded), :balance(:won, :lost), :even(:played), :even(:drawn)])
  for team in 0..team_count { rules.push(:total(team, :difference)) }
  rules + [:differences]
}

// Whether this fact can make a difference to what the rule finds.
pub fn Rule.reads(self, fact: Fact) -> Bool {
  Quantity { team, opponent, stat } = fact.quantity
  match self {
    :row(ours) => team == ours and opponent is none
    :total(ours, added) => if opponent is none {
      team == ours and stat == added
    } else {
      team == ours or opponent == ours
    }
    :balance(one, other) => opponent is none and (stat == one or stat == other)
    :differences => opponent is none and stat == :difference
    :even(counted) => opponent is none and stat == counted
  }
}

// Adds what follows by this rule to what's known, and returns it. Returns none for a contradiction.
pub fn Rule.apply(self, edit known: Knowledge) -> List<Fact>? {
  found = try @findings(known)
  if known.learn_all(found) { found } else { none }
}

fn Rule.findings(self, known: Knowledge) -> List<Fact>? {
  match self {
    :row(team) => {
      tight = try known.record(team, none).tightened()
      var found = List<Fact>()
      for stat in Stat.all { note(edit found, known, entry(team, stat), tight.get(stat)) }
      found
    }
    :total(team, stat) => {
      var shares = List<Quantity>()
      for opponent in 0..known.team_count {
        if opponent != team { shares.push(share(team, opponent, stat)) }
      }

      equal_sums(known, [entry(team, stat)], shares)
    }
    :balance(one, other) => equal_sums(known, column_of(known, one), column_of(known, other))
    :differences => equal_sums(known, column_of(known, :difference), [])
    :even(stat) => even_sum(known, column_of(known, stat))
  }
}

fn column_of(known: Knowledge, stat: Stat) -> List<Quantity> {
  List.filled_by(known.team_count, team => entry(team, stat))
}

// Each term has to make up what the others leave.
fn equal_sums(known: Knowledge, left: [Quantity], right: [Quantity]) -> List<Fact>? {
  var terms = left.map(quantity => known.get(quantity))
  for quantity in right { terms.push(known.get(quantity).negated()) }

  var found = List<Fact>()
  for at, term in terms {
    var needed = exactly(0)
    for other_at, other in terms {
      if other_at != at { needed = needed.minus(other) }
    }

    range = term.intersection(needed)
    if range.is_empty() { return none }
    if at < left.size {
      note(edit found, known, left[at], range)
    } else {
      note(edit found, known, right[at - left.size], range.negated())
    }
  }

  found
}

fn even_sum(known: Knowledge, column: [Quantity]) -> List<Fact>? {
  settled = column.filter_map(quantity => known.get(quantity).value()).sum()
  match column.filter(quantity => known.get(quantity).value() is none) {
    [] => if settled % 2 == 0 { [] } else { none }
    [last] => {
      Range { low: some(low), high: some(high) } = known.get(last) else panic("games have limits")
      var found = List<Fact>()
      note(edit found, known, last, between(low + (settled + low) % 2, high - (settled + high) % 2))
      found
    }
    else => []
  }
}

// Records what's new about this range. Its ends are separate facts unless they meet, so that a key
// can leave out the one that it doesn't need.
fn note(edit found: List<Fact>, known: Knowledge, quantity: Quantity, range: Range) {
  before = known.get(quantity)
  if range == before { return }
  if range.value() is not none {
    found.push(Fact { quantity, range })
    return
  }

  if range.low != before.low {
    found.push(Fact { quantity, range: Range { low: range.low } })
  }

  if range.high != before.high {
    found.push(Fact { quantity, range: Range { high: range.high } })
  }
}

// One use of a rule. It has no facts if it found a contradiction.
pub data Finding { rule: Rule, facts: List<Fact> }

pub fn Finding.is_contradiction(self) -> Bool { @facts.is_empty() }

// Applies the rules until nothing new follows, or one of them finds a contradiction.
pub fn follow(edit known: Knowledge) -> List<Finding> {
  rules = all_rules(known.team_count)
  var findings = List<Finding>()
  loop {
    before = findings.size
    for rule in rules {
      facts = rule.apply(edit known) else return findings + [Finding { rule, facts: [] }]
      if not facts.is_empty() { findings.push(Finding { rule, facts }) }
    }

    if findings.size == before { return findings }
  }
}
