// Facts about a league, and what a solver knows once they've been put together.
import ../league { Column, Score, Team }
import ../standings { Table }
import ./ranges { Range, exactly }
import ./records { Record, Stat, stat_of }

// An entry in a team's row or, if there's an opponent, what their match adds to that entry.
pub data Quantity { team: Team, opponent: Team?, stat: Stat }

pub data Fact { quantity: Quantity, range: Range }

pub fn entry(team: Team, stat: Stat) -> Quantity { Quantity { team, opponent: none, stat } }

pub fn share(team: Team, opponent: Team, stat: Stat) -> Quantity {
  Quantity { team, opponent, stat }
}

// The entries that can be read.
pub fn given_by(standings: Table) -> List<Fact> {
  var facts = List<Fact>()
  for team, row in standings.rows {
    for column in Column.all {
      value = row.get(column) else continue
      facts.push(Fact { quantity: entry(team, stat_of(column)), range: exactly(value) })
    }
  }

  facts
}

// The same fact about a match, as `team` would put it. Any other fact is left as it is.
pub fn Fact.seen_by(self, team: Team) -> Fact {
  if @quantity.opponent != team { return self }

  stat: Stat = match @quantity.stat {
    :won => :lost
    :lost => :won
    :scored => :conceded
    :conceded => :scored
    :played | :drawn | :difference => @quantity.stat
    :points => panic("points are only counted in rows")
  }

  range = if stat == :difference { @range.negated() } else { @range }
  Fact { quantity: share(team, @quantity.team, stat), range }
}

// What's known about one match is always put together at once, as a reader would do: a team that
// won must have scored. Anything that spans several matches takes a step of the key.
pub type Knowledge { pub readonly team_count: Size, records: List<Record> }

pub fn Knowledge.blank(team_count: Size) -> Knowledge {
  var records = List.filled(team_count * team_count, Record.blank(1))
  for team in 0..team_count {
    records[team * team_count + team] = Record.blank(team_count - 1)
  }

  Knowledge { team_count, records }
}

// Returns none if the facts about some entry or match contradict each other.
pub fn Knowledge.of(team_count: Size, facts: [Fact]) -> Knowledge? {
  var known = Knowledge.blank(team_count)
  if known.learn_all(facts) { known } else { none }
}

// The records make a square, which has each team's row where it would meet itself.
fn Knowledge.place(self, team: Team, opponent: Team?) -> Int {
  team * @team_count + (opponent else team)
}

pub fn Knowledge.record(self, team: Team, opponent: Team?) -> Record {
  @records[@place(team, opponent)]
}

pub fn Knowledge.get(self, quantity: Quantity) -> Range {
  @records[@place(quantity.team, quantity.opponent)].get(quantity.stat)
}

pub fn Knowledge.implies(self, fact: Fact) -> Bool { @get(fact.quantity).is_within(fact.range) }

// Returns false if that makes a contradiction, after which this knowledge is of no use.
pub fn Knowledge.learn_all(edit self, facts: [Fact]) -> Bool {
  for fact in facts {
    if @implies(fact) { continue }
    if not @narrow(fact) { return false }
    if fact.quantity.opponent is some(opponent) and not @narrow(fact.seen_by(opponent)) {
      return false
    }
  }

  true
}

fn Knowledge.narrow(edit self, fact: Fact) -> Bool {
  range = @get(fact.quantity).intersection(fact.range)
  if range.is_empty() { return false }

  at = @place(fact.quantity.team, fact.quantity.opponent)
  @records[at].set(fact.quantity.stat, range)
  if fact.quantity.opponent is not none {
    @records[at] = @records[at].tightened() else return false
  }

  true
}

// Whether `team` won, drew or lost this match, if that's known.
pub fn Knowledge.outcome(self, team: Team, opponent: Team) -> Stat? {
  for stat in [Stat.won, Stat.drawn, Stat.lost] {
    if @get(share(team, opponent, stat)).value() == 1 { return stat }
  }

  none
}

pub type Verdict = open | not_played | ended(Score)

pub fn Knowledge.verdict(self, home: Team, away: Team) -> Verdict {
  record = @record(home, away)
  match (record.get(:played).value(), record.get(:scored).value(), record.get(:conceded).value()) {
    (some(0), _, _) => :not_played
    (some(_), some(scored), some(conceded)) => :ended(Score { home: scored, away: conceded })
    else => :open
  }
}
