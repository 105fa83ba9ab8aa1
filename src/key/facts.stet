// Facts about a league, and what a solver knows once they've been put together.
import ../league { Column, Match, Score, Team, includes, is_round_robin }
import ../standings { Table, fits }
import ./laws { amount, tally_of }
import ./ranges { Range, exactly }
import ./records { Record, Stat, stat_of }

// An entry in a team's row or, if there's an opponent, what their match adds to that entry.
pub data Quantity { team: Team, opponent: Team?, stat: Stat }

pub data Fact { quantity: Quantity, range: Range }

pub fn Quantity.is_in(self, team_count: Size) -> Bool {
  @team < team_count and @opponent != @team and (@opponent else @team) < team_count
}

pub spec fn Quantity.value(self, matches: [Match]) -> Int {
  amount(matches, @team, @opponent else @team, @stat)
}

// The fact is true of a league with these results.
pub spec fn Fact.holds(self, team_count: Size, matches: [Match]) -> Bool {
  @quantity.is_in(team_count) and @range.allows(@quantity.value(matches))
}

pub spec fn all_hold(facts: [Fact], team_count: Size, matches: [Match]) -> Bool {
  every fact in facts { fact.holds(team_count, matches) }
}

pub fn entry(team: Team, stat: Stat) -> Quantity { Quantity { team, opponent: none, stat } }

pub fn share(team: Team, opponent: Team, stat: Stat) -> Quantity {
  Quantity { team, opponent, stat }
}

// The fact is an entry that can be read in the table.
pub spec fn is_entry(fact: Fact, standings: Table) -> Bool {
  fact.quantity.team < standings.rows.size and any column: Column {
    standings.rows[fact.quantity.team].get(column) is some(value)
      and fact
        == Fact { quantity: entry(fact.quantity.team, stat_of(column)), range: exactly(value) }
  }
}

proof fn entry_holds(fact: Fact, standings: Table, matches: [Match]) {
  require is_entry(fact, standings), fits(standings.rows, matches)
  claim fact.holds(standings.rows.size, matches)

  prove every column: Column {
    amount(matches, fact.quantity.team, fact.quantity.team, stat_of(column))
      == league.total(matches, fact.quantity.team, column)
  } by {
    // The key and the table add up their entries alike.
    laws.amount_is_total(matches, fact.quantity.team, column)
  }
}

// The entries that can be read.
pub fn entries_of(standings: Table) -> List<Fact> {
  claim every fact in result { is_entry(fact, standings) }
  claim every matches: [Match] {
    every fact in result {
      if fits(standings.rows, matches) { fact.holds(standings.rows.size, matches) }
    }
  } by {
    entry_holds(fact, standings, matches)
  }

  var facts = List<Fact>()
  for team, row in standings.rows {
    for column in Column.all {
      value = row.get(column) else continue
      facts.push(Fact { quantity: entry(team, stat_of(column)), range: exactly(value) })
    }
  }

  facts
}

// What this match adds to one of its first team's entries.
fn fact_of(game: Match, column: Column) -> Fact {
  Fact {
    quantity: share(game.home, game.away, stat_of(column)),
    range: exactly(game.share(game.home, column)),
  }
}

// The fact is a part of one of these results.
pub spec fn is_result(fact: Fact, given: [Match]) -> Bool {
  any game in given {
    any column: Column { fact == fact_of(game, column) }
  }
}

// Enough about each of these matches to settle it.
pub fn results_of(given: [Match]) -> List<Fact> {
  claim every fact in result { is_result(fact, given) }
  claim every matches: [Match] {
    every team_count: Size {
      if is_round_robin(matches, team_count) and includes(matches, given) {
        all_hold(result, team_count, matches)
      }
    }
  }

  var facts = List<Fact>()
  for game in given {
    for column in [Column.played, Column.scored, Column.conceded] {
      facts.push(fact_of(game, column))
    }
  }

  facts
}

// The same fact about a match, as `team` would put it. Any other fact is left as it is.
pub fn Fact.seen_by(self, team: Team) -> Fact {
  claim every matches: [Match] {
    every team_count: Size {
      if @holds(team_count, matches) { result.holds(team_count, matches) }
    }
  }

  if @quantity.opponent != team { return self }

  stat: Stat = match @quantity.stat {
    :won => :lost
    :lost => :won
    :scored => :conceded
    :conceded => :scored
    :played | :drawn | :difference => @quantity.stat
    :points => panic("points are only counted in rows")
  }

  range = if stat == :difference { @range.negated() } else { @range }
  Fact { quantity: share(team, @quantity.team, stat), range }
}

// What's known about one match is always put together at once, as a reader would do: a team that
// won must have scored. Anything that spans several matches takes a step of the key.
pub type Knowledge { pub readonly team_count: Size, records: List<Record> }
  claim @records.size == @team_count * @team_count

// Nothing that's known rules these results out.
pub spec fn Knowledge.allows(self, matches: [Match]) -> Bool {
  is_round_robin(matches, @team_count) and every team in 0..@team_count {
    every other in 0..@team_count {
      @records[team * @team_count + other].allows(tally_of(matches, team, other))
    }
  }
}

pub fn Knowledge.blank(team_count: Size) -> Knowledge {
  claim result.team_count == team_count
  claim every matches: [Match] {
    if is_round_robin(matches, team_count) { result.allows(matches) }
  }

  var records = List.filled(team_count * team_count, Record.blank(1))
  for team in 0..team_count {
    invariant every one in 0..team_count {
      every other in 0..team_count {
        records[one * team_count + other]
          == Record.blank(if one == other and one < team { team_count - 1 } else { 1 })
      }
    }

    records[team * team_count + team] = Record.blank(team_count - 1)
  }

  prove every matches: [Match] {
    every team in 0..team_count {
      every other in 0..team_count {
        if is_round_robin(matches, team_count) {
          records[team * team_count + other].allows(tally_of(matches, team, other))
        }
      }
    }
  } by {
    laws.games_are_limited(matches, team_count, team)
    if other != team { laws.teams_meet_once(matches, team_count, team, other) }
  }

  Knowledge { team_count, records }
}

// Returns none if the facts about some entry or match contradict each other.
pub fn Knowledge.of(team_count: Size, facts: [Fact]) -> Knowledge? {
  claim if result is some(known) { known.team_count == team_count }
  claim every matches: [Match] {
    if is_round_robin(matches, team_count) and all_hold(facts, team_count, matches) {
      result is some(known) and known.allows(matches)
    }
  }

  var known = Knowledge.blank(team_count)
  if known.learn_all(facts) { known } else { none }
}

// The records make a square, which has each team's row where it would meet itself.
fn Knowledge.place(self, team: Team, opponent: Team?) -> Int {
  team * @team_count + (opponent else team)
}

pub fn Knowledge.record(self, team: Team, opponent: Team?) -> Record {
  claim every matches: [Match] {
    if @allows(matches) and team < @team_count and (opponent else team) < @team_count {
      result.allows(tally_of(matches, team, opponent else team))
    }
  }

  @records[@place(team, opponent)]
}

pub fn Knowledge.get(self, quantity: Quantity) -> Range {
  claim every matches: [Match] {
    if @allows(matches) and quantity.is_in(@team_count) { result.allows(quantity.value(matches)) }
  }

  @records[@place(quantity.team, quantity.opponent)].get(quantity.stat)
}

pub fn Knowledge.implies(self, fact: Fact) -> Bool { @get(fact.quantity).is_within(fact.range) }

// Returns false if that makes a contradiction, after which this knowledge is of no use.
pub fn Knowledge.learn_all(edit self, facts: [Fact]) -> Bool {
  claim @team_count == old @team_count
  claim every matches: [Match] {
    if (old self).allows(matches) and all_hold(facts, @team_count, matches) {
      result and @allows(matches)
    }
  }

  for fact in facts {
    invariant every matches: [Match] {
      if (old self).allows(matches) and all_hold(facts, @team_count, matches) { @allows(matches) }
    }

    if @implies(fact) { continue }
    if not @narrow(fact) { return false }
    if fact.quantity.opponent is some(opponent) and not @narrow(fact.seen_by(opponent)) {
      return false
    }
  }

  true
}

fn Knowledge.narrow(edit self, fact: Fact) -> Bool {
  claim @team_count == old @team_count
  claim every matches: [Match] {
    if (old self).allows(matches) and fact.holds(@team_count, matches) {
      result and @allows(matches)
    }
  }

  range = @get(fact.quantity).intersection(fact.range)
  if range.is_empty() { return false }

  at = @place(fact.quantity.team, fact.quantity.opponent)
  @records[at].set(fact.quantity.stat, range)
  if fact.quantity.opponent is not none {
    @records[at] = @records[at].tightened() else return false
  }

  true
}

// Whether `team` won, drew or lost this match, if that's known.
pub fn Knowledge.outcome(self, team: Team, opponent: Team) -> Stat? {
  for stat in [Stat.won, Stat.drawn, Stat.lost] {
    if @get(share(team, opponent, stat)).value() == 1 { return stat }
  }

  none
}

pub type Verdict = open | not_played | ended(Score)

pub fn Knowledge.verdict(self, home: Team, away: Team) -> Verdict {
  claim every matches: [Match] {
    if @allows(matches) and result != :open {
      every game in matches {
        if game.home == home and game.away == away {
          result == if game.score is some(score) { :ended(score) } else { :not_played }
        }
      }
    }
  }

  record = @record(home, away)
  match (record.get(:played).value(), record.get(:scored).value(), record.get(:conceded).value()) {
    (some(0), _, _) => :not_played
    (some(_), some(scored), some(conceded)) => :ended(Score { home: scored, away: conceded })
    else => :open
  }
}
