// What's known about a team's games: either all of them, or just its match with one opponent.
import ../league { Column, points_for_win }
import ./ranges { Range, at_least, at_most, between, exactly }

// The table's columns, and goal difference, which it doesn't show.
pub table Stat | plural: Str {
  played       | "games"
  won          | "wins"
  drawn        | "draws"
  lost         | "losses"
  scored       | "goals scored"
  conceded     | "goals conceded"
  difference   | "margins"
  points       | "points"
}

pub table stat_of(column: Column) -> Stat {
  :played   => :played
  :won      => :won
  :drawn    => :drawn
  :lost     => :lost
  :scored   => :scored
  :conceded => :conceded
  :points   => :points
}

pub data Record { ranges: [Range; 8] }

pub fn Record.get(self, stat: Stat) -> Range { @ranges[Int(stat)] }

pub fn Record.set(edit self, stat: Stat, range: Range) { @ranges[Int(stat)] = range }

// How some of a team's games really went.
pub spec data Tally { won: Int, drawn: Int, lost: Int, scored: Int, conceded: Int }

pub spec fn Tally.get(self, stat: Stat) -> Int {
  match stat {
    :played => @won + @drawn + @lost
    :won => @won
    :drawn => @drawn
    :lost => @lost
    :scored => @scored
    :conceded => @conceded
    :difference => @scored - @conceded
    :points => points_for_win * @won + @drawn
  }
}

// What the tallies of all real games have in common.
pub spec fn Tally.is_possible(self) -> Bool {
  0 <= @won <= @scored
    and 0 <= @lost <= @conceded
    and @drawn >= 0
    and (@lost > 0 or @scored - @conceded >= @won)
    and (@won > 0 or @conceded - @scored >= @lost)
    and (@won + @drawn + @lost > 0 or (@scored == 0 and @conceded == 0))
}

pub spec fn Record.allows(self, tally: Tally) -> Bool {
  tally.is_possible() and every stat: Stat { @get(stat).allows(tally.get(stat)) }
}

// All that can be said of a team that has played at most so many games.
pub fn Record.blank(games: Size) -> Record {
  claim every tally: Tally {
    if tally.is_possible() and tally.get(:played) <= games { result.allows(tally) }
  }

  var record = Record { ranges: [at_least(0); 8] }
  for stat in [Stat.played, Stat.won, Stat.drawn, Stat.lost] { record.set(stat, between(0, games)) }
  record.set(:difference, Range {})
  record.set(:points, between(0, points_for_win * games))
  record
}

// Tries every mix of wins, draws and losses, and narrows each range to what those that fit allow.
// Returns none if none fits.
pub fn Record.tightened(self) -> Record? {
  // It never rules out what really happened.
  claim every tally: Tally {
    if @allows(tally) { result is some(tight) and tight.allows(tally) }
  }

  games = @get(:played).high else panic("a record starts with a limit on its games")
  var allowed: Record? = none
  for won in 0..games + 1 {
    if not @get(:won).has(won) { continue }
    for drawn in 0..games - won + 1 {
      if not @get(:drawn).has(drawn) { continue }
      for lost in 0..games - won - drawn + 1 {
        invariant @keeps_mixes_before(won, drawn, lost, allowed)

        mix = @with_mix(won, drawn, lost) else continue
        allowed = if allowed is some(others) { others.span(mix) } else { mix }
      }
    }
  }

  allowed
}

spec fn Record.keeps_mixes_before(self, won: Int, drawn: Int, lost: Int, kept: Record?) -> Bool {
  every tally: Tally {
    if @allows(tally)
        and (tally.won < won
          or (tally.won == won
            and (tally.drawn < drawn or (tally.drawn == drawn and tally.lost < lost)))) {
      kept is some(record) and record.allows(tally)
    }
  }
}

fn Record.with_mix(self, won: Int, drawn: Int, lost: Int) -> Record? {
  claim every tally: Tally {
    if @allows(tally) and tally.won == won and tally.drawn == drawn and tally.lost == lost {
      result is some(mix) and mix.allows(tally)
    }
  }

  played = won + drawn + lost
  var record = self
  for (stat, count) in [
    (Stat.lost, lost),
    (Stat.played, played),
    (Stat.points, points_for_win * won + drawn),
    (Stat.won, won),
    (Stat.drawn, drawn),
  ] {
    if not @get(stat).has(count) { return none }
    record.set(stat, exactly(count))
  }

  // A win takes a goal, and only a loss can undo what it adds to the goal difference.
  scored = @get(:scored).intersection(if played == 0 { exactly(0) } else { at_least(won) })
  conceded = @get(:conceded).intersection(if played == 0 { exactly(0) } else { at_least(lost) })
  var difference = @get(:difference).intersection(scored.minus(conceded))
  if lost == 0 { difference = difference.intersection(at_least(won)) }
  if won == 0 { difference = difference.intersection(at_most(-lost)) }
  if scored.is_empty() or conceded.is_empty() or difference.is_empty() { return none }

  record.set(:scored, scored.intersection(conceded.plus(difference)))
  record.set(:conceded, conceded.intersection(scored.minus(difference)))
  record.set(:difference, difference)
  record
}

fn Record.span(self, other: Record) -> Record {
  claim every tally: Tally {
    if @allows(tally) or other.allows(tally) { result.allows(tally) }
  }

  var record = self
  for stat in Stat.all { record.set(stat, @get(stat).span(other.get(stat))) }
  record
}
