// What's known about a whole number.

// Both ends are included. An end is none if there's no limit on that side.
pub data Range { low: Int? = none, high: Int? = none }

pub fn exactly(n: Int) -> Range { Range { low: n, high: n } }
pub fn at_least(n: Int) -> Range { Range { low: n } }
pub fn at_most(n: Int) -> Range { Range { high: n } }
pub fn between(low: Int, high: Int) -> Range { Range { low, high } }

pub fn Range.has(self, n: Int) -> Bool { (@low else n) <= n <= (@high else n) }

// The same as `has`, for a total in a proof, which can be of any size.
pub spec fn Range.allows(self, n: Int) -> Bool {
  (if @low is some(low) { low <= n } else { true })
    and (if @high is some(high) { n <= high } else { true })
}

pub fn Range.is_empty(self) -> Bool { @low is some(low) and @high is some(high) and low > high }

// The number, if only one is left.
pub fn Range.value(self) -> Int? {
  if @low == @high { @low } else { none }
}

pub fn Range.is_within(self, other: Range) -> Bool { @intersection(other) == self }

pub fn Range.intersection(self, other: Range) -> Range {
  claim every n: Int { result.has(n) == (@has(n) and other.has(n)) }

  Range {
    low: both(@low, other.low, (a, b) => max(a, b)) else @low else other.low,
    high: both(@high, other.high, (a, b) => min(a, b)) else @high else other.high,
  }
}

// The smallest range that holds both.
pub fn Range.span(self, other: Range) -> Range {
  claim every n: Int {
    if @has(n) or other.has(n) { result.has(n) }
  }

  Range {
    low: both(@low, other.low, (a, b) => min(a, b)),
    high: both(@high, other.high, (a, b) => max(a, b)),
  }
}

pub fn Range.plus(self, other: Range) -> Range {
  Range {
    low: both(@low, other.low, (a, b) => a + b),
    high: both(@high, other.high, (a, b) => a + b),
  }
}

pub fn Range.negated(self) -> Range { Range { low: @high.map(n => -n), high: @low.map(n => -n) } }

pub fn Range.minus(self, other: Range) -> Range { @plus(other.negated()) }

fn both(a: Int?, b: Int?, combine: fn(Int, Int) -> Int) -> Int? { combine(try a, try b) }

expect between(1, 3).plus(at_least(2)) == at_least(3)
expect exactly(5).minus(at_least(2)) == at_most(3)
expect at_least(2).intersection(at_most(2)).value() == 2
expect at_least(3).intersection(at_most(2)).is_empty()
expect Range {}.value() is none
