// Why the rules' sums come out right.
part of rules

spec fn are_in(quantities: [Quantity], known: Knowledge) -> Bool {
  every quantity in quantities { quantity.is_in(known.team_count) }
}

spec fn sum_of(quantities: [Quantity], matches: [Match]) -> Int {
  quantities.sum(quantity => quantity.value(matches))
}

// Goal difference has no column of its own, but is what two of the others leave.
spec fn adds_up_to_column(entries: [Quantity], count: Int, stat: Stat, matches: [Match]) -> Bool {
  if stat == :difference {
    return sum_of(entries, matches)
      == column_total(matches, count, :scored) - column_total(matches, count, :conceded)
  }

  every column: Column {
    if stat == stat_of(column) {
      sum_of(entries, matches) == column_total(matches, count, column)
    }
  }
}

proof fn entries_add_up(entries: [Quantity], stat: Stat, matches: [Match]) {
  require every team in 0..entries.size { entries[team] == entry(team, stat) }
  claim adds_up_to_column(entries, entries.size, stat, matches)

  if entries.size > 0 {
    team = entries.size - 1
    entries_add_up(entries[..team], stat, matches)
    laws.difference_is_of_totals(matches, team)
    prove every column: Column {
      entry(team, stat_of(column)).value(matches) == league.total(matches, team, column)
    } by {
      laws.amount_is_total(matches, team, column)
    }
  }
}

spec fn have_equal_sums(
  known: Knowledge,
  left: [Quantity],
  right: [Quantity],
  matches: [Match],
) -> Bool {
  known.allows(matches)
    and are_in(left, known)
    and are_in(right, known)
    and sum_of(left, matches) == sum_of(right, matches)
}

// These can be of any size, which the items of `every values: [Int]` can't.
spec data Numbers { items: List<Int> }

spec fn are_within(values: [Int], ranges: [Range]) -> Bool {
  values.size == ranges.size and every at in 0..ranges.size { ranges[at].allows(values[at]) }
}

// Both sides of an equation, moved to the left.
spec fn signed_values(left: [Quantity], right: [Quantity], matches: [Match]) -> Numbers {
  claim result.items.sum() == sum_of(left, matches) - sum_of(right, matches)

  Numbers {
    items: left.map(quantity => quantity.value(matches))
      + right.map(quantity => -quantity.value(matches)),
  }
}

proof fn settled_and_open(known: Knowledge, column: [Quantity], matches: [Match]) {
  require known.allows(matches), are_in(column, known)
  claim sum_of(column, matches)
    == column.filter_map(quantity => known.get(quantity).value()).sum()
      + sum_of(column.filter(quantity => known.get(quantity).value() is none), matches)

  if column.last() is some(last) {
    earlier = column[..column.size - 1]
    settled_and_open(known, earlier, matches)
    prove known.get(last).allows(last.value(matches))
    prove column.filter_map(quantity => known.get(quantity).value()).sum()
      == earlier.filter_map(quantity => known.get(quantity).value()).sum()
        + (known.get(last).value() else 0)
    prove sum_of(column.filter(quantity => known.get(quantity).value() is none), matches)
      == sum_of(earlier.filter(quantity => known.get(quantity).value() is none), matches)
        + if known.get(last).value() is none { last.value(matches) } else { 0 }
  }
}
