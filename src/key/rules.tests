import random
import ../examples { table_of }
import ../league { Score }
import ../season { TeamCount }
import ../standings { Table }
import ./ranges { at_most }
import ./truth { is_true_of }

fn knowledge_of(lines: [Str]) -> Knowledge {
  Knowledge.of(lines.size, facts.entries_of(table_of(lines))) else panic("each entry is possible")
}

test "a total limits each match" {
  var known = knowledge_of(["? ? ? ? 2 ? ?", "? ? ? ? ? ? ?", "? ? ? ? ? ? ?"])
  expect Rule.total(0, :scored).apply(edit known)
    == [1, 2].map(opponent => Fact { quantity: share(0, opponent, :scored), range: at_most(2) })
}

test "the balance of goals restores a smudged total, or finds a wrong one" {
  var known = knowledge_of(["? ? ? ? 2 1 ?", "? ? ? ? 0 3 ?", "? ? ? ? ? 1 ?"])
  expect Rule.balance(:scored, :conceded).apply(edit known)
    == [Fact { quantity: entry(2, :scored), range: exactly(3) }]

  var wrong = knowledge_of(["? ? ? ? 2 1 ?", "? ? ? ? 0 3 ?", "? ? ? ? 4 1 ?"])
  expect Rule.balance(:scored, :conceded).apply(edit wrong) is none
}

test "draws come in pairs" {
  var known = knowledge_of(["? ? 1 ? ? ? ?", "? ? 0 ? ? ? ?", "? ? ? ? ? ? ?"])
  expect Rule.even(:drawn).apply(edit known)
    == [Fact { quantity: entry(2, :drawn), range: exactly(1) }]

  var odd = knowledge_of(["? ? 1 ? ? ? ?", "? ? 1 ? ? ? ?", "? ? 1 ? ? ? ?"])
  expect Rule.even(:drawn).apply(edit odd) is none
}

test "the rules together solve an easy table" {
  var known = knowledge_of(["? ? ? ? 3 0 6", "1 ? ? ? ? 2 ?", "? ? ? ? ? ? ?"])
  _ = follow(edit known)
  expect known.verdict(0, 1) == :ended(Score { home: 2, away: 0 })
  expect known.verdict(0, 2) == :ended(Score { home: 1, away: 0 })
  expect known.verdict(1, 2) == :not_played
}

// Most of these tables have many solutions, so a rule that assumed too much would soon be wrong.
test "whatever is smudged, the rules find only what's true" (team_count: TeamCount, seed: Int) {
  var rng = random.new(seed)
  results = season.play(team_count, rng.between(0, season.match_count(team_count)), edit rng)
  share_kept = rng.float()
  given = facts.entries_of(Table.of(results, team_count)).filter(_ => rng.chance(share_kept))
  var known = Knowledge.of(team_count, given) else panic("the table is true")
  for finding in follow(edit known) {
    expect not finding.is_contradiction()
    for fact in finding.facts { expect is_true_of(fact, results) }
  }
}
