// Boils down all that the rules find to a chain of steps that leads to the results.
import ../league
import ../standings { Table }
import ./facts { Fact, Knowledge }
import ./rules { Finding, Rule }

// The conclusions follow from the premises by the rule, with nothing else known. Each premise is an
// entry of the table or a conclusion of an earlier step.
pub data Step { rule: Rule, premises: List<Fact>, conclusions: List<Fact> }

// Returns none if the rules don't settle every match, so that a solver would have to guess.
pub fn deduce(standings: Table) -> List<Step>? {
  team_count = standings.rows.size
  given = facts.given_by(standings)
  var known = try Knowledge.of(team_count, given)
  findings = rules.follow(edit known)
  if findings.any(finding => finding.is_contradiction()) or not is_solved(known) { return none }

  trace_back(team_count, given, without_detours(team_count, given, findings))
}

fn is_solved(known: Knowledge) -> Bool {
  league.fixtures(known.team_count).all(game => known.verdict(game.home, game.away) != :open)
}

// Drops each use of a rule that the rest can do without. The early ones go first, as they find
// little, and a later use of the same rule often finds that too.
fn without_detours(team_count: Size, given: [Fact], take findings: List<Finding>) -> List<Finding> {
  var kept = findings, at = 0
  while at < kept.size {
    var known = from_truths(team_count, given), shorter = List<Finding>()
    for other_at, finding in kept {
      if other_at == at { continue }
      found = finding.rule.apply(edit known) else panic("fewer facts can't make a contradiction")
      if not found.is_empty() { shorter.push(Finding { rule: finding.rule, facts: found }) }
    }

    if is_solved(known) { kept = shorter } else { at += 1 }
  }

  kept
}

// Works back from the results, and keeps only the facts that something later relies on.
fn trace_back(team_count: Size, given: [Fact], findings: [Finding]) -> List<Step> {
  var earlier = given + findings.flat_map(finding => finding.facts)
  var needed = Set.of(fewest(team_count, earlier, Set(), known => is_solved(known)))
  var steps = List<Step>()
  for finding in reverse findings {
    earlier.truncate(earlier.size - finding.facts.size)
    conclusions = finding.facts.filter(fact => needed.has(fact))
    if conclusions.is_empty() { continue }

    relevant = earlier.filter(fact => finding.rule.reads(fact))
    premises =
      fewest(team_count, relevant, needed, known => leads_to(finding.rule, known, conclusions))
    needed.extend(premises)
    steps.push(Step { rule: finding.rule, premises, conclusions })
  }

  steps.reversed()
}

fn leads_to(rule: Rule, known: Knowledge, conclusions: [Fact]) -> Bool {
  var after = copy known
  rule.apply(edit after) is not none and conclusions.all(fact => after.implies(fact))
}

// Drops facts for as long as the rest are enough. Where there's a choice, it keeps those that the
// key needs anyway, and then those that were found first.
pub fn fewest(
  team_count: Size,
  all: [Fact],
  needed: Set<Fact>,
  is_enough: fn(Knowledge) -> Bool,
) -> List<Fact> {
  var kept = copy all
  for fact in all.reversed().sorted_by(fact => needed.has(fact)) {
    rest = kept.filter(other => other != fact)
    if is_enough(from_truths(team_count, rest)) { kept = rest }
  }

  kept
}

fn from_truths(team_count: Size, truths: [Fact]) -> Knowledge {
  Knowledge.of(team_count, truths) else panic("these facts have been put together before")
}
