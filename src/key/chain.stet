// Boils down all that the rules find to a chain of steps that leads to the results.
import ../league { Match, includes, is_round_robin, same_fixtures }
import ../standings { Table, fits }
import ./facts { Fact, Knowledge, all_hold, is_entry, is_result }
import ./rules { Finding, Rule }

// The conclusions follow from the premises by the rule, with nothing else known. Each premise is an
// entry of the table, a part of a given result or a conclusion of an earlier step.
pub data Step { rule: Rule, premises: List<Fact>, conclusions: List<Fact> }

// All results that make the premises true make the conclusions true too, however high their scores.
pub spec fn Step.is_valid(self, team_count: Size) -> Bool {
  every matches: [Match] {
    if is_round_robin(matches, team_count) and all_hold(@premises, team_count, matches) {
      all_hold(@conclusions, team_count, matches)
    }
  }
}

pub spec fn concluded(steps: [Step]) -> [Fact] { steps.flat_map(step => step.conclusions) }

// Each step is valid, and starts from entries that can be read, given results and earlier
// conclusions.
pub spec fn follows_from(steps: [Step], standings: Table, given: [Match]) -> Bool {
  every at in 0..steps.size {
    steps[at].is_valid(standings.rows.size) and every fact in steps[at].premises {
      is_entry(fact, standings) or is_result(fact, given) or concluded(steps[..at]).has(fact)
    }
  }
}

// The conclusions and the given results together are true of these results, and of no others.
pub spec fn ends_at(steps: [Step], team_count: Size, given: [Match], results: [Match]) -> Bool {
  every other: [Match] {
    if same_fixtures(other, results) {
      (all_hold(concluded(steps), team_count, other) and includes(other, given))
        == (other == results)
    }
  }
}

// A reader of this table and these given results can't rule out these matches.
pub spec fn agrees(matches: [Match], standings: Table, given: [Match]) -> Bool {
  is_round_robin(matches, standings.rows.size)
    and fits(standings.rows, matches)
    and includes(matches, given)
}

// No other results fit this table and these given results, however high their scores.
pub spec fn is_only_answer(results: [Match], standings: Table, given: [Match]) -> Bool {
  every other: [Match] {
    if same_fixtures(other, results) and fits(standings.rows, other) and includes(other, given) {
      other == results
    }
  }
}

pub spec fn solves(steps: [Step], standings: Table, given: [Match]) -> Bool {
  follows_from(steps, standings, given) and every results: [Match] {
    if agrees(results, standings, given) { ends_at(steps, standings.rows.size, given, results) }
  }
}

// All that a reader starts from.
pub fn clues_of(standings: Table, given: [Match]) -> List<Fact> {
  claim every fact in result { is_entry(fact, standings) or is_result(fact, given) }
  claim every matches: [Match] {
    if agrees(matches, standings, given) { all_hold(result, standings.rows.size, matches) }
  }

  facts.entries_of(standings) + facts.results_of(given)
}

// All that the rules find, if that settles every match.
fn follow_to_end(team_count: Size, clues: [Fact]) -> List<Finding>? {
  claim every one: [Match] {
    every other: [Match] {
      if result is not none
          and is_round_robin(one, team_count)
          and same_fixtures(other, one)
          and all_hold(clues, team_count, one)
          and all_hold(clues, team_count, other) {
        other == one
      }
    }
  }

  var known = try Knowledge.of(team_count, clues)
  findings = rules.follow(edit known)
  if findings.any(finding => finding.is_contradiction()) or not is_solved(known) { return none }
  findings
}

// Whether `deduce` would find a chain. This is much quicker, as it doesn't shorten one.
pub fn is_deducible(standings: Table, given: [Match]) -> Bool {
  claim every results: [Match] {
    if result and agrees(results, standings, given) { is_only_answer(results, standings, given) }
  }

  follow_to_end(standings.rows.size, clues_of(standings, given)) is not none
}

// Returns none if the rules don't settle every match, so that a solver would have to guess.
pub fn deduce(standings: Table, given: [Match]) -> List<Step>? {
  claim if result is some(steps) { solves(steps, standings, given) }

  team_count = standings.rows.size
  clues = clues_of(standings, given)
  findings = try follow_to_end(team_count, clues)
  steps = trace_back(team_count, clues, without_detours(team_count, clues, findings))
  if not is_solution(steps, standings, given) { panic("shortening a chain doesn't break it") }
  steps
}

// Takes the steps afresh, so that nothing about how they were picked needs a proof.
fn is_solution(steps: [Step], standings: Table, given: [Match]) -> Bool {
  claim if result { solves(steps, standings, given) }

  team_count = standings.rows.size
  clues = clues_of(standings, given)
  var stated = List<Fact>()
  for at, step in steps {
    invariant stated == concluded(steps[..at]) and follows_from(steps[..at], standings, given)
    invariant every results: [Match] {
      if agrees(results, standings, given) {
        all_hold(clues, team_count, results) and all_hold(stated, team_count, results)
      }
    }

    if not step.premises.all(fact => clues.has(fact) or stated.has(fact)) { return false }
    if not step.keeps_its_rule(team_count) { return false }
    stated.extend(step.conclusions)
  }

  known = Knowledge.of(team_count, facts.results_of(given) + stated) else return false
  is_solved(known)
}

fn Step.keeps_its_rule(self, team_count: Size) -> Bool {
  claim if result { @is_valid(team_count) }

  known = Knowledge.of(team_count, @premises) else return false
  rules.all_rules(team_count).has(@rule)
    and @conclusions.all(fact => fact.quantity.is_in(team_count))
    and leads_to(@rule, known, @conclusions)
}

fn is_solved(known: Knowledge) -> Bool {
  claim every one: [Match] {
    every other: [Match] {
      if result and known.allows(one) and known.allows(other) and same_fixtures(other, one) {
        other == one
      }
    }
  }

  are_settled =
    league.fixtures(known.team_count).all(game => known.verdict(game.home, game.away) != :open)
  prove every matches: [Match] {
    every game in matches {
      if are_settled and known.allows(matches) { known.verdict(game.home, game.away) != :open }
    }
  } by {
    prove league.fixtures(known.team_count).has(Match { ..game, score: none })
  }

  are_settled
}

// Drops each use of a rule that the rest can do without. The early ones go first, as they find
// little, and a later use of the same rule often finds that too.
fn without_detours(team_count: Size, clues: [Fact], take findings: List<Finding>) -> List<Finding> {
  var kept = findings, at = 0
  while at < kept.size {
    var known = from_truths(team_count, clues), shorter = List<Finding>()
    for other_at, finding in kept {
      if other_at == at { continue }
      found = finding.rule.apply(edit known) else panic("fewer facts can't make a contradiction")
      if not found.is_empty() { shorter.push(Finding { rule: finding.rule, facts: found }) }
    }

    if is_solved(known) { kept = shorter } else { at += 1 }
  }

  kept
}

// Works back from the results, and keeps only the facts that something later relies on.
fn trace_back(team_count: Size, clues: [Fact], findings: [Finding]) -> List<Step> {
  var earlier = clues + findings.flat_map(finding => finding.facts)
  var needed = Set.of(fewest(team_count, earlier, Set(), known => is_solved(known)))
  var steps = List<Step>()
  for finding in reverse findings {
    earlier.truncate(earlier.size - finding.facts.size)
    conclusions = finding.facts.filter(fact => needed.has(fact))
    if conclusions.is_empty() { continue }

    relevant = earlier.filter(fact => finding.rule.reads(fact))
    premises =
      fewest(team_count, relevant, needed, known => leads_to(finding.rule, known, conclusions))
    needed.extend(premises)
    steps.push(Step { rule: finding.rule, premises, conclusions })
  }

  steps.reversed()
}

fn leads_to(rule: Rule, known: Knowledge, conclusions: [Fact]) -> Bool {
  claim every matches: [Match] {
    every fact in conclusions {
      if result
          and rule.is_law(known.team_count)
          and known.allows(matches)
          and fact.quantity.is_in(known.team_count) {
        fact.holds(known.team_count, matches)
      }
    }
  }

  var after = copy known
  rule.apply(edit after) is not none and conclusions.all(fact => after.implies(fact))
}

// Drops facts for as long as the rest are enough. Where there's a choice, it keeps those that the
// key needs anyway, and then those that were found first.
pub fn fewest(
  team_count: Size,
  all: [Fact],
  needed: Set<Fact>,
  is_enough: fn(Knowledge) -> Bool,
) -> List<Fact> {
  var kept = copy all
  for fact in all.reversed().sorted_by(fact => needed.has(fact)) {
    rest = kept.filter(other => other != fact)
    if is_enough(from_truths(team_count, rest)) { kept = rest }
  }

  kept
}

fn from_truths(team_count: Size, truths: [Fact]) -> Knowledge {
  Knowledge.of(team_count, truths) else panic("these facts have been put together before")
}
