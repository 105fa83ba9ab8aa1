// Writes a chain of steps out for a reader.
import ../league { Match, Score, Team }
import ./chain { Step }
import ./facts { Fact, Knowledge, Quantity, share }
import ./phrases { about_entry, about_matches, about_score, listed, possessive }
import ./ranges { Range, exactly }
import ./records { Stat }
import ./rules { Rule }

// Paragraphs are numbered from 1, and cite each other as in "[3]".
pub data Paragraph { topic: Text, reasoning: Text, settled: List<Settled> }

// A match that a step settles. `citation` names the earlier steps that help.
pub data Settled { game: Match, citation: Text }

// Each match is settled in one paragraph, unless it was given.
pub fn tell(steps: [Step], names: [Text], given: [Match]) -> List<Paragraph> {
  known = Knowledge.of(names.size, facts.results_of(given)) else panic("given results are true")
  var teller = Teller { names, known }
  for game in given { teller.settled_by[(game.home, game.away)] = :given }

  var paragraphs = List<Paragraph>()
  for at, step in steps { paragraphs.push(teller.paragraph(step, at + 1)) }
  paragraphs
}

// What the reader has been told so far, and in which step.
type Teller {
  names: List<Text>,
  known: Knowledge,
  concluded_in: Map<Fact, Int> = Map(),
  outcomes: Map<(Team, Team), Fact> = Map(),
  settled_by: Map<(Team, Team), Source> = Map(),
}

type Source = given | step(Int)

fn pair(team: Team, opponent: Team) -> (Team, Team) { (min(team, opponent), max(team, opponent)) }

fn Teller.paragraph(edit self, step: Step, number: Int) -> Paragraph {
  (topic, reason) = @introduction(step.rule)
  premises = @clauses(step.premises, step.rule, is_continued: false)
  conclusions = @clauses(step.conclusions, step.rule, is_continued: true)

  if not @known.learn_all(step.conclusions) { panic("a chain has no contradictions") }
  for fact in step.conclusions { @concluded_in[fact] = number }
  settled = @settle_matches(number)
  outcomes = @settle_outcomes(number)
  Paragraph { topic, reasoning: "{reason}{premises}. So {conclusions}.{outcomes}", settled }
}

fn Teller.introduction(self, rule: Rule) -> (Text, Text) {
  everyone = "The whole league"
  match rule {
    :row(team) => ("{possessive(@names[team])} row", "")
    :total(team, stat) => ("{possessive(@names[team])} {stat.plural}", "")
    :balance(one, other) => (everyone, "There are as many {one.plural} as {other.plural}. ")
    :differences => (everyone, "The goal differences add up to 0. ")
    :even(stat) =>
      (everyone, "The {stat.plural} add up to an even number, as each counts for two teams. ")
  }
}

fn Teller.clauses(self, stated: [Fact], rule: Rule, is_continued: Bool) -> Text {
  if rule is :row(team) | :total(team, _) {
    subject = if is_continued { "they" } else { @names[team] }
    return "{subject} {@predicate(team, stated)}"
  }

  var clauses = List<Text>()
  for team, name in @names {
    own = stated.filter(fact => fact.quantity.team == team)
    if not own.is_empty() { clauses.push("{name} {@predicate(team, own)}") }
  }

  clauses.join("; ")
}

// What's to be said about one quantity, and which steps it comes from.
data Point { quantity: Quantity, range: Range, sources: List<Int> }

// All that these facts say about a team: first its row, and then its matches.
fn Teller.predicate(self, team: Team, stated: [Fact]) -> Text {
  var parts = List<Text>()
  for point in @points(team, stated.filter(fact => fact.quantity.opponent is none)) {
    is_split =
      point.quantity.stat != :difference and stated.any(fact => fact.quantity.opponent is not none)
    parts.push(
      "{about_entry(point.quantity.stat, point.range)}{if is_split { " in all" } else { "" }}{cite(point.sources)}"
    )
  }

  var alike = Map<(Stat, Range), List<Point>>()
  for opponent, name in @names {
    about = stated.filter(fact => fact.seen_by(team).quantity.opponent == opponent)
    if about.is_empty() { continue }

    // A score that's already known is easier to follow than the pieces that it was made from.
    if @settled_by.get(pair(team, opponent)) is some(source)
        and @score(team, opponent) is some(score) {
      parts.push(about_score(score, name) + source.citation())
      continue
    }

    for point in @match_points(team, opponent, about) {
      alike.get_or_insert((point.quantity.stat, point.range), []).push(point)
    }
  }

  for (stat, range), group in alike {
    opponents = group.filter_map(point => point.quantity.opponent).map(opponent => @names[opponent])
    parts.push(about_matches(stat, range, opponents) + cite(group.flat_map(point => point.sources)))
  }

  listed(parts)
}

// Says "didn't play" or "beat" in place of the facts that an earlier step has put together.
fn Teller.match_points(self, team: Team, opponent: Team, about: [Fact]) -> List<Point> {
  if @settled_by.get(pair(team, opponent)) is some(source) {
    :step(number) = source else panic("only a played match is given")
    return [
      Point { quantity: share(team, opponent, :played), range: exactly(0), sources: [number] },
    ]
  }

  points = @points(team, about)
  outcome = @outcomes.get(pair(team, opponent)) else return points
  known = Knowledge.of(@names.size, about) else panic("a chain has no contradictions")
  stat = known.outcome(team, opponent) else return points

  // "Beat them by 2 goals" has the outcome in it already.
  goals = points.filter(point => point.quantity.stat is :scored | :conceded | :difference)
  if stat != :drawn
      and goals.any(point => point.quantity.stat == :difference and not point.range.has(0)) {
    return goals
  }

  @points(team, [outcome]) + goals
}

// Joins the two ends of a range, where they're separate facts.
fn Teller.points(self, team: Team, stated: [Fact]) -> List<Point> {
  var points = Map<Quantity, Point>()
  for fact in stated {
    Fact { quantity, range } = fact.seen_by(team)
    edit point = points.get_or_insert(quantity, Point { quantity, range, sources: [] })
    point.range = point.range.intersection(range)
    if @concluded_in.get(fact) is some(number) { point.sources.push(number) }
  }

  points.values().sorted_by(point => Int(point.quantity.stat))
}

fn Teller.score(self, team: Team, opponent: Team) -> Score? {
  match @known.verdict(team, opponent) {
    :ended(score) => score
    :not_played => none
    :open => panic("this is only asked of a settled match")
  }
}

fn Teller.settle_matches(edit self, number: Int) -> List<Settled> {
  var settled = List<Settled>()
  for fixture in league.fixtures(@names.size) {
    Match { home, away, .. } = fixture
    if @settled_by.has((home, away)) or @known.verdict(home, away) == :open { continue }

    @settled_by[(home, away)] = :step(number)
    settled.push(Settled {
      game: Match { home, away, score: @score(home, away) },
      citation: cite(@sources(number, known => known.verdict(home, away) != :open)),
    })
  }

  settled
}

// Spells out each win or draw that follows only once this step is put together with earlier ones.
fn Teller.settle_outcomes(edit self, number: Int) -> Text {
  var clauses = List<Text>()
  for fixture in league.fixtures(@names.size) {
    Match { home, away, .. } = fixture
    if @outcomes.has((home, away)) or @settled_by.has((home, away)) { continue }
    stat = @known.outcome(home, away) else continue

    sources = @sources(number, known => known.outcome(home, away) is not none)
    outcome = Fact { quantity: share(home, away, stat), range: exactly(1) }
    @outcomes[(home, away)] = outcome
    @concluded_in[outcome] = number
    if not sources.is_empty() {
      clauses.push(
        "{@names[home]} {about_matches(stat, exactly(1), [@names[away]])}{cite(sources)}"
      )
    }
  }

  if clauses.is_empty() { "" } else { " That means {listed(clauses)}." }
}

// The steps before this one that it takes to know something.
fn Teller.sources(self, number: Int, is_known: fn(Knowledge) -> Bool) -> List<Int> {
  used = chain.fewest(@names.size, @concluded_in.keys(), Set.of(@outcomes.values()), is_known)
  used
    .map(fact => @concluded_in.get(fact) else panic("these facts were all concluded"))
    .filter(source => source != number)
}

fn Source.citation(self) -> Text {
  match self {
    :given => " (given)"
    :step(number) => cite([number])
  }
}

fn cite(sources: [Int]) -> Text {
  if sources.is_empty() { return "" }
  " [{Set.of(sources).keys().sorted().map(number => "{number}").join(", ")}]"
}
