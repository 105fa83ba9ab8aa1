"""Checks that a printed key follows from its table, without knowing the results.

It knows none of the program's rules of deduction. To see whether something follows, it looks for
scores that make the premises true and the conclusion false.
"""
import collections
import functools
import itertools
import math
import operator

from .scoring import A, D, F, GD, L, P, W, earned
from .sentences import Fact

# The search tries each score of up to `most_goals` a side, in a league of `team_count` teams. That has
# to be well above the season's real scores, or a step that doesn't follow could pass.
Scope = collections.namedtuple("Scope", "team_count most_goals")

# What each law adds up over the teams, and what it says of that sum.
LAWS = {
    "There are as many goals scored as goals conceded": ({F: 1, A: -1}, lambda n: n == 0),
    "There are as many wins as losses": ({W: 1, L: -1}, lambda n: n == 0),
    "The goal differences add up to 0": ({GD: 1}, lambda n: n == 0),
    "The games add up to an even number, as each counts for two teams": ({P: 1}, lambda n: n % 2 == 0),
    "The draws add up to an even number, as each counts for two teams": ({D: 1}, lambda n: n % 2 == 0),
}
TOPICS = {"games": P, "wins": W, "draws": D, "losses": L, "goals scored": F, "goals conceded": A,
          "margins": GD}


def subject(fact):
    """The entry or the match that a fact is about."""
    return (fact.team, fact.column) if fact.opponent is None else {fact.team, fact.opponent}


@functools.cache
def possible_shares(team, facts, columns, most_goals):
    """What a match can add to these columns of this team's row, given these facts about it."""
    shares = set()
    for score in [None, *itertools.product(range(most_goals + 1), repeat=2)]:
        ours, theirs = earned(score), earned(score and score[::-1])
        if all(f.low <= (ours if f.team == team else theirs)[f.column] <= f.high for f in facts):
            shares.add(tuple(ours[column] for column in columns))
    return frozenset(shares)


@functools.cache
def sums(choices):
    """Every way to add up one tuple from each set."""
    *others, last = choices
    if not others:
        return last
    return {tuple(map(operator.add, one, other)) for one in sums(tuple(others)) for other in last}


def possible_rows(team, facts, scope, columns=()):
    """Yields what the facts allow of this team's row, in these columns and those that they name."""
    own = [fact for fact in facts if fact.team == team and fact.opponent is None]
    columns = tuple(sorted({*columns, *(fact.column for fact in own)}))
    choices = [possible_shares(team, tuple(f for f in facts if subject(f) == {team, other}), columns,
                               scope.most_goals)
               for other in range(scope.team_count) if other != team]
    for values in sums(tuple(choices)):
        row = dict(zip(columns, values))
        if all(fact.low <= row[fact.column] <= fact.high for fact in own):
            yield row


def is_possible(facts, team, scope, law):
    if law is None:
        return next(possible_rows(team, facts, scope), None) is not None
    weights, holds = LAWS[law]
    terms = [frozenset((sum(row[column] * weights[column] for column in weights),)
                       for row in possible_rows(each, facts, scope, weights))
             for each in range(scope.team_count)]
    return any(holds(total) for total, in sums(tuple(terms)))


def follows(fact, premises, scope, law=None):
    """Whether the premises settle this, going by one team's matches or else by the law."""
    assert is_possible(premises, fact.team, scope, law), "anything would follow"
    denials = [fact._replace(low=-math.inf, high=fact.low - 1) if fact.low > -math.inf else None,
               fact._replace(low=fact.high + 1, high=math.inf) if fact.high < math.inf else None]
    return not any(is_possible([*premises, denial], fact.team, scope, law)
                   for denial in denials if denial)


def facts_of(phrases):
    return [fact for phrase in phrases for fact in phrase.facts]


def check_citation(phrase, steps, scope, own=()):
    """The steps that are cited, with this step's `own` findings, must have said as much."""
    subjects = [subject(fact) for fact in phrase.facts]
    said = list(own)
    for number in phrase.cited:
        step = steps[number - 1]
        found = facts_of(step.conclusions + step.outcomes + step.results)
        assert any(subject(fact) in subjects for fact in found), f"[{number}] is no help: {phrase.text}"
        said += found
    for fact in phrase.facts:
        same = [other for other in said if subject(other) == subject(fact)]
        assert follows(fact, same, scope), f"not in the steps cited: {phrase.text}"


def check_topic(step, names):
    if step.law:
        assert step.topic == "The whole league"
        return
    name, what = step.topic.split("’s ")
    for fact in facts_of(step.premises + step.conclusions):
        assert names[fact.team] == name and (what != "row" or fact.opponent is None), step.topic
        assert what == "row" or fact.opponent is not None or fact.column == TOPICS[what], step.topic


def check_steps(steps, table, names, given, most_goals):
    scope = Scope(len(table), most_goals)
    entries = [Fact(team, None, column, n, n)
               for team, row in enumerate(table) for column, n in enumerate(row) if n is not None]
    views = given | {(away, home): score[::-1] for (home, away), score in given.items()}
    results = [Fact(*pair, column, n, n)
               for pair, score in views.items() for column, n in enumerate(earned(score))]
    for step in steps:
        check_topic(step, names)
        for phrase in step.premises:
            if phrase.text.endswith("(given)"):
                assert all(fact in results for fact in phrase.facts), f"not given: {phrase.text}"
            elif phrase.cited:
                check_citation(phrase, steps, scope)
            else:
                assert all(fact in entries for fact in phrase.facts), f"not in the table: {phrase.text}"
        for phrase in step.conclusions + step.outcomes + step.results:
            assert "(given)" not in phrase.text
        for phrase in step.conclusions:
            assert not phrase.cited and all(
                follows(fact, facts_of(step.premises), scope, step.law) for fact in phrase.facts
            ), f"doesn't follow: {phrase.text}"
        for phrase in step.outcomes + step.results:
            check_citation(phrase, steps, scope, own=facts_of(step.conclusions))
