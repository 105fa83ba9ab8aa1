#!/usr/bin/env python3
"""Reads hints from the built program, $PROGRAM, and checks them against the puzzle and its key.

An argument sets how many seeds to try.
"""
import collections
import functools
import itertools
import random
import sys

from support import logic
from support.layout import lines_of, read_marks, read_steps, split_at, words_of
from support.pages import read_puzzle
from support.program import invented_page, own_page
from support.scoring import A, F, P
from support.seasons import BIG_LEAGUE, pairs_of, random_season
from support.sentences import read_step

NO_HINT = "Hint: none this time."

MOST_GOALS = 25  # Reasoning is tried on scores up to this, which is well above any in these seasons.


def gives_away(step, table, given):
    """Whether what it says of some smudged entry, or some match that isn't given, leaves no doubt."""
    facts = logic.facts_of(step.premises + step.conclusions)
    for team, column in itertools.product(range(len(table)), range(7)):
        about = [fact for fact in facts if logic.subject(fact) == (team, column)]
        if about and table[team][column] is None:
            rows = logic.possible_rows(team, about, logic.Scope(len(table), MOST_GOALS))
            if len({row[column] for row in rows}) == 1:
                return True
    for pair in pairs_of(len(table)):
        about = tuple(fact for fact in facts if logic.subject(fact) == set(pair))
        if pair not in given and len(logic.possible_shares(pair[0], about, (P, F, A), MOST_GOALS)) == 1:
            return True
    return False


def expected_hint(columns, names, table, given):
    """Returns the hint, and why each step before it won't do."""
    reasons = []
    for lines in read_steps(columns):
        step = read_step(lines, names)
        if any(phrase.cited for phrase in step.premises + step.conclusions):
            reasons.append("starts from another")
        elif any(phrase.cited for phrase in step.outcomes):
            reasons.append("cites for an outcome")
        elif any(phrase.cited for phrase in step.results):
            reasons.append("cites for a result")
        elif gives_away(step, table, given):
            reasons.append("states a result" if step.results else "states a number")
        else:
            # It follows with no other step's help.
            logic.check_steps([step], table, names, given, MOST_GOALS)
            return " ".join(["Hint:", *lines[1:]]), reasons
    return NO_HINT, [*reasons, "no step is left"]


def check_hint(page, seed):
    """`page` makes one puzzle's page, with any further options."""
    print(*page.args, flush=True)
    plain, hinted = page("--show", "puzzle"), page("--show", "puzzle", "--hint")
    key = page("--show", "key")
    assert page("--show", "key", "--hint") == key

    # But for the page's height, the hint is all that's added, and nothing moves.
    shapes = plain.splitlines()[3:-1]
    assert hinted.splitlines()[3:][:len(shapes)] == shapes
    puzzle, marks = read_marks(plain), read_marks(hinted)
    hint = marks[len(puzzle):]
    assert marks[:len(puzzle)] == puzzle and hint[0].top > max(mark.bottom for mark in puzzle)

    key_marks = read_marks(key)
    assert words_of(read_marks(page("--hint"))) == (
        words_of(marks) + ["Fold here to hide the key"] + words_of(key_marks))

    clubs, table, given = read_puzzle(lines_of(puzzle), seed)
    _, (_heading, *columns) = split_at(lines_of(key_marks), "How to get there")
    expected, reasons = expected_hint(columns, [club.split()[0] for club in clubs], table, given)
    assert " ".join(words_of(hint)) == expected
    assert min(mark.font_size for mark in hint) >= max(mark.font_size for mark in columns[0])
    return reasons


def check_invented(seed, *options):
    return check_hint(functools.partial(invented_page, seed, *options), seed)


def check_own(season, seed):
    return check_hint(functools.partial(own_page, season, seed), seed)


if __name__ == "__main__":
    passed_over = check_own(BIG_LEAGUE, 9) + check_invented(6, "--teams", "5")
    for seed in (37, 424):  # These are rare: step 4 cites others only after its conclusion.
        passed_over += check_invented(seed)
    for seed in range(int(sys.argv[1]) if len(sys.argv) > 1 else 20):
        passed_over += check_invented(seed, "--teams", "3") + check_invented(seed)
        passed_over += check_invented(seed, "--played", str(seed % 7))
        passed_over += check_own(random_season(random.Random(seed)), seed)

    tally = collections.Counter(passed_over)
    print(tally)
    assert len(tally) == 6, "each reason to pass a step over has to be tried"
