#!/usr/bin/env python3
"""Checks that support/logic.py refuses a key with a hole in it, though it's true of the results."""
from support.logic import check_steps
from support.sentences import read_step

NAMES = ["Amble", "Birch", "Combe"]


def is_accepted(table, key):
    """A key has a line for each step, with | between its heading, its sentences and its results."""
    steps = [read_step(line.split("|"), NAMES) for line in key.splitlines()]
    try:
        check_steps(steps, table, NAMES, given={}, most_goals=15)
    except AssertionError:
        return False
    return True


def check_holes(table, key, holes):
    assert is_accepted(table, key)
    for sound, unsound in holes:
        assert not is_accepted(table, key.replace(sound, unsound)), f"{unsound!r} passed for {sound!r}"


def check_plain_steps():
    table = [[2, None, None, None, 0, None, None], [None] * 4 + [0, None, None], [None] * 7]
    key = """Amble’s games|Amble played 2 games. So they played Birch and Combe.
Amble’s goals scored|Amble scored no goals. So they didn’t score against Birch.
Birch’s goals scored|Birch scored no goals. So they didn’t score against Amble.|→ Amble 0–0 Birch [1, 2]
Birch’s row|Birch scored no goals. So they won no games.
Birch’s wins|Birch won no games [4]. So they didn’t beat Combe."""
    check_holes(table, key, [
        ("[1, 2]", "[1]"), ("[1, 2]", "[2]"), (" [1, 2]", ""), ("[4]", "[3]"),
        ("[4]", "[1, 4]"), (" [4]", ""), ("So they played Birch and Combe", "So they drew with Birch"),
        ("[4]", "(given)"), ("didn’t beat", "didn’t play"),
        ("So they won no", "So they won at most 1"),
    ])


if __name__ == "__main__":
    check_plain_steps()
