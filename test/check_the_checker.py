#!/usr/bin/env python3
"""Checks that support/logic.py refuses a key with a hole in it, though it's true of the results."""
from support.logic import check_steps
from support.sentences import read_step

NAMES = ["Amble", "Birch", "Combe"]


def is_accepted(table, key):
    """A key has a line for each step, with | between its heading, its sentences and its results."""
    steps = [read_step(line.split("|"), NAMES) for line in key.splitlines()]
    try:
        check_steps(steps, table, NAMES, given={}, most_goals=15)
    except AssertionError:
        return False
    return True


def check_holes(table, key, holes):
    assert is_accepted(table, key)
    for sound, unsound in holes:
        assert not is_accepted(table, key.replace(sound, unsound)), f"{unsound!r} passed for {sound!r}"


def check_plain_steps():
    table = [[2, None, None, None, 0, None, None], [None] * 4 + [0, None, None], [None] * 7]
    key = """Amble’s games|Amble played 2 games. So they played Birch and Combe.
Amble’s goals scored|Amble scored no goals. So they didn’t score against Birch.
Birch’s goals scored|Birch scored no goals. So they didn’t score against Amble.|→ Amble 0–0 Birch [1, 2]
Birch’s row|Birch scored no goals. So they won no games.
Birch’s wins|Birch won no games [4]. So they didn’t beat Combe."""
    check_holes(table, key, [
        ("[1, 2]", "[1]"), ("[1, 2]", "[2]"), (" [1, 2]", ""), ("[4]", "[3]"),
        ("[4]", "[1, 4]"), (" [4]", ""), ("So they played Birch and Combe", "So they drew with Birch"),
        ("[4]", "(given)"), ("didn’t beat", "didn’t play"),
        ("So they won no", "So they won at most 1"),
    ])


def check_margins():
    """Both limits of a margin are one phrase, which has one citation."""
    table = [[None, 0, None, None, 1, 1, None], [None] * 7, [None] * 7]
    margin = "didn’t beat Birch and didn’t lose to Birch by more than 1 [1, 2]"
    key = f"""Amble’s wins|Amble won no games. So they didn’t beat Birch or Combe.
Amble’s goals conceded|Amble conceded 1 goal. So they conceded at most 1 to Birch.
Amble’s row|Amble scored 1 goal and conceded 1 goal. So they had a goal difference of 0.
Amble’s margins|Amble had a goal difference of 0 [3] and {margin}. So they didn’t lose to Combe."""
    check_holes(table, key, [
        ("[1, 2]", "[1]"), ("[1, 2]", "[2]"), ("[1, 2]", "[1, 2, 3]"), ("[1, 2]", "(given)"),
        (" [1, 2]", ""), (" by more than 1", ""), ("at most 1", "at most 2"), (" [3]", ""),
        ("So they didn’t beat Birch or", "So they didn’t beat"),

        # These are two phrases, so the first can't lean on the second's citation.
        ("Birch and didn’t", "Birch [2] and didn’t"), ("Birch and didn’t", "Birch or Combe and didn’t"),
        ("Birch and didn’t", "Birch, didn’t"),
    ])


if __name__ == "__main__":
    check_plain_steps()
    check_margins()
