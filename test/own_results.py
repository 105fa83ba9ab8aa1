#!/usr/bin/env python3
"""Makes puzzles from results files with the built program, $PROGRAM, and checks them as a reader.

An argument sets how many seasons to try.
"""
import itertools
import random
import sys

from support.deduction import needs_a_guess
from support.layout import lines_of, read_marks, words_of
from support.names import PLAIN_NAMES
from support.pages import check_key, read_puzzle
from support.program import own_page
from support.scoring import earned
from support.seasons import (
    AUTUMN_CUP, BIG_LEAGUE, CIRCLE, LONG_KEY, pairs_of, random_season, season_of, team_count_of)
from support.solver import is_limited, solutions, with_one_more_smudge


def check_season(season, seed):
    print(season, seed, flush=True)
    team_count = team_count_of(season)
    results = season | {(away, home): score and score[::-1] for (home, away), score in season.items()}
    whole = [list(map(sum, zip(*(earned(score)[:7] for (own, _), score in results.items() if own == team))))
             for team in range(team_count)]

    puzzle, key, both = (read_marks(own_page(season, seed, "--show", show))
                         for show in ("puzzle", "key", "both"))
    assert words_of(both) == words_of(puzzle) + ["Fold here to hide the key"] + words_of(key)
    clubs, table, given = read_puzzle(lines_of(puzzle), seed)
    assert clubs == PLAIN_NAMES[:team_count] and given.items() <= season.items()

    assert bool(given) == needs_a_guess(whole, {})
    for pair in given:
        assert needs_a_guess(whole, {other: given[other] for other in given if other != pair})

    assert is_limited(table) and not needs_a_guess(table, given)
    for smudged in with_one_more_smudge(table):
        assert not is_limited(smudged) or needs_a_guess(smudged, given)

    # This search knows nothing of the key's steps, but it's too slow for high scores.
    highest = max(max(score or [0]) for score in season.values())
    if highest <= 6:
        found = solutions(table, pairs_of(team_count), given)
        assert list(itertools.islice(found, 2)) == [results]

    check_key(lines_of(key), seed, clubs, table, results, given, most_goals=max(highest + 5, 15))


if __name__ == "__main__":
    check_season(AUTUMN_CUP, 1)
    check_season(CIRCLE, 2)
    check_season(season_of(3, "v v 1-2"), 3)
    check_season(BIG_LEAGUE, 4)
    check_season(season_of(3, "20-19 20-20 0-20"), 5)
    check_season(LONG_KEY, 412)

    # Few keys cite both limits of a margin. These have each of the three ways to say that.
    check_season(season_of(4, "0-1 2-5 1-1 3-3 v v"), 32893)
    check_season(season_of(5, "0-0 2-2 v 0-3 3-0 1-3 0-0 3-3 2-0 1-3"), 10823)

    for score in ("v", "0-0"):
        check_season(season_of(5, f"{score} " * 10), 6)
    for seed in range(int(sys.argv[1]) if len(sys.argv) > 1 else 20):
        check_season(random_season(random.Random(seed)), seed)
