#!/usr/bin/env python3
"""Makes puzzles from results files with the built program, $PROGRAM, and checks them as a reader.

An argument sets how many seasons to try.
"""
import itertools
import os
import random
import subprocess
import sys

from support import logic
from support.deduction import needs_a_guess
from support.layout import lines_of, read_marks, words_of
from support.pages import check_key, read_puzzle
from support.scoring import earned
from support.solver import is_limited, solutions, with_one_more_smudge

NAMES = ["Ash", "Birch", "Cedar", "Deal", "Elm"]


def pairs_of(team_count):
    return list(itertools.combinations(range(team_count), 2))


def season_of(team_count, scores):
    """The scores are in the order of the grid's rows, as "2-1", or "v" if there's none."""
    return {pair: None if word == "v" else tuple(map(int, word.split("-")))
            for pair, word in zip(pairs_of(team_count), scores.split(), strict=True)}


def make_page(season, seed, *arguments, names=NAMES):
    """Lists the matches in some order and either way round, which mustn't matter."""
    rng = random.Random(repr((season, seed, arguments, names)))
    lines = []
    for (home, away), score in season.items():
        if rng.random() < 0.5:
            home, away, score = away, home, score and score[::-1]
        lines.append(f"{names[home]} {'%d-%d' % score if score else 'v'} {names[away]}\n")
    rng.shuffle(lines)
    with open("results.txt", "w", encoding="utf-8") as file:
        file.writelines(lines)
    command = [os.environ["PROGRAM"], "--results", "results.txt", "--seed", str(seed), *arguments]
    return subprocess.run(command, check=True, capture_output=True, timeout=10).stdout.decode()


def check_season(season, seed):
    print(season, seed, flush=True)
    team_count = max(away for _, away in season) + 1
    results = season | {(away, home): score and score[::-1] for (home, away), score in season.items()}
    whole = [list(map(sum, zip(*(earned(score)[:7] for (own, _), score in results.items() if own == team))))
             for team in range(team_count)]

    puzzle, key, both = (read_marks(make_page(season, seed, "--show", show))
                         for show in ("puzzle", "key", "both"))
    assert words_of(both) == words_of(puzzle) + ["Fold here to hide the key"] + words_of(key)
    clubs, table, given = read_puzzle(lines_of(puzzle), seed)
    assert clubs == NAMES[:team_count] and given.items() <= season.items()

    assert bool(given) == needs_a_guess(whole, {})
    for pair in given:
        assert needs_a_guess(whole, {other: given[other] for other in given if other != pair})

    assert is_limited(table) and not needs_a_guess(table, given)
    for smudged in with_one_more_smudge(table):
        assert not is_limited(smudged) or needs_a_guess(smudged, given)

    # This search knows nothing of the key's steps, but it's too slow for high scores.
    highest = max(max(score or [0]) for score in season.values())
    if highest <= 6:
        found = solutions(table, pairs_of(team_count), given)
        assert list(itertools.islice(found, 2)) == [results]

    logic.try_scores_up_to(max(highest + 5, 15))
    check_key(lines_of(key), seed, clubs, table, results, given)


def random_season(rng):
    team_count, most, share_played = rng.choice([3, 4, 5]), rng.choice([1, 3, 6]), rng.choice([0.5, 0.8, 1])
    return {pair: (rng.randint(0, most), rng.randint(0, most)) if rng.random() < share_played else None
            for pair in pairs_of(team_count)}


BIG_LEAGUE = season_of(5, "2-6 4-3 2-2 0-20 7-1 2-3 3-3 5-4 2-5 4-1")

# With the number 412, this has a very long key, of 100 steps.
LONG_KEY = season_of(5, "v v 20-20 20-20 20-20 20-20 20-20 v 20-20 v")

if __name__ == "__main__":
    check_season(season_of(4, "4-4 v 0-0 0-2 3-0 1-0"), 1)
    check_season(season_of(3, "0-1 1-0 0-1"), 2)
    check_season(season_of(3, "v v 1-2"), 3)
    check_season(BIG_LEAGUE, 4)
    check_season(season_of(3, "20-19 20-20 0-20"), 5)
    check_season(LONG_KEY, 412)
    for score in ("v", "0-0"):
        check_season(season_of(5, f"{score} " * 10), 6)
    for seed in range(int(sys.argv[1]) if len(sys.argv) > 1 else 20):
        check_season(random_season(random.Random(seed)), seed)
