#!/usr/bin/env python3
"""Reads pages from the built program, $PROGRAM, as a subscriber would, and checks them.

It shares nothing with the program: it reads each page by where things stand, solves the table by
its own search, and checks that every sentence of the key is true and follows from what it cites. An
argument sets how many seeds to try.
"""
import json
import sys
import zlib

from support.layout import lines_of, read_marks, split_at, words_of
from support.pages import check_key, read_puzzle
from support.program import invented_page
from support.solver import first_two, is_limited, with_one_more_smudge


def read_page(seed, *options):
    return lines_of(read_marks(invented_page(seed, *options)))


def read_halves(seed, options, is_apart):
    """Returns the puzzle and the key, from a page each or from either side of one page's fold."""
    print(seed, *options, "(apart)" if is_apart else "", flush=True)
    if is_apart:
        return [read_page(seed, *options, "--show", half) for half in ("puzzle", "key")]
    (*puzzle, fold), key = split_at(read_page(seed, *options), "The Key")
    assert words_of(fold) == ["Fold here to hide the key"]
    return puzzle, key


def check_page(team_count, seed, played=None, is_apart=False):
    options = ["--teams", str(team_count)]
    if played is not None:
        options += ["--played", str(played)]
    puzzle, key = read_halves(seed, options, is_apart)
    clubs, table, given = read_puzzle(puzzle, seed)
    assert len(clubs) == team_count and not given

    assert is_limited(table)
    [results] = first_two(table)
    scores = [score for (home, away), score in results.items() if home < away]
    count = len(scores) - scores.count(None)
    assert 3 * count >= 2 * len(scores) if played is None else count == played
    assert all(max(score) <= 6 for score in scores if score)

    for smudged in with_one_more_smudge(table):
        assert not is_limited(smudged) or len(first_two(smudged)) == 2

    check_key(key, seed, clubs, table, results, given, most_goals=15)


def checksum_of_puzzles(count, *options):
    """Sums up the clubs and tables of so many puzzles. How they're drawn makes no difference."""
    seeds = [6661 * at for at in range(count)]
    pages = [read_page(seed, *options, "--show", "puzzle") for seed in seeds]
    puzzles = list(map(read_puzzle, pages, seeds))
    assert not any(given for _, _, given in puzzles)
    return zlib.crc32(json.dumps([puzzle[:2] for puzzle in puzzles]).encode())


def check_numbers_in_print():
    """If this fails, numbers that are already in print have come to mean other puzzles.

    It takes hundreds, since the key's length helps to pick a puzzle. So a change to the rules of
    deduction may alter only one in twenty.
    """
    assert checksum_of_puzzles(100, "--teams", "3") == 0x8c7e6867
    assert checksum_of_puzzles(150) == 0x72afe71a
    assert checksum_of_puzzles(50, "--played", "5") == 0x57a96c06
    assert checksum_of_puzzles(10, "--teams", "5") == 0xd21f0fb0


if __name__ == "__main__":
    check_numbers_in_print()
    for seed in range(int(sys.argv[1]) if len(sys.argv) > 1 else 20):
        check_page(3, seed)
        check_page(4, seed)
        if seed % 10 == 0:
            check_page(5, seed)
        if seed % 4 == 3:
            check_page(3, 1000 + seed, is_apart=True)
            check_page(4, 1000 + seed, is_apart=True)
    for team_count in (3, 4):
        for played in range(team_count * (team_count - 1) // 2 + 1):
            check_page(team_count, 2000 + played, played)
    check_page(5, 2, played=4, is_apart=True)
    check_page(5, 1, played=10)
    check_page(5, 1, played=0)
    check_page(5, 40, played=2)  # This has the longest name, Dunmow Wanderers.
    check_page(4, -2**63)  # This is the longest number that the masthead has to hold.
