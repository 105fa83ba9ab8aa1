#!/usr/bin/env python3
"""Reads pages from the built program, $PROGRAM, as a subscriber would, and checks them.

It shares nothing with the program: it reads each page by where things stand, solves the table by
its own search, and checks that every sentence of the key is true and follows from what it cites. An
argument sets how many seeds to try.
"""
import functools
import itertools
import json
import os
import re
import subprocess
import sys
import zlib

from layout import BOX, SMUDGE, lines_of, read_cells, read_marks, read_steps, split_at, words_of
from logic import check_steps, check_the_checker
from scoring import A, F, earned
from sentences import read_step

HEADINGS = ["P", "W", "D", "L", "F", "A", "Pts"]
LEGEND = "P played · W won · D drawn · L lost · F goals scored · A goals conceded · Pts points"


def read_page(*arguments):
    page = subprocess.run([os.environ["PROGRAM"], *arguments], check=True, capture_output=True)
    return lines_of(read_marks(page.stdout.decode()))


def goal_limit(table, team, opponent):
    return min((n for n in (table[team][F], table[opponent][A]) if n is not None), default=None)


def is_limited(table):
    pairs = itertools.permutations(range(len(table)), 2)
    return all(goal_limit(table, *pair) is not None for pair in pairs)


@functools.cache
def is_in_reach(row, games):
    """Whether some wins, draws and losses in at most so many games agree with this row."""
    for won, drawn, lost in itertools.product(range(games + 1), repeat=3):
        played = won + drawn + lost
        least = (played, won, drawn, lost, won, lost, 3 * won + drawn)
        if played <= games and all(
                n is None or n == k or (n > k and column in (F, A) and played > 0)
                for column, (n, k) in enumerate(zip(row, least))):
            return True
    return False


def solutions(table, pairs, given={}):
    """Yields each way to score these pairs, as a dictionary that has both teams' views."""
    if not pairs:
        yield {}
        return
    (home, away), *later = pairs
    games_left = {team: sum(team in pair for pair in later) for team in (home, away)}
    goals = [range(goal_limit(table, *pair) + 1) for pair in ((home, away), (away, home))]
    for score in [given[home, away]] if (home, away) in given else [None, *itertools.product(*goals)]:
        views = {(home, away): score, (away, home): score and score[::-1]}
        rest = list(table)
        for (team, _), view in views.items():
            rest[team] = tuple(None if n is None else n - k for n, k in zip(rest[team], earned(view)))
            if not is_in_reach(rest[team], games_left[team]):
                break
        else:
            for others in solutions(rest, later, given):
                yield {**views, **others}


def first_two(table):
    pairs = list(itertools.combinations(range(len(table)), 2))
    return list(itertools.islice(solutions(table, pairs), 2))


def is_true(fact, results):
    return fact.low <= sum(
        earned(score)[fact.column] for (team, opponent), score in results.items()
        if team == fact.team and fact.opponent in (None, opponent)) <= fact.high


def read_grid(lines, clubs):
    """Returns what stands where one team's row meets another's column."""
    columns = [f"v {club.split()[0]}" for club in clubs]
    grid = {(clubs.index(club), columns.index(heading)): words
            for club, row in read_cells(lines).items() for heading, words in row.items()}
    assert sorted(grid) == list(itertools.combinations(range(len(clubs)), 2))
    return grid


def font_sizes(lines):
    return [mark.font_size for line in lines for mark in line]


def check_restored_table(lines, clubs, table, results):
    """Each entry is what the results add up to, and is marked unless the puzzle shows it."""
    *rows, notes = lines
    assert " ".join(words_of(notes)).split() == f"* smudged in the puzzle {LEGEND}".split()
    cells = read_cells(rows)
    assert list(cells) == clubs
    for team, row in enumerate(cells.values()):
        shares = [earned(score) for (own, _), score in results.items() if own == team]
        totals = map(sum, zip(*shares))
        assert list(row) == HEADINGS
        assert list(row.values()) == [[f"{total}*" if printed is None else str(printed)]
                                      for total, printed in zip(totals, table[team])]


def check_key(lines, seed, clubs, table, results, given):
    names = [club.split()[0] for club in clubs]
    pairs = list(itertools.combinations(range(len(names)), 2))
    (masthead, *tables), (_heading, *columns) = split_at(lines, "How to get there")
    grid, restored = split_at(tables, "P")
    assert words_of(masthead) == ["The Key", f"No. {seed}"]
    for pair, words in read_grid(grid, clubs).items():
        mark = " (given)" if pair in given else ""
        assert words == [("%d – %d" % results[pair] if results[pair] else "not played") + mark]
    check_restored_table(restored, clubs, table, results)
    assert min(font_sizes(tables)) >= max(font_sizes(columns))

    steps = [read_step(lines, names) for lines in read_steps(columns)]
    for number, step in enumerate(steps, 1):
        for phrase in step.premises + step.conclusions + step.outcomes + step.results:
            assert all(is_true(fact, results) for fact in phrase.facts), (number, phrase.text)
            assert all(1 <= earlier < number for earlier in phrase.cited), (number, phrase.text)

    announced = [result.facts[0] for step in steps for result in step.results]
    assert sorted((fact.team, fact.opponent) for fact in announced) == [
        pair for pair in pairs if pair not in given]
    check_steps(steps, table, names, given)


# The solver above takes these for granted, and anything more could be a hint.
INSTRUCTIONS = (
    "Ink has been spilled on the league table, and the fixture book is lost. The season may not be"
    " over: no two teams meet more than once, and some may not have met yet. A win earns 3 points"
    " and a draw earns 1. Which matches have been played, and what was the score of each? There is"
    " only one answer. {given} The table The teams are in alphabetical order."
    f" {LEGEND}"
    " The results Put the goals of the team on the left first. Cross out any match that hasn’t been"
    " played.")
GIVEN = ["", "One result is given: its score is already written in the grid.",
         "Some results are given: their scores are already written in the grid."]


def read_puzzle(lines, seed):
    """Returns the clubs, their table and the given scores, and checks that the puzzle shows nothing else."""
    (masthead, *introduction), (table_heading, *rest) = split_at(lines, "The table")
    (*table, legend), (grid_heading, *grid) = split_at(rest, "The results")
    assert words_of(masthead) == ["Recover the Match Scores", f"No. {seed}"]
    prose = [mark.text for line in (*introduction, table_heading, legend, grid_heading) for mark in line]

    rows = read_cells(table)
    clubs = list(rows)
    assert clubs == sorted(clubs) and all(re.fullmatch("[A-Za-z ]+", club) for club in clubs)
    assert all(list(row) == HEADINGS for row in rows.values())
    given = {pair: tuple(map(int, re.fullmatch(r"(\d+) – (\d+)", *words).groups()))
             for pair, words in read_grid(grid, clubs).items() if words != [BOX, "–", BOX]}
    assert " ".join(prose).split() == INSTRUCTIONS.format(given=GIVEN[min(len(given), 2)]).split()
    return clubs, [[None if word == SMUDGE else int(word) for [word] in row.values()]
                   for row in rows.values()], given


def read_halves(arguments, is_apart):
    """Returns the puzzle and the key, from a page each or from either side of one page's fold."""
    print(*arguments, "(apart)" if is_apart else "", flush=True)
    if is_apart:
        return [read_page(*arguments, "--show", half) for half in ("puzzle", "key")]
    (*puzzle, fold), key = split_at(read_page(*arguments), "The Key")
    assert words_of(fold) == ["Fold here to hide the key"]
    return puzzle, key


def check_page(team_count, seed, played=None, is_apart=False):
    arguments = ["--teams", str(team_count), "--seed", str(seed)]
    if played is not None:
        arguments += ["--played", str(played)]
    puzzle, key = read_halves(arguments, is_apart)
    clubs, table, given = read_puzzle(puzzle, seed)
    assert len(clubs) == team_count and not given

    assert is_limited(table)
    [results] = first_two(table)
    scores = [score for (home, away), score in results.items() if home < away]
    count = len(scores) - scores.count(None)
    assert 3 * count >= 2 * len(scores) if played is None else count == played
    assert all(max(score) <= 6 for score in scores if score)

    for team, column in itertools.product(range(team_count), range(7)):
        smudged = [list(row) for row in table]
        smudged[team][column] = None
        assert smudged == table or not is_limited(smudged) or len(first_two(smudged)) == 2

    check_key(key, seed, clubs, table, results, given)


def checksum_of_puzzles(count, *arguments):
    """Sums up the clubs and tables of so many puzzles. How they're drawn makes no difference."""
    seeds = [6661 * at for at in range(count)]
    pages = [read_page(*arguments, "--seed", str(seed), "--show", "puzzle") for seed in seeds]
    puzzles = list(map(read_puzzle, pages, seeds))
    assert not any(given for _, _, given in puzzles)
    return zlib.crc32(json.dumps([puzzle[:2] for puzzle in puzzles]).encode())


def check_numbers_in_print():
    """If this fails, numbers that are already in print have come to mean other puzzles.

    It takes hundreds, since the key's length helps to pick a puzzle. So a change to the rules of
    deduction may alter only one in twenty.
    """
    assert checksum_of_puzzles(100, "--teams", "3") == 0x8c7e6867
    assert checksum_of_puzzles(150) == 0x72afe71a
    assert checksum_of_puzzles(50, "--played", "5") == 0x57a96c06
    assert checksum_of_puzzles(10, "--teams", "5") == 0xd21f0fb0


if __name__ == "__main__":
    check_the_checker()
    check_numbers_in_print()
    for seed in range(int(sys.argv[1]) if len(sys.argv) > 1 else 20):
        check_page(3, seed)
        check_page(4, seed)
        if seed % 10 == 0:
            check_page(5, seed)
        if seed % 4 == 3:
            check_page(3, 1000 + seed, is_apart=True)
            check_page(4, 1000 + seed, is_apart=True)
    for team_count in (3, 4):
        for played in range(team_count * (team_count - 1) // 2 + 1):
            check_page(team_count, 2000 + played, played)
    check_page(5, 2, played=4, is_apart=True)
    check_page(5, 1, played=10)
    check_page(5, 1, played=0)
    check_page(5, 40, played=2)  # This has the longest name, Dunmow Wanderers.
    check_page(4, -2**63)  # This is the longest number that the masthead has to hold.
