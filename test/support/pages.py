"""Reads a puzzle as a subscriber would, and checks its key against the results."""
import itertools
import re

from .layout import BOX, SMUDGE, read_cells, read_steps, split_at, words_of
from .logic import check_steps
from .scoring import earned
from .sentences import read_step

HEADINGS = ["P", "W", "D", "L", "F", "A", "Pts"]
LEGEND = "P played · W won · D drawn · L lost · F goals scored · A goals conceded · Pts points"


def is_true(fact, results):
    return fact.low <= sum(
        earned(score)[fact.column] for (team, opponent), score in results.items()
        if team == fact.team and fact.opponent in (None, opponent)) <= fact.high


def read_grid(lines, clubs):
    """Returns what stands where one team's row meets another's column."""
    columns = [f"v {club.split()[0]}" for club in clubs]
    grid = {(clubs.index(club), columns.index(heading)): words
            for club, row in read_cells(lines).items() for heading, words in row.items()}
    assert sorted(grid) == list(itertools.combinations(range(len(clubs)), 2))
    return grid


def font_sizes(lines):
    return [mark.font_size for line in lines for mark in line]


def check_restored_table(lines, clubs, table, results):
    """Each entry is what the results add up to, and is marked unless the puzzle shows it."""
    *rows, notes = lines
    assert " ".join(words_of(notes)).split() == f"* smudged in the puzzle {LEGEND}".split()
    cells = read_cells(rows)
    assert list(cells) == clubs
    for team, row in enumerate(cells.values()):
        shares = [earned(score) for (own, _), score in results.items() if own == team]
        totals = map(sum, zip(*shares))
        assert list(row) == HEADINGS
        assert list(row.values()) == [[f"{total}*" if printed is None else str(printed)]
                                      for total, printed in zip(totals, table[team])]


def check_key(lines, seed, clubs, table, results, given, most_goals):
    """Its reasoning is tried on all scores of up to `most_goals` a side."""
    names = [club.split()[0] for club in clubs]
    pairs = list(itertools.combinations(range(len(names)), 2))
    (masthead, *tables), (_heading, *columns) = split_at(lines, "How to get there")
    grid, restored = split_at(tables, "P")
    assert words_of(masthead) == ["The Key", f"No. {seed}"]
    for pair, words in read_grid(grid, clubs).items():
        mark = " (given)" if pair in given else ""
        assert words == [("%d – %d" % results[pair] if results[pair] else "not played") + mark]
    check_restored_table(restored, clubs, table, results)
    assert min(font_sizes(tables)) >= max(font_sizes(columns))

    steps = [read_step(lines, names) for lines in read_steps(columns)]
    for number, step in enumerate(steps, 1):
        for phrase in step.premises + step.conclusions + step.outcomes + step.results:
            assert all(is_true(fact, results) for fact in phrase.facts), (number, phrase.text)
            assert all(1 <= earlier < number for earlier in phrase.cited), (number, phrase.text)

    announced = [result.facts[0] for step in steps for result in step.results]
    assert sorted((fact.team, fact.opponent) for fact in announced) == [
        pair for pair in pairs if pair not in given]
    check_steps(steps, table, names, given, most_goals)


# solver.py takes these for granted, and anything more could be a hint.
INSTRUCTIONS = (
    "Ink has been spilled on the league table, and the fixture book is lost. The season may not be"
    " over: no two teams meet more than once, and some may not have met yet. A win earns 3 points"
    " and a draw earns 1. Which matches have been played, and what was the score of each? There is"
    " only one answer. {given} The table The teams are in alphabetical order."
    f" {LEGEND}"
    " The results Put the goals of the team on the left first. Cross out any match that hasn’t been"
    " played.")
GIVEN = ["", "One result is given: its score is already written in the grid.",
         "Some results are given: their scores are already written in the grid."]


def read_puzzle(lines, seed):
    """Returns the clubs, their table and the given scores, and checks that the puzzle shows nothing else."""
    (masthead, *introduction), (table_heading, *rest) = split_at(lines, "The table")
    (*table, legend), (grid_heading, *grid) = split_at(rest, "The results")
    assert words_of(masthead) == ["Recover the Match Scores", f"No. {seed}"]
    prose = [mark.text for line in (*introduction, table_heading, legend, grid_heading) for mark in line]

    rows = read_cells(table)
    clubs = list(rows)
    assert clubs == sorted(clubs) and all(re.fullmatch("[A-Za-z ]+", club) for club in clubs)
    assert all(list(row) == HEADINGS for row in rows.values())
    given = {pair: tuple(map(int, re.fullmatch(r"(\d+) – (\d+)", *words).groups()))
             for pair, words in read_grid(grid, clubs).items() if words != [BOX, "–", BOX]}
    assert " ".join(prose).split() == INSTRUCTIONS.format(given=GIVEN[min(len(given), 2)]).split()
    return clubs, [[None if word == SMUDGE else int(word) for [word] in row.values()]
                   for row in rows.values()], given
