#!/usr/bin/env python3
"""Reads pages from the built program, $PROGRAM, as a subscriber would, and checks them.

It shares nothing with the program: it reads each page by where things stand, solves the table by
its own search, and checks every sentence of the key against that solution. An argument sets how
many seeds to try.
"""
import functools
import itertools
import os
import re
import subprocess
import sys

from layout import BOX, SMUDGE, lines_of, read_cells, read_marks, read_steps, split_at, words_of

P, W, D, L, F, A, PTS = range(7)
HEADINGS = ["P", "W", "D", "L", "F", "A", "Pts"]


def read_page(*arguments):
    page = subprocess.run([os.environ["PROGRAM"], *arguments], check=True, capture_output=True)
    return lines_of(read_marks(page.stdout.decode()))


def earned(score):
    if score is None:
        return (0,) * 7
    ours, theirs = score
    won, drawn = ours > theirs, ours == theirs
    return (1, won, drawn, ours < theirs, ours, theirs, 3 * won + drawn)


def goal_limit(table, team, opponent):
    return min((n for n in (table[team][F], table[opponent][A]) if n is not None), default=None)


def is_limited(table):
    pairs = itertools.permutations(range(len(table)), 2)
    return all(goal_limit(table, *pair) is not None for pair in pairs)


@functools.cache
def is_in_reach(row, games):
    """Whether some wins, draws and losses in at most so many games agree with this row."""
    for won, drawn, lost in itertools.product(range(games + 1), repeat=3):
        played = won + drawn + lost
        least = (played, won, drawn, lost, won, lost, 3 * won + drawn)
        if played <= games and all(
                n is None or n == k or (n > k and column in (F, A) and played > 0)
                for column, (n, k) in enumerate(zip(row, least))):
            return True
    return False


def solutions(table, pairs):
    """Yields each way to score these pairs, as a dictionary that has both teams' views."""
    if not pairs:
        yield {}
        return
    (home, away), *later = pairs
    games_left = {team: sum(team in pair for pair in later) for team in (home, away)}
    goals = [range(goal_limit(table, *pair) + 1) for pair in ((home, away), (away, home))]
    for score in [None, *itertools.product(*goals)]:
        views = {(home, away): score, (away, home): score and score[::-1]}
        rest = list(table)
        for (team, _), view in views.items():
            rest[team] = tuple(None if n is None else n - k for n, k in zip(rest[team], earned(view)))
            if not is_in_reach(rest[team], games_left[team]):
                break
        else:
            for others in solutions(rest, later):
                yield {**views, **others}


def first_two(table):
    pairs = list(itertools.combinations(range(len(table)), 2))
    return list(itertools.islice(solutions(table, pairs), 2))


def is_amount(words, n):
    """Whether n is "no", "at most 2", "1 or 2", "+3 or better" and so on."""
    numbers = [int(k) for k in re.findall(r"-?\d+", words.replace("−", "-"))] or [0]
    if "least" in words or "better" in words:
        return n >= numbers[0]
    if "most" in words or "worse" in words:
        return n <= numbers[0]
    return numbers[0] <= n <= numbers[-1]


AMOUNT = r"(no|(?:at least |at most )?[+−]?\d+(?: (?:or|to) [+−]?\d+| or better| or worse)?)"
ROW_PHRASES = [
    (rf"{verb} {AMOUNT} {noun}s?", lambda row, column=column: row[column])
    for column, (verb, noun) in enumerate(
        [("played", "game"), ("won", "game"), ("drew", "game"), ("lost", "game"),
         ("scored", "goal"), ("conceded", "goal"), ("took", "point")])
] + [(rf"had a goal difference of {AMOUNT}", lambda row: row[F] - row[A])]

# @ stands for a list of opponents. Each test gets what the match earned, and the phrase's numbers.
MATCH_PHRASES = [
    (r"beat @ (\d+)–(\d+)", lambda m, f, a: m[W] and (m[F], m[A]) == (int(f), int(a))),
    (r"drew (\d+)–(\d+) with @", lambda m, f, a: m[D] and (m[F], m[A]) == (int(f), int(a))),
    (r"lost (\d+)–(\d+) to @", lambda m, f, a: m[L] and (m[F], m[A]) == (int(f), int(a))),
    (rf"beat @ by {AMOUNT} goals?", lambda m, n: m[W] and is_amount(n, m[F] - m[A])),
    (rf"lost to @ by {AMOUNT} goals?", lambda m, n: m[L] and is_amount(n, m[A] - m[F])),
    (r"didn’t beat @ by more than (\d+)", lambda m, n: m[F] - m[A] <= int(n)),
    (r"didn’t lose to @ by more than (\d+)", lambda m, n: m[A] - m[F] <= int(n)),
    (r"neither beat nor lost to @", lambda m: m[F] == m[A]),
    (rf"scored {AMOUNT} against @", lambda m, n: is_amount(n, m[F])),
    (rf"conceded {AMOUNT} to @", lambda m, n: is_amount(n, m[A])),
    (r"didn’t score against @", lambda m: m[F] == 0),
    (r"conceded nothing to @", lambda m: m[A] == 0),
    (r"played @", lambda m: m[P]), (r"didn’t play @", lambda m: not m[P]),
    (r"beat @", lambda m: m[W]), (r"didn’t beat @", lambda m: not m[W]),
    (r"drew with @", lambda m: m[D]), (r"didn’t draw with @", lambda m: not m[D]),
    (r"lost to @", lambda m: m[L]), (r"didn’t lose to @", lambda m: not m[L]),
]


def check_phrase(text, team, names, results):
    """Checks the phrase that the text starts with, and returns what follows it."""
    row = [sum(c) for c in zip(*(earned(s) for (t, _), s in results.items() if t == team))]
    for pattern, value in ROW_PHRASES:
        if found := re.match(pattern + "(?: in all)?", text):
            assert is_amount(found[1], value(row)), text
            return text[found.end():]

    name = f"(?:{'|'.join(names)})"
    # A name with a verb after it starts the next clause.
    opponents = rf"(?:each of )?{name}(?:(?:, | and | or ){name}(?! (?:beat|drew|lost)))*"
    for pattern, holds in MATCH_PHRASES:
        if found := re.match(pattern.replace("@", opponents), text):
            for opponent in re.findall(name, found[0]):
                assert holds(earned(results[team, names.index(opponent)]), *found.groups()), text
            return text[found.end():]
    raise AssertionError(f"can't read: {text}")


def check_reasoning(text, names, results):
    text = re.sub(r" \[[\d, ]+\]", "", text)
    text = re.sub(r"^The(re are as many| \w+( differences)? add up to) [^.]*\. ", "", text)
    team = None
    while text != ".":
        start = re.match(rf"(?:\. So |\. That means |[,;] | and )?(?:they |({'|'.join(names)}) )?", text)
        team = names.index(start[1]) if start[1] else team
        text = check_phrase(text[start.end():], team, names, results)


def read_grid(lines, clubs):
    """Returns what stands where one team's row meets another's column."""
    columns = [f"v {club.split()[0]}" for club in clubs]
    grid = {(clubs.index(club), columns.index(heading)): words
            for club, row in read_cells(lines).items() for heading, words in row.items()}
    assert sorted(grid) == list(itertools.combinations(range(len(clubs)), 2))
    return grid


def check_key(lines, seed, clubs, results):
    names = [club.split()[0] for club in clubs]
    pairs = list(itertools.combinations(range(len(names)), 2))
    (masthead, *grid), (_heading, *columns) = split_at(lines, "How to get there")
    assert words_of(masthead) == ["The Key", f"No. {seed}"]
    for pair, words in read_grid(grid, clubs).items():
        assert words == ["%d – %d" % results[pair] if results[pair] else "not played"]

    steps = read_steps(columns)
    announced = []
    for number, (_topic, *lines) in enumerate(steps, 1):
        cited = re.findall(r"\d+", " ".join(re.findall(r"\[.*?\]", " ".join(lines))))
        assert all(1 <= int(earlier) < number for earlier in cited), lines
        check_reasoning(" ".join(line for line in lines if line[0] != "→"), names, results)
        announced += [line.split(" [")[0] for line in lines if line[0] == "→"]

    assert sorted(announced) == sorted(
        "→ %s %d–%d %s" % (names[h], *results[h, a], names[a]) if results[h, a]
        else f"→ {names[h]} v {names[a]} not played" for h, a in pairs)


# The solver above takes these for granted, and anything more could be a hint.
INSTRUCTIONS = (
    "Ink has been spilled on the league table, and the fixture book is lost. The season may not be"
    " over: no two teams meet more than once, and some may not have met yet. A win earns 3 points"
    " and a draw earns 1. Which matches have been played, and what was the score of each? There is"
    " only one answer. The table The teams are in alphabetical order."
    " P played · W won · D drawn · L lost · F goals scored · A goals conceded · Pts points"
    " The results Put the goals of the team on the left first. Cross out any match that hasn’t been"
    " played.")


def read_puzzle(lines, seed):
    """Returns the clubs and their table, and checks that the puzzle shows nothing else."""
    (masthead, *introduction), (table_heading, *rest) = split_at(lines, "The table")
    (*table, legend), (grid_heading, *grid) = split_at(rest, "The results")
    assert words_of(masthead) == ["Recover the Match Scores", f"No. {seed}"]
    prose = [mark.text for line in (*introduction, table_heading, legend, grid_heading) for mark in line]
    assert " ".join(prose).split() == INSTRUCTIONS.split()

    rows = read_cells(table)
    clubs = list(rows)
    assert clubs == sorted(clubs) and all(re.fullmatch("[A-Za-z ]+", club) for club in clubs)
    assert all(list(row) == HEADINGS for row in rows.values())
    assert all(words == [BOX, "–", BOX] for words in read_grid(grid, clubs).values())
    return clubs, [[None if word == SMUDGE else int(word) for [word] in row.values()]
                   for row in rows.values()]


def read_halves(arguments, is_apart):
    """Returns the puzzle and the key, from a page each or from either side of one page's fold."""
    print(*arguments, "(apart)" if is_apart else "", flush=True)
    if is_apart:
        return [read_page(*arguments, "--show", half) for half in ("puzzle", "key")]
    (*puzzle, fold), key = split_at(read_page(*arguments), "The Key")
    assert words_of(fold) == ["Fold here to hide the key"]
    return puzzle, key


def check_page(team_count, seed, played=None, is_apart=False):
    arguments = ["--teams", str(team_count), "--seed", str(seed)]
    if played is not None:
        arguments += ["--played", str(played)]
    puzzle, key = read_halves(arguments, is_apart)
    clubs, table = read_puzzle(puzzle, seed)
    assert len(clubs) == team_count

    assert is_limited(table)
    [results] = first_two(table)
    scores = [score for (home, away), score in results.items() if home < away]
    count = len(scores) - scores.count(None)
    assert 3 * count >= 2 * len(scores) if played is None else count == played

    for team, column in itertools.product(range(team_count), range(7)):
        smudged = [list(row) for row in table]
        smudged[team][column] = None
        assert smudged == table or not is_limited(smudged) or len(first_two(smudged)) == 2

    check_key(key, seed, clubs, results)


for seed in range(int(sys.argv[1]) if len(sys.argv) > 1 else 20):
    check_page(3, seed)
    check_page(4, seed)
    if seed % 10 == 0:
        check_page(5, seed)
    if seed % 4 == 3:
        check_page(3, 1000 + seed, is_apart=True)
        check_page(4, 1000 + seed, is_apart=True)
for team_count in (3, 4):
    for played in range(team_count * (team_count - 1) // 2 + 1):
        check_page(team_count, 2000 + played, played)
check_page(5, 2, played=4, is_apart=True)
check_page(5, 1, played=10)
check_page(5, 1, played=0)
check_page(4, -2**63)  # This is the longest number that the masthead has to hold.
