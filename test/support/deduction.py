"""A plain model of the key's kinds of step, which says whether a table needs a guess.

It keeps the least and the most that each entry can be, and that each match can add to it.
"""
import itertools
from math import inf

from .scoring import A, D, F, GD, L, P, PTS, W, earned

TURNED = {P: P, W: L, D: D, L: W, F: A, A: F}


def meet(*ranges):
    return max(low for low, _ in ranges), min(high for _, high in ranges)


def minus(one, other):
    return one[0] - other[1], one[1] - other[0]


def tightened(row):
    """Narrows a row, or one team's view of a match, to the mixes of W, D and L that suit it."""
    mixes = []
    for won, drawn, lost in itertools.product(*(range(row[c][0], row[c][1] + 1) for c in (W, D, L))):
        played = won + drawn + lost
        mix = {c: (n, n) for c, n in {P: played, W: won, D: drawn, L: lost, PTS: 3 * won + drawn}.items()}
        most = inf if played else 0
        scored, conceded = meet(row[F], (won, most)), meet(row[A], (lost, most))
        mix[GD] = meet(row[GD], minus(scored, conceded), (-inf if lost else won, inf if won else -lost))
        mix[F] = meet(scored, minus(conceded, minus((0, 0), mix[GD])))
        mix[A] = meet(conceded, minus(scored, mix[GD]))
        if all(low <= high for low, high in (meet(mix[c], row[c]) for c in mix)):
            mixes.append(mix)
    return {c: (min(mix[c][0] for mix in mixes), max(mix[c][1] for mix in mixes)) for c in row}


def equate(left, right):
    """Narrows each term of two equal sums. A term is a row or a match, and a column of it."""
    for side, others in ((left, right), (right, left)):
        for at, (row, column) in enumerate(side):
            rest = tuple(sum(term[c][end] for term, c in others) for end in (0, 1))
            for term, c in side[:at] + side[at + 1:]:
                rest = minus(rest, term[c])
            row[column] = meet(row[column], rest)


def make_even(rows, column):
    unknown = [row for row in rows if row[column][0] != row[column][1]]
    if len(unknown) == 1:
        [row] = unknown
        rest = sum(other[column][0] for other in rows if other is not row)
        values = [n for n in range(row[column][0], row[column][1] + 1) if (n + rest) % 2 == 0]
        row[column] = values[0], values[-1]


def blank(games):
    return {**dict.fromkeys((P, W, D, L), (0, games)), F: (0, inf), A: (0, inf), GD: (-inf, inf),
            PTS: (0, 3 * games)}


def needs_a_guess(table, given):
    """`given` has a score for some pairs of teams."""
    teams = range(len(table))
    rows = [blank(len(table) - 1) | {c: (n, n) for c, n in enumerate(row) if n is not None} for row in table]
    views = {pair: blank(1) for pair in itertools.permutations(teams, 2)}
    for pair, score in given.items():
        views[pair] = {c: (int(n), int(n)) for c, n in enumerate(earned(score))}

    before = None
    while before != (before := repr((rows, views))):
        for (team, opponent), view in views.items():
            theirs = views[opponent, team]
            view.update({c: meet(view[c], theirs[TURNED[c]]) for c in TURNED})
            view[GD] = meet(view[GD], minus((0, 0), theirs[GD]))
            view.update(tightened(view))
        for team, row in enumerate(rows):
            row.update(tightened(row))
            for c in (P, W, D, L, F, A, GD):
                equate([(row, c)], [(views[team, other], c) for other in teams if other != team])
        for one, other in ((F, A), (W, L)):
            equate([(row, one) for row in rows], [(row, other) for row in rows])
        equate([(row, GD) for row in rows], [])
        make_even(rows, P)
        make_even(rows, D)
    return any(view[c][0] != view[c][1] for view in views.values() for c in (P, F, A))
