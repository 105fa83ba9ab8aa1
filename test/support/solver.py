"""Solves a table by a search that shares nothing with the program. A smudged entry is None."""
import functools
import itertools

from .scoring import A, F, earned


def goal_limit(table, team, opponent):
    return min((n for n in (table[team][F], table[opponent][A]) if n is not None), default=None)


def is_limited(table):
    pairs = itertools.permutations(range(len(table)), 2)
    return all(goal_limit(table, *pair) is not None for pair in pairs)


@functools.cache
def is_in_reach(row, games):
    """Whether some wins, draws and losses in at most so many games agree with this row."""
    for won, drawn, lost in itertools.product(range(games + 1), repeat=3):
        played = won + drawn + lost
        least = (played, won, drawn, lost, won, lost, 3 * won + drawn)
        if played <= games and all(
                n is None or n == k or (n > k and column in (F, A) and played > 0)
                for column, (n, k) in enumerate(zip(row, least))):
            return True
    return False


def solutions(table, pairs, given={}):
    """Yields each way to score these pairs, as a dictionary that has both teams' views."""
    if not pairs:
        yield {}
        return
    (home, away), *later = pairs
    games_left = {team: sum(team in pair for pair in later) for team in (home, away)}
    goals = [range(goal_limit(table, *pair) + 1) for pair in ((home, away), (away, home))]
    for score in [given[home, away]] if (home, away) in given else [None, *itertools.product(*goals)]:
        views = {(home, away): score, (away, home): score and score[::-1]}
        rest = list(table)
        for (team, _), view in views.items():
            rest[team] = tuple(None if n is None else n - k for n, k in zip(rest[team], earned(view)))
            if not is_in_reach(rest[team], games_left[team]):
                break
        else:
            for others in solutions(rest, later, given):
                yield {**views, **others}


def first_two(table):
    pairs = list(itertools.combinations(range(len(table)), 2))
    return list(itertools.islice(solutions(table, pairs), 2))


def with_one_more_smudge(table):
    """Yields the table once for each entry that can be read, with that entry smudged."""
    for team, row in enumerate(table):
        for column, entry in enumerate(row):
            if entry is not None:
                smudged = [list(other) for other in table]
                smudged[team][column] = None
                yield smudged
