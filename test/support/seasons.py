"""Seasons for results files. Each has a score for every pair of teams, or None if they haven't met."""
import itertools


def pairs_of(team_count):
    return list(itertools.combinations(range(team_count), 2))


def season_of(team_count, scores):
    """The scores are in the order of the grid's rows, as "2-1", or "v" if there's none."""
    return {pair: None if word == "v" else tuple(map(int, word.split("-")))
            for pair, word in zip(pairs_of(team_count), scores.split(), strict=True)}


def team_count_of(season):
    return max(away for _, away in season) + 1


def random_season(rng):
    team_count, most, share_played = rng.choice([3, 4, 5]), rng.choice([1, 3, 6]), rng.choice([0.5, 0.8, 1])
    return {pair: (rng.randint(0, most), rng.randint(0, most)) if rng.random() < share_played else None
            for pair in pairs_of(team_count)}


CIRCLE = season_of(3, "0-1 1-0 0-1")
AUTUMN_CUP = season_of(4, "4-4 v 0-0 0-2 3-0 1-0")
HALF_PLAYED = season_of(5, "2-1 1-2 v v 2-1 0-13 v v v 1-4")
BIG_LEAGUE = season_of(5, "2-6 4-3 2-2 0-20 7-1 2-3 3-3 5-4 2-5 4-1")

# With the number 412, this has a very long key, of 100 steps.
LONG_KEY = season_of(5, "v v 20-20 20-20 20-20 20-20 20-20 v 20-20 v")

# With the number 8073, this has the longest hint that a search found, which names every team.
LONG_HINT = season_of(5, "20-20 1-15 5-11 2-4 17-18 17-2 12-15 4-15 16-9 9-18")
