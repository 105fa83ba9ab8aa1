"""Starts the built program, $PROGRAM, and returns the page that it prints."""
import os
import random
import subprocess

from .names import PLAIN_NAMES


def run(seed, options, timeout=None):
    command = [os.environ["PROGRAM"], "--seed", str(seed), *options]
    return subprocess.run(command, check=True, capture_output=True, timeout=timeout).stdout.decode()


def invented_page(seed, *options):
    return run(seed, options)


def own_page(season, seed, *options, names=PLAIN_NAMES):
    """Lists the matches in some order and either way round, which mustn't matter."""
    rng = random.Random(repr((season, seed, options, names)))
    lines = []
    for (home, away), score in season.items():
        if rng.random() < 0.5:
            home, away, score = away, home, score and score[::-1]
        lines.append(f"{names[home]} {'%d-%d' % score if score else 'v'} {names[away]}\n")
    rng.shuffle(lines)
    with open("results.txt", "w", encoding="utf-8") as file:
        file.writelines(lines)
    return run(seed, ["--results", "results.txt", *options], timeout=10)  # No valid file may take longer.
