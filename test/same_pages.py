#!/usr/bin/env python3
"""Checks that the built program, $PROGRAM, still makes the very same pages.

If this fails, a page that's already in print can no longer be made again.
"""
import hashlib
import os
import subprocess
import zlib

from own_names import LEAGUES
from own_results import NAMES, make_page, pairs_of


def invented_page(seed):
    arguments = [["--teams", "3"], [], ["--played", "5"], ["--teams", "5", "--played", "4"]][seed % 4]
    command = [os.environ["PROGRAM"], "--seed", str(seed), *arguments]
    return subprocess.run(command, check=True, capture_output=True).stdout


def own_page(seed, leagues):
    def pick(count, *what):
        return hashlib.sha256(repr((seed, what)).encode()).digest()[0] % count

    choices = [2, 4, 7, 21][seed % 4]
    season = {pair: (pick(choices, pair, "home"), pick(choices, pair, "away")) if pick(5, pair) else None
              for pair in pairs_of(3 + seed % 3)}
    return make_page(season, seed, names=leagues[pick(len(leagues))]).encode()


assert zlib.crc32(b"".join(map(invented_page, range(80)))) == 0x83cea4af
assert zlib.crc32(b"".join(own_page(seed, [NAMES]) for seed in range(300))) == 0x8efa218c
assert zlib.crc32(b"".join(own_page(seed, LEAGUES) for seed in range(300))) == 0xbc77fd16
