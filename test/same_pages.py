#!/usr/bin/env python3
"""Checks that the built program, $PROGRAM, still makes the very same pages.

If this fails, a page that's already in print can no longer be made again.
"""
import hashlib
import os
import subprocess
import zlib

from own_names import LEAGUES
from own_results import make_page, pairs_of


def invented_page(seed):
    arguments = [["--teams", "3"], [], ["--played", "5"], ["--teams", "5", "--played", "4"]][seed % 4]
    command = [os.environ["PROGRAM"], "--seed", str(seed), *arguments]
    return subprocess.run(command, check=True, capture_output=True).stdout


def own_page(seed):
    def pick(count, *what):
        return hashlib.sha256(repr((seed, what)).encode()).digest()[0] % count

    choices = [2, 4, 7, 21][seed % 4]
    season = {pair: (pick(choices, pair, "home"), pick(choices, pair, "away")) if pick(5, pair) else None
              for pair in pairs_of(3 + seed % 3)}
    return make_page(season, seed, names=LEAGUES[pick(len(LEAGUES))]).encode()


assert zlib.crc32(b"".join(map(invented_page, range(80)))) == 0x83cea4af
assert zlib.crc32(b"".join(map(own_page, range(300)))) == 0xce0244d6
