#!/usr/bin/env python3
"""Checks that the built program, $PROGRAM, still makes the very same pages.

If this fails, a page that's already in print can no longer be made again.
"""
import hashlib
import zlib

from support.names import AWKWARD_LEAGUES, PLAIN_NAMES
from support.program import invented_page, own_page
from support.seasons import pairs_of


def invented_sample(seed):
    options = [["--teams", "3"], [], ["--played", "5"], ["--teams", "5", "--played", "4"]][seed % 4]
    return invented_page(seed, *options)


def own_sample(seed, leagues):
    def pick(count, *what):
        return hashlib.sha256(repr((seed, what)).encode()).digest()[0] % count

    choices = [2, 4, 7, 21][seed % 4]
    season = {pair: (pick(choices, pair, "home"), pick(choices, pair, "away")) if pick(5, pair) else None
              for pair in pairs_of(3 + seed % 3)}
    return own_page(season, seed, names=leagues[pick(len(leagues))])


def checksum(pages):
    return zlib.crc32("".join(pages).encode())


assert checksum(map(invented_sample, range(80))) == 0x83cea4af
assert checksum(own_sample(seed, [PLAIN_NAMES]) for seed in range(300)) == 0x8efa218c
assert checksum(own_sample(seed, AWKWARD_LEAGUES) for seed in range(300)) == 0xbc77fd16
