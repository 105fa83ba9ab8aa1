#!/usr/bin/env python3
"""Checks where $PROGRAM breaks words, against the widths that Chromium really gives them."""
import random
import string
import xml.etree.ElementTree as xml

from support import browser
from support.layout import tag
from own_results import NAMES, make_page, season_of


def letters(first, last):
    return [chr(code) for code in range(first, last + 1) if chr(code).isalpha()]


# The fonts lack the letters in these gaps, so Chromium can't give their widths.
ARMENIAN = letters(0x531, 0x556) + letters(0x561, 0x586)
ARABIC = letters(0x621, 0x63a) + letters(0x641, 0x64a)

ALPHABETS = [
    string.ascii_lowercase, string.ascii_uppercase, string.ascii_letters + "0123456789.'’&()/",
    letters(0xc0, 0x17f), letters(0x1ea0, 0x1ef9), "aeinrstșțəɛɔ\u00ad\u0301",  # Latin with accents
    letters(0x386, 0x3ce), letters(0x400, 0x45f), letters(0x490, 0x4e9),  # Greek and Cyrillic
    ARMENIAN, letters(0x10d0, 0x10f0), letters(0x5d0, 0x5ea),  # with Georgian and Hebrew
    ARABIC, ARABIC + list("پچژکگی\u064e\u200c"),  # Arabic and Persian
]

# A season for each size of league, and the pixels that a column's heading has.
SIZES = [(season_of(3, "0-1 1-0 0-1"), 230), (season_of(4, "4-4 v 0-0 0-2 3-0 1-0"), 150),
         (season_of(5, "2-1 1-2 v v 2-1 0-13 v v v 1-4"), 111)]
ROW_ROOM = 186


def texts_of(svg):
    return [shape for shape in xml.fromstring(svg) if tag(shape) == "text"]


def draw_words(rng):
    """Returns some words from each alphabet, each as a list of its beginnings with their widths."""
    words = []
    for alphabet in ALPHABETS * 4:
        first = rng.choice([letter for letter in alphabet if letter.isalpha()])
        words.append(first + "".join(rng.choices(alphabet, k=23)))
    beginnings = [[word[:size] for size in range(2, 25)] for word in words]
    widths = iter(browser.widths_of(sum(beginnings, []), 12))
    return [[(beginning, next(widths)) for beginning in own] for own in beginnings]


def check_whole(words, season, room):
    """A word that takes up to nine tenths of its room is whole, wherever it stands."""
    limit = 0.9 * min(room, ROW_ROOM)
    plain = "\n".join(shape.text for shape in texts_of(make_page(season, 4, "--hint")))
    last = max(away for _, away in season)
    for beginnings in words:
        word = [beginning for beginning, width in beginnings if width <= limit][-1]
        names = [f"0{at}" for at in range(last)] + [word]
        page = "\n".join(shape.text for shape in texts_of(make_page(season, 4, "--hint", names=names)))
        assert page.count(word) == plain.count(NAMES[last]), f"{word} is broken, with {room} pixels"


def check_within(words, season, room):
    """A word that's only just too wide doesn't get out of its column."""
    last = max(away for _, away in season)
    lines = set()
    for beginnings in words:
        word = next((beginning for beginning, width in beginnings if width > room), beginnings[-1][0])
        page = make_page(season, 4, names=[f"0{at}" for at in range(last)] + [word])
        lines |= {(shape.text, int(shape.get("font-size"))) for shape in texts_of(page)
                  if shape.get("fill") == "#ffffff"}
    lines = sorted(lines)
    for (text, size), width in zip(lines, browser.widths_of([text for text, _ in lines], 100)):
        assert width * size / 100 <= room, f"{text} is wider than {room} pixels"


if __name__ == "__main__":
    browser.skip_unless_installed()
    words = draw_words(random.Random(1))
    for season, room in SIZES:
        check_within(words, season, room)
        check_whole(words, season, room)
