#!/usr/bin/env python3
"""Checks where $PROGRAM breaks words, against the widths that Chromium really gives them."""
import random
import string

from support import browser
from support.layout import text_shapes, texts_of
from support.names import PLAIN_NAMES
from support.program import own_page
from support.seasons import AUTUMN_CUP, CIRCLE, HALF_PLAYED, team_count_of


def letters(first, last):
    return [chr(code) for code in range(first, last + 1) if chr(code).isalpha()]


# The fonts lack the letters in these gaps, so Chromium can't give their widths.
ARMENIAN = letters(0x531, 0x556) + letters(0x561, 0x586)
ARABIC = letters(0x621, 0x63a) + letters(0x641, 0x64a)

ALPHABETS = [
    string.ascii_lowercase, string.ascii_uppercase, string.ascii_letters + "0123456789.'’&()/",
    letters(0xc0, 0x17f), letters(0x1ea0, 0x1ef9), "aeinrstșțəɛɔ\u00ad\u0301",  # Latin with accents
    letters(0x386, 0x3ce), letters(0x400, 0x45f), letters(0x490, 0x4e9),  # Greek and Cyrillic
    ARMENIAN, letters(0x10d0, 0x10f0), letters(0x5d0, 0x5ea),  # with Georgian and Hebrew
    ARABIC, ARABIC + list("پچژکگی\u064e\u200c"),  # Arabic and Persian
]

# A season for each size of league, and the pixels that a column's heading has.
SIZES = [(CIRCLE, 230), (AUTUMN_CUP, 150), (HALF_PLAYED, 111)]
ROW_ROOM = 186


def draw_words(rng):
    """Returns some words from each alphabet, each as a list of its beginnings with their widths."""
    words = []
    for alphabet in ALPHABETS * 4:
        first = rng.choice([letter for letter in alphabet if letter.isalpha()])
        words.append(first + "".join(rng.choices(alphabet, k=23)))
    beginnings = [[word[:size] for size in range(2, 25)] for word in words]
    widths = iter(browser.widths_of(sum(beginnings, []), 12))
    return [[(beginning, next(widths)) for beginning in own] for own in beginnings]


def check_whole(words, season, room):
    """A word that takes up to nine tenths of its room is whole, wherever it stands."""
    limit = 0.9 * min(room, ROW_ROOM)
    plain = "\n".join(texts_of(own_page(season, 4, "--hint")))
    last = team_count_of(season) - 1
    for beginnings in words:
        word = [beginning for beginning, width in beginnings if width <= limit][-1]
        names = [f"0{at}" for at in range(last)] + [word]
        page = "\n".join(texts_of(own_page(season, 4, "--hint", names=names)))
        assert page.count(word) == plain.count(PLAIN_NAMES[last]), f"{word} is broken, with {room} pixels"


def check_within(words, season, room):
    """A word that's only just too wide doesn't get out of its column."""
    last = team_count_of(season) - 1
    lines = set()
    for beginnings in words:
        word = next((beginning for beginning, width in beginnings if width > room), beginnings[-1][0])
        page = own_page(season, 4, names=[f"0{at}" for at in range(last)] + [word])
        lines |= {(shape.text, int(shape.get("font-size"))) for shape in text_shapes(page)
                  if shape.get("fill") == "#ffffff"}
    lines = sorted(lines)
    for (text, size), width in zip(lines, browser.widths_of([text for text, _ in lines], 100)):
        assert width * size / 100 <= room, f"{text} is wider than {room} pixels"


if __name__ == "__main__":
    browser.skip_unless_installed()
    words = draw_words(random.Random(1))
    for season, room in SIZES:
        check_within(words, season, room)
        check_whole(words, season, room)
