#!/usr/bin/env python3
"""Checks the order in which Chromium draws the characters on pages from $PROGRAM."""
import html
import itertools
import random
import re
import unicodedata

from support import browser
from support.layout import texts_of, writing
from support.names import PLAIN_NAMES, renamed
from support.program import own_page
from support.seasons import BIG_LEAGUE, LONG_HINT, season_of

CLASSES = ["6 أكتوبر", "כיתה א'", "כיתה ב'"]
CLASS_CUP = season_of(3, "v 1-3 2-0")

WORDS = ["כיתה", "א'", "ב׳", 'בית"ר', "أكتوبر", "مصر", "پارس", "FC", "Όρος", "6", "1948", "٢٣", "(ב)", "[7]",
         "3:1", "+5", "!", "-", "&", "18%", "ד.", "'s"]

# These are wrapped at their spaces, or cut, and start with one direction but end with the other.
LONG_NAMES = ["1 " + "ש" * 21 + "!", "6 أكتوبر FC 2000 (شباب).", "FC מכבי תל אביב ב' 1906!", "Marsh مصر 2",
              "הפועל Wolverhampton 11!"]


def shows(character):
    return character.isprintable() and character != " "


def check_ends():
    """The 6 starts its name, so it's on the right. An apostrophe ends one, so it's on the left."""
    page = own_page(CLASS_CUP, 1, "--hint", names=CLASSES)
    texts = texts_of(page)
    drawn = ["".join(text[at] for at in order if text[at].isprintable())
             for text, order in zip(texts, browser.orders_in([page]), strict=True)]
    for name in CLASSES:
        typed = sum(text.count(name) for text in texts)
        assert sum(line.count(name[::-1]) for line in drawn) == typed > 0, f"{name} is out of order"


def direction_of(name):
    first = next((character for character in name if character.isalpha()), "a")
    return "rtl" if unicodedata.bidirectional(first) in ("R", "AL") else "ltr"


def owners_of(plain, names):
    """For each character that shows, which mention of a name it's in and that name's direction."""
    owners = []
    for at, part in enumerate(re.split(f"((?:{'|'.join(PLAIN_NAMES)})(?:’s)?)", plain)):
        name = names[PLAIN_NAMES.index(part.removesuffix("’s"))] if at % 2 else ""
        owners += [(at, direction_of(name))] * sum(map(shows, name))
        owners += [None] * sum(map(shows, renamed(part, names)[len(name):]))
    return owners


def check_order(season, seed, names):
    """A line runs from left to right, but each name in it is drawn as it would be by itself."""
    print(names, flush=True)
    page = own_page(season, seed, "--hint", names=names)
    owners = iter(owners_of(writing(own_page(season, seed, "--hint")), names))
    texts, lines, alone = texts_of(page), [], ""
    for text in texts:
        lines.append([])
        for owner, group in itertools.groupby(
                (at for at, character in enumerate(text) if shows(character)), lambda _: next(owners)):
            offsets = list(group)
            piece = [at for at in range(offsets[0], offsets[-1] + 1) if text[at].isprintable()]
            lines[-1].append((piece, owner))
            if owner:
                words = html.escape("".join(text[at] for at in piece))
                alone += f'<text direction="{owner[1]}">{words}</text>'
    assert not list(owners)

    orders = browser.orders_in([page, f"<svg>{alone}</svg>"])
    own_orders = iter(orders[len(texts):])
    for text, order, pieces in zip(texts, orders, lines):
        expected = [piece[at] for piece, owner in pieces
                    for at in (next(own_orders) if owner else range(len(piece)))]
        assert [at for at in order if shows(text[at])] == [at for at in expected if shows(text[at])], (
            f"{text!r} is out of order")


def draw_names(rng):
    """Five names of up to five words, which differ in their letters or digits."""
    names = {}
    while len(names) < 5:
        name = " ".join(rng.choices(WORDS, k=rng.randint(1, 5)))
        if len(name) <= 24:
            names[re.sub(r"[^\w+]", "", name)] = name
    return sorted(names.values(), key=str.lower)


if __name__ == "__main__":
    browser.skip_unless_installed()
    check_ends()
    check_order(CLASS_CUP, 1, CLASSES)
    leagues = [draw_names(random.Random(seed)) for seed in range(6)]
    for names in [sorted(LONG_NAMES, key=str.lower), *leagues]:
        check_order(BIG_LEAGUE, 9, names)
        check_order(LONG_HINT, 8073, names)
