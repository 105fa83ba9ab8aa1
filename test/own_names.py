#!/usr/bin/env python3
"""Checks that awkward names are printed whole and fit their places, on pages from $PROGRAM.

own_results.py checks what a page says with plain names. With others it has to say just the same.
"""
import re
import xml.etree.ElementTree as xml

from support.layout import place, read_marks, tag
from own_results import BIG_LEAGUE, LONG_KEY, NAMES, make_page, season_of

A4_HEIGHT, LEFT, RIGHT = 1123, 57, 737

LEAGUES = [
    ["Café Zürich", "Marsh Lane A", "Marsh Lane B", "St Mary's", "Wolverhampton Grammar XI"],
    ["W" * 23 + last for last in "ABMWZ"],
    ["@" * 24, "m" * 24, "東" * 24, "⚽" * 24, "Щ" * 24],
    [f"{first} ⚽⚽⚽⚽⚽⚽⚽⚽⚽⚽ ⚽⚽⚽⚽⚽⚽⚽⚽⚽⚽⚽" for first in "abcde"],
    ["<b>&amp;</b>", "[A team of the long name", "the \"Crown\" ]]> {x}", "1860", "e\u0301" * 12],
    ["I I I I I I I I I I I I", "Llanfairpwllgwyngyllgoge", "a", "→ * (given)", "Under 18s"],
]

# With the number 8073, this has the longest hint that a search found, which names every team.
LONG_HINT = season_of(5, "20-20 1-15 5-11 2-4 17-18 17-2 12-15 4-15 16-9 9-18")


def squeezed(text):
    return re.sub(r"\s", "", text)


def renamed(text, names):
    """Puts these names in place of the plain ones. One like King's or Rovers' takes no further ’s."""
    def replacement(found):
        name = names[NAMES.index(found[1])]
        return name if re.search("['’][sS]?$", name) else name + found[2]

    return re.sub(f"({'|'.join(NAMES)})((?:’s)?)", replacement, text)


def writing(svg):
    """All the words on a page in the order that they're drawn, however their lines are broken."""
    return squeezed("".join(shape.text for shape in xml.fromstring(svg) if tag(shape) == "text"))


def check_places(svg):
    """Nothing overlaps, leaves the margins or crosses the edge of a band or a row."""
    fills = [place(shape) for shape in xml.fromstring(svg)
             if tag(shape) == "rect" and shape.get("stroke") == "none"]
    for mark in read_marks(svg):
        is_step_number = re.fullmatch(r"\d+\.", mark.text)  # These hang to the left of their steps.
        assert is_step_number or LEFT <= mark.left, f"{mark} is in the margin"
        assert mark.right <= RIGHT + 6, f"{mark} is in the margin"  # The estimate for bold is generous.
        for fill in filter(mark.overlaps, fills):
            assert fill.top <= mark.top and mark.bottom <= fill.bottom, f"{mark} crosses an edge"


def check_names(season, names, seed=4):
    print(names, flush=True)
    names = sorted(names, key=str.lower)
    for half, *options in (["puzzle"], ["puzzle", "--hint"], ["key"]):
        page = make_page(season, seed, "--show", half, *options, names=names)
        plain = writing(make_page(season, seed, "--show", half, *options))
        assert writing(page) == squeezed(renamed(plain, names))
        check_places(page)
        if half == "puzzle":
            assert int(xml.fromstring(page).get("height")) <= A4_HEIGHT
        else:
            assert min(mark.font_size for mark in read_marks(page)) == 12


if __name__ == "__main__":
    for league in LEAGUES:
        check_names(BIG_LEAGUE, league)
        check_names(season_of(5, "2-1 1-2 v v 2-1 0-13 v v v 1-4"), league)
        check_names(season_of(4, "4-4 v 0-0 0-2 3-0 1-0"), league[1:])
        check_names(season_of(3, "0-1 1-0 0-1"), league[:3])
        check_names(LONG_HINT, league, seed=8073)
    check_names(LONG_KEY, LEAGUES[1], seed=412)
