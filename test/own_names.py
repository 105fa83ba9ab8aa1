#!/usr/bin/env python3
"""Checks that awkward names are printed whole and fit their places, on pages from $PROGRAM.

own_results.py checks what a page says with plain names. With others it has to say just the same.
"""
import re
import xml.etree.ElementTree as xml

from support.layout import place, read_marks, squeezed, tag, writing
from support.names import AWKWARD_LEAGUES, renamed
from support.program import own_page
from support.seasons import AUTUMN_CUP, BIG_LEAGUE, CIRCLE, HALF_PLAYED, LONG_HINT, LONG_KEY

A4_HEIGHT, LEFT, RIGHT = 1123, 57, 737


def check_places(svg):
    """Nothing overlaps, leaves the margins or crosses the edge of a band or a row."""
    fills = [place(shape) for shape in xml.fromstring(svg)
             if tag(shape) == "rect" and shape.get("stroke") == "none"]
    for mark in read_marks(svg):
        is_step_number = re.fullmatch(r"\d+\.", mark.text)  # These hang to the left of their steps.
        assert is_step_number or LEFT <= mark.left, f"{mark} is in the margin"
        assert mark.right <= RIGHT + 6, f"{mark} is in the margin"  # The estimate for bold is generous.
        for fill in filter(mark.overlaps, fills):
            assert fill.top <= mark.top and mark.bottom <= fill.bottom, f"{mark} crosses an edge"


def check_names(season, names, seed=4):
    print(names, flush=True)
    names = sorted(names, key=str.lower)
    for half, *options in (["puzzle"], ["puzzle", "--hint"], ["key"]):
        page = own_page(season, seed, "--show", half, *options, names=names)
        plain = writing(own_page(season, seed, "--show", half, *options))
        assert writing(page) == squeezed(renamed(plain, names))
        check_places(page)
        if half == "puzzle":
            assert int(xml.fromstring(page).get("height")) <= A4_HEIGHT
        else:
            assert min(mark.font_size for mark in read_marks(page)) == 12


if __name__ == "__main__":
    for league in AWKWARD_LEAGUES:
        check_names(BIG_LEAGUE, league)
        check_names(HALF_PLAYED, league)
        check_names(AUTUMN_CUP, league[1:])
        check_names(CIRCLE, league[:3])
        check_names(LONG_HINT, league, seed=8073)
    check_names(LONG_KEY, AWKWARD_LEAGUES[1], seed=412)
