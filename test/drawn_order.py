#!/usr/bin/env python3
"""Checks the order in which Chromium draws the characters on pages from $PROGRAM."""
import xml.etree.ElementTree as xml

import browser
from layout import tag
from own_results import make_page, season_of

CLASSES = ["6 أكتوبر", "כיתה א'", "כיתה ב'"]


def check_ends():
    """The 6 starts its name, so it's on the right. An apostrophe ends one, so it's on the left."""
    page = make_page(season_of(3, "v 1-3 2-0"), 1, "--hint", names=CLASSES)
    texts = [shape.text for shape in xml.fromstring(page) if tag(shape) == "text"]
    drawn = ["".join(text[at] for at in order if text[at].isprintable())
             for text, order in zip(texts, browser.orders_in([page]), strict=True)]
    for name in CLASSES:
        typed = sum(text.count(name) for text in texts)
        assert sum(line.count(name[::-1]) for line in drawn) == typed > 0, f"{name} is out of order"


if __name__ == "__main__":
    browser.skip_unless_installed()
    check_ends()
