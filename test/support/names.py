"""Teams' names for results files."""
import re

PLAIN_NAMES = ["Ash", "Birch", "Cedar", "Deal", "Elm"]

AWKWARD_LEAGUES = [
    ["Café Zürich", "Marsh Lane A", "Marsh Lane B", "St Mary's", "Wolverhampton Grammar XI"],
    ["W" * 23 + last for last in "ABMWZ"],
    ["@" * 24, "m" * 24, "東" * 24, "⚽" * 24, "Щ" * 24],
    [f"{first} ⚽⚽⚽⚽⚽⚽⚽⚽⚽⚽ ⚽⚽⚽⚽⚽⚽⚽⚽⚽⚽⚽" for first in "abcde"],
    ["<b>&amp;</b>", "[A team of the long name", "the \"Crown\" ]]> {x}", "1860", "e\u0301" * 12],
    ["I I I I I I I I I I I I", "Llanfairpwllgwyngyllgoge", "a", "→ * (given)", "Under 18s"],
]


def renamed(text, names):
    """Puts these names in place of the plain ones. One like King's or Rovers' takes no further ’s."""
    def replacement(found):
        name = names[PLAIN_NAMES.index(found[1])]
        return name if re.search("['’][sS]?$", name) else name + found[2]

    return re.sub(f"({'|'.join(PLAIN_NAMES)})((?:’s)?)", replacement, text)
