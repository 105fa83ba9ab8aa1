"""Prints src/page/widths.txt. It's run by hand, with Chromium, Liberation Sans and DejaVu Sans."""
import collections
import math
import unicodedata

from support.browser import widths_of

TATWEEL = "\u0640"  # Arabic letters join this from either side.
NO_GLYPH = "\u0378"


def hundredths(words):
    """Each word's width, in bold or plain type, whichever is wider."""
    return list(map(max, widths_of(words, 100), widths_of(words, 100, "normal")))


def print_rows(form, widths):
    rows = collections.defaultdict(str)
    for character, width in widths.items():
        rows[math.ceil(width - 0.05)] += character
    for width, characters in sorted(rows.items()):
        print(form, width, characters)


codes = [*range(0x21, 0x1100), *range(0x1e00, 0x2028)]
characters = [chr(code) for code in codes if unicodedata.category(chr(code))[0] in "LNPS"]
missing, stroke, *widths = hundredths([NO_GLYPH, TATWEEL, *characters])
usual = {character: width for character, width in zip(characters, widths) if width != missing}

joined = {}
for_arabic = [character for character in usual if unicodedata.name(character).startswith("ARABIC LETTER")]
forms = [hundredths([pattern % letter for letter in for_arabic])
         for pattern in (f"{TATWEEL}%s", f"%s{TATWEEL}", f"{TATWEEL}%s{TATWEEL}")]
for letter, final, initial, medial in zip(for_arabic, *forms):
    usual[letter] = max(usual[letter], final - stroke)
    joined[letter] = max(initial - stroke, medial - 2 * stroke)

print_rows("usual", usual)
print_rows("joined", joined)
