"""Reads an SVG page by where things stand on it. The order of the file only says what's on top."""
import collections
import itertools
import re
import xml.etree.ElementTree as xml

SMUDGE, BOX = "(smudge)", "(box)"
A4_WIDTH = 794


class Mark(collections.namedtuple("Mark", "text left top right bottom font_size", defaults=[None])):
    """Words, a smudge or a box to write in, and the part of the page that it takes up."""
    x = property(lambda mark: (mark.left + mark.right) / 2)
    y = property(lambda mark: (mark.top + mark.bottom) / 2)

    def overlaps(self, other):
        return (self.left < other.right and other.left < self.right
                and self.top < other.bottom and other.top < self.bottom)


# Helvetica's widths, in thousandths of the font's size. Any other character takes 556.
WIDTHS = {character: width for width, characters in {
    222: "ijl’", 278: " .,:;[]·ftI", 333: "r-", 500: "cksvxyzJ", 584: "+−", 611: "FTZ",
    667: "ABEKPSVXY", 722: "wCDHNRU", 778: "GOQ", 833: "mM", 944: "W", 1000: "→東",
    0: "\u0301", 889: "%", 930: "Щ", 1015: "@", 1250: "⚽",
}.items() for character in characters}
NO_WIDER_IN_BOLD = "東@"

# Anything else could move or hide a shape, or carry an answer that doesn't show.
ATTRIBUTES = {
    "svg": "width height viewBox font-family", "title": "", "rect": "x y width height fill stroke",
    "text": "x y font-size font-weight fill text-anchor", "g": "class transform fill",
    "path": "d opacity",
}


def tag(shape):
    return shape.tag.removeprefix("{http://www.w3.org/2000/svg}")


def text_shapes(svg):
    """The page's <text> elements, in the order that they're drawn."""
    return [shape for shape in xml.fromstring(svg) if tag(shape) == "text"]


def texts_of(svg):
    return [shape.text for shape in text_shapes(svg)]


def squeezed(text):
    return re.sub(r"\s", "", text)


def writing(svg):
    """All the words on a page in the order that they're drawn, however their lines are broken."""
    return squeezed("".join(texts_of(svg)))


def place(shape):
    x, y = float(shape.get("x", 0)), float(shape.get("y", 0))
    if tag(shape) == "text":
        size = float(shape.get("font-size"))
        boldness = 1.1 if shape.get("font-weight") == "bold" else 1
        width = sum(WIDTHS.get(character, 556) * (1 if character in NO_WIDER_IN_BOLD else boldness)
                    for character in shape.text) * size / 1000
        left = x - width * {"start": 0, "middle": 0.5, "end": 1}[shape.get("text-anchor")]
        return Mark(shape.text, left, y - 0.8 * size, left + width, y + 0.2 * size, size)
    if tag(shape) == "g":
        assert shape.get("class") == "smudge" and {tag(part) for part in shape} == {"path"}
        x, y = map(float, re.match(r"translate\((\S+) (\S+)\)", shape.get("transform")).groups())
        return Mark(SMUDGE, x - 20, y - 15, x + 20, y + 15)
    return Mark(BOX, x, y, x + float(shape.get("width")), y + float(shape.get("height")))


def brightness(color):
    return sum(bytes.fromhex(color[1:])) / (3 * 255)


def read_marks(svg):
    """Returns all that's on the page, from the top down, and checks that it can all be seen."""
    assert "<!" not in svg and "<?" not in svg
    root = xml.fromstring(svg)
    for shape in root.iter():
        assert set(shape.attrib) <= set(ATTRIBUTES[tag(shape)].split()), shape.attrib
        assert tag(shape) in ("text", "title") or not (shape.text or "").strip()
        assert tag(shape) in ("svg", "g") or len(shape) == 0
        assert not (shape.tail or "").strip()
    title, *shapes = root
    assert title.text == "Recover the Match Scores"
    page = place(root)
    assert root.get("viewBox") == f"0 0 {A4_WIDTH} {page.bottom:g}" and page.right == A4_WIDTH

    marks, fills = [], []
    for shape in shapes:
        mark, shade = place(shape), brightness(shape.get("fill"))
        if tag(shape) == "rect" and shape.get("stroke", "none") == "none":
            assert not any(map(mark.overlaps, marks)), f"{mark} is painted over something"
            fills.append((mark, shade))
            continue
        assert 0 <= mark.left and mark.right <= page.right, f"{mark} is off the page"
        assert 0 <= mark.top and mark.bottom <= page.bottom, f"{mark} is off the page"
        behind = [shade for fill, shade in fills if fill.overlaps(mark)][-1]
        assert mark.text == BOX or abs(shade - behind) > 0.4, f"{mark} is too faint"
        marks.append(mark)

    for one, other in itertools.combinations(marks, 2):
        assert not one.overlaps(other), f"{one} runs into {other}"
    return sorted(marks, key=lambda mark: mark.y)


def lines_of(marks):
    """Groups marks that stand side by side, from the top down and from left to right."""
    lines = []
    for mark in sorted(marks, key=lambda mark: mark.y):
        if lines and mark.y < lines[-1][0].bottom:
            lines[-1].append(mark)
        else:
            lines.append([mark])
    return [sorted(line, key=lambda mark: mark.x) for line in lines]


def words_of(line):
    return [mark.text for mark in line]


def split_at(lines, heading):
    """Returns the lines above the one that starts with this heading, and then the rest."""
    [at] = [at for at, line in enumerate(lines) if line[0].text == heading]
    return lines[:at], lines[at:]


def read_cells(lines):
    """Reads rows below a line of headings, as {row's name: {heading: what stands below it}}."""
    headings, *rows = lines
    cells = {}
    for name, *marks in rows:
        assert name.right < headings[0].left and name.text not in cells
        below = collections.defaultdict(list)
        for mark in marks:
            below[min(headings, key=lambda heading: abs(heading.x - mark.x))].append(mark)
        for heading, group in below.items():
            assert abs((group[0].left + group[-1].right) / 2 - heading.x) < 5, f"{group} is astray"
        cells[name.text] = {heading.text: words_of(group) for heading, group in below.items()}
    return cells


def read_steps(lines):
    """Reads numbered steps, down one column and then the other. Each is a list of its lines."""
    marks = [mark for line in lines for mark in line]
    steps = []
    for is_second in (False, True):
        for line in lines_of(mark for mark in marks if (mark.x > A4_WIDTH / 2) == is_second):
            *number, words = words_of(line)
            if number:
                assert number == [f"{len(steps) + 1}."]
                steps.append([])
            steps[-1].append(words)
    return steps
