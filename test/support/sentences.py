"""Turns the English of a key back into facts."""
import collections
import math
import re

from .scoring import A, D, F, GD, L, P, PTS, W

# The least and most that a team's entry is or, with an opponent, that their match adds to it.
Fact = collections.namedtuple("Fact", "team opponent column low high")

# The facts that one phrase states, and the numbers of the steps that it cites.
Phrase = collections.namedtuple("Phrase", "text facts cited")

# `law` is what the step says of the whole league, if anything. `outcomes` are the phrases after
# "That means", and `results` are the lines that start with an arrow.
Step = collections.namedtuple("Step", "topic law premises conclusions outcomes results")


def limits(words):
    """Reads "no", "at most 2", "1 or 2", "+3 or better" and so on."""
    numbers = [int(k) for k in re.findall(r"-?\d+", words.replace("−", "-"))] or [0]
    if "least" in words or "better" in words:
        return numbers[0], math.inf
    if "most" in words or "worse" in words:
        return -math.inf, numbers[0]
    return numbers[0], numbers[-1]


def negated(low, high):
    return -high, -low


YES, NO = (1, 1), (0, 0)
AMOUNT = r"(no|(?:at least |at most )?[+−]?\d+(?: (?:or|to) [+−]?\d+| or better| or worse)?)"
ROW_PHRASES = [
    (f"played {AMOUNT} games?", P), (f"won {AMOUNT} games?", W), (f"drew {AMOUNT} games?", D),
    (f"lost {AMOUNT} games?", L), (f"scored {AMOUNT} goals?", F), (f"conceded {AMOUNT} goals?", A),
    (f"took {AMOUNT} points?", PTS), (f"had a goal difference of {AMOUNT}", GD),
]

# @ stands for a list of opponents. Each function gets the limits of the phrase's amounts.
MATCH_PHRASES = [
    (r"beat @ (\d+)–(\d+)", lambda f, a: {W: YES, F: f, A: a}),
    (r"drew (\d+)–(\d+) with @", lambda f, a: {D: YES, F: f, A: a}),
    (r"lost (\d+)–(\d+) to @", lambda f, a: {L: YES, F: f, A: a}),
    (rf"beat @ by {AMOUNT} goals?", lambda n: {W: YES, GD: n}),
    (rf"lost to @ by {AMOUNT} goals?", lambda n: {L: YES, GD: negated(*n)}),
    (r"didn’t beat @ by more than (\d+)", lambda n: {GD: (-math.inf, n[1])}),
    (r"didn’t lose to @ by more than (\d+)", lambda n: {GD: (-n[1], math.inf)}),
    (r"neither beat nor lost to @", lambda: {W: NO, L: NO}),
    (rf"scored {AMOUNT} against @", lambda n: {F: n}),
    (rf"conceded {AMOUNT} to @", lambda n: {A: n}),
    (r"didn’t score against @", lambda: {F: NO}),
    (r"conceded nothing to @", lambda: {A: NO}),
    (r"played @", lambda: {P: YES}), (r"didn’t play @", lambda: {P: NO}),
    (r"beat @", lambda: {W: YES}), (r"didn’t beat @", lambda: {W: NO}),
    (r"drew with @", lambda: {D: YES}), (r"didn’t draw with @", lambda: {D: NO}),
    (r"lost to @", lambda: {L: YES}), (r"didn’t lose to @", lambda: {L: NO}),
]

CITATION = r"(?: \[(?P<cited>[\d, ]+)\]| \(given\))?"


def phrase_of(found, facts):
    return Phrase(found[0], facts, [int(n) for n in re.findall(r"\d+", found["cited"] or "")])


def read_phrase(text, team, names):
    """Reads the phrase about this team that the text starts with."""
    for pattern, column in ROW_PHRASES:
        if found := re.match(pattern + "(?: in all)?" + CITATION, text):
            return phrase_of(found, [Fact(team, None, column, *limits(found[1]))])

    name = f"(?:{'|'.join(names)})"
    # A name with a verb after it starts the next clause.
    opponents = rf"(?:each of )?{name}(?:(?:, | and | or ){name}(?! (?:beat|drew|lost)))*"
    for pattern, meaning in MATCH_PHRASES:
        if found := re.match(pattern.replace("@", opponents) + CITATION, text):
            said = meaning(*map(limits, found.groups()[:-1]))
            return phrase_of(found, [Fact(team, names.index(opponent), column, *said[column])
                                     for opponent in re.findall(name, found[0]) for column in said])
    raise AssertionError(f"can't read: {text}")


def is_one_margin(text):
    """Whether this gives both limits of a margin, with a citation at the end that covers them both."""
    opponents, by = r"\w+(?:(?:, | or )\w+)*", r"(?: by more than \d+)?"
    return "by more than" in text and re.fullmatch(
        rf"didn’t beat ({opponents}){by} and didn’t lose to \1{by}{CITATION}", text)


def read_sentence(text, names, team=None):
    """Returns a sentence's phrases. "They" are `team`."""
    phrases = []
    while text:
        start = re.match(rf"(?:[,;] | and )?(?:they |({'|'.join(names)}) )?", text)
        team = names.index(start[1]) if start[1] else team
        phrase = read_phrase(text[start.end():], team, names)
        text = text[start.end() + len(phrase.text):]
        if phrases and is_one_margin(both := phrases[-1].text + start[0] + phrase.text):
            phrase = Phrase(both, phrases.pop().facts + phrase.facts, phrase.cited)
        phrases.append(phrase)
    return phrases


def read_result(line, names):
    if found := re.fullmatch(r"→ (\w+) v (\w+) not played" + CITATION, line):
        said = {P: NO}
    else:
        found = re.fullmatch(r"→ (\w+) \d+–\d+ (\w+)" + CITATION, line)
        said = dict(zip((F, A), map(limits, line.split()[2].split("–")))) | {P: YES}
    pair = names.index(found[1]), names.index(found[2])
    return phrase_of(found, [Fact(*pair, column, *said[column]) for column in said])


def read_step(lines, names):
    topic, *rest = lines
    law, because, so, means = re.fullmatch(
        r"(?:(The[^.]*)\. )?([^.]*)\. So ([^.]*)\.(?: That means ([^.]*)\.)?",
        " ".join(line for line in rest if line[0] != "→")).groups()
    premises = read_sentence(because, names)
    return Step(topic, law, premises, read_sentence(so, names, premises[-1].facts[0].team),
                read_sentence(means, names),
                [read_result(line, names) for line in rest if line[0] == "→"])
