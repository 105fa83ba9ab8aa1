# Recover the Match Scores

This program makes a puzzle for a club newsletter. It takes a small league, invented or your own, and
smudges its table for as long as every score can still be worked out without guessing. The SVG page
has the smudged table, a results grid to fill in and, below a fold, a key. The key has the results,
the whole table with an asterisk on each entry that was smudged, and the reasoning, step by step.

## Making a puzzle

    stet build
    tmp/main --seed 12 --hint -o page.svg

Open page.svg in a browser to see or print puzzle No. 12. Its key has 15 steps, and this is the ninth:

> **Alder’s wins**
> Alder won 1 game in all [1] and beat Dunton [7]. So they didn’t beat Barton or Cowley.

| Option | What it sets | Default |
|-|-|-|
| `--seed N` | the puzzle's number, which is printed on the page | a new one |
| `--teams N` | how many teams there are, from 3 to 5 | 4 |
| `--played N` | how many matches have been played, which the puzzle doesn't say | two thirds or more |
| `--results FILE` | your own teams and matches, in place of `--teams` and `--played` | invented ones |
| `--show` | `both`, `puzzle` or `key`, which needs `--seed` | `both` |
| `--hint` | whether one of the key's steps is printed under the puzzle | no hint |
| `-o FILE` | where to save the page, which can't be the results file | standard output |

The exit code is 2 for a wrong option. It's 1 if the results file is bad or can't be read, or if the
page can't be saved. Five teams can take a few seconds.

A puzzle by itself fits one sheet of A4, and so does nearly every four-team key. Other keys and whole
pages are as wide as A4, and as long as they need to be.

The hint is the earliest step that cites no other and gives away no smudged number or result. About one
usual puzzle in thirty has no such step, and more do with fewer teams or matches. The page then says
"Hint: none this time.", so try another number.

## Printing the key a month later

    tmp/main --seed 12 --show puzzle -o this-month.svg
    tmp/main --seed 12 --show key -o next-month.svg

The number doesn't include the other options, so note down `--teams` and `--played`, and keep any
results file as it is. Before you print a key, check that its entries without an asterisk are exactly
those that can be read in the printed puzzle. If they aren't, it answers another puzzle. If you've lost
`--played`, try leaving it out, and then each value from 0 up, until the tables agree. Leaving it out
isn't the same as giving the number of matches that turn out to have been played.

## Using your own results
Write a line for each match, in UTF-8, and pass the file's name:

    cat > cup.txt <<'END'
    # Autumn cup
    Red Lion 4-4 Dog & Duck
    the Crown 2–0 Red Lion
    Under 18s v Red Lion
    END
    tmp/main --results cup.txt --seed 1 -o page.svg

- A line has a name, a score and a name. A match hasn't been played if it has `v` for its score, or is
  left out. No pair can be listed twice.
- There are 3 to 5 teams, a side scores from 0 to 20, and a name has at most 24 characters.
- A name can't start with `#`, and none of its words can be `#`, `v` or a score.
- Blank lines and comments are skipped. A comment needs its own line, which starts with `#` and a space.
- Two names can't differ only in case, spaces, punctuation or invisible characters, as `St Mary's` and
  `St. Mary’s` do.

A bad file is refused with its first line at fault, and the reason. But **check the page's list of
teams**, since any other difference makes another team, as with `Oak (aet)` beside `Oak`, or `Işık`
beside `IŞIK`. A heading such as `Home v Away` makes two. Names are sorted in lower case by code point,
so Étoile follows Zenit.

Most real tables don't settle their results, so the puzzle may give some scores in its grid, and the key
marks those "(given)". The number picks what's given and what's smudged, and another may give fewer or
have a shorter key. With many high, close scores a key can pass 100 steps.

A long name is wrapped at its spaces, and a word is only broken if it's too wide for a line. But the
program can't see your fonts, so **widths are only estimated**. A word that takes over nine tenths of
its room may be broken, and a few very wide signs, or letters from a wider font, could run over. Only
Latin, Greek, Cyrillic, Armenian, Georgian, Hebrew and Arabic letters were measured, so other words may
be broken sooner.

## What's proved
`stet prove` shows that these hold for every puzzle. They're about its numbers and its reasoning, and
not about how those are worded or drawn.
- The results fit every readable entry and every given result, and no other results do, however high
  their scores.
- No two teams meet twice, no team plays itself, and the goals scored add up to the goals conceded.
- Every score has a readable total that it isn't above.
- One more smudge would leave a score without such a total, or let other results fit. With `--results`,
  it would leave a score without one, or a puzzle that the program can't solve.
- Results are only given with `--results`, and only for played matches. Without any one of them, the
  program can't solve even the whole table, and none is given if it can solve that unaided.
- Each entry of the key's table is what the results add up to, and counts as smudged just when it can't
  be read in the puzzle.
- The code that draws the puzzle's table and grid is told neither the smudged numbers nor any results
  but the given ones. The key's table and grid are only filled in with `--show key` or after the fold.
- A hint, or "none this time", is drawn before any fold, and just when it's asked for and the puzzle is
  shown. A hint is a step of the key that starts from what a reader can see, and no single statement
  in it gives a smudged number.
- The puzzle has the teams and played matches that were asked for, or the results that were read.
  `--show` and `--hint` don't change it, and `--show key` never uses a number that the program made up.
- Each kind of step only draws true conclusions from true facts.

Picking the key's steps isn't proved. Instead, the finished key is **checked on every run**, and the
program stops without a page if it's wrong. It's proved that in a key which passes, each step follows
from the puzzle and earlier steps, and that together they settle the results.

## What's only tested
`stet test --scripts` runs the tests in src/, and then the Python scripts in test/. Those read the built
program's pages as a subscriber would, and share no code with it. Only tests cover these things:
- A results file is read rightly or refused, and each team gets its own name.
- A win earns 3 points, and each column adds up what it should. The proofs take that as their definition.
- The key's English is true, its citations are sound, and it announces each result once.
- Each number is drawn in its place, nothing overlaps, a puzzle fits A4, and nothing else in the puzzle's
  half gives the answer away. The checks of real widths and of right-to-left names are skipped without
  Chromium.
- The hint is the earliest step that will do, and as a whole gives away no smudged number or result.
- The program can solve whatever the key's kinds of step can, and always finds a puzzle. A results file
  takes at most ten seconds.
- A number makes the same page in later builds.

NOTES.md has the rules that must always hold, and the finer ones that this page leaves out.
