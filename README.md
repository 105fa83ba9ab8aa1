# Recover the Match Scores

Makes a puzzle for a club newsletter. It plays an invented tournament, which may be unfinished, and
smudges the league table for as long as the scores can still be recovered. The SVG page has the
damaged table, a blank results grid and, below a fold, a key. The key has the results, the whole
table with an asterisk on each entry that was smudged, and the reasoning, step by step:

> **Dale’s wins.** Dale won 2 games in all [3] and didn’t score against Combe [2]. So they beat Amble
> and Birch.

Every puzzle can be solved without guessing. It can also be made from
[your own results](#a-puzzle-from-your-own-results).

## Running it

    stet build                                # writes tmp/main
    tmp/main -o page.svg                      # a new puzzle for four teams, with its key
    tmp/main --teams 5 --played 10 > hard.svg # five teams, whose season is over

    tmp/main --seed 12 --show puzzle -o this-month.svg
    tmp/main --seed 12 --show key -o next-month.svg

| Option | What it sets | Default |
|-|-|-|
| `--results FILE` | your own teams and matches, in place of `--teams` and `--played` | invented ones |
| `--teams N` | how many teams there are, from 3 to 5 | 4 |
| `--played N` | how many matches have been played, which the puzzle doesn't say | two thirds or more |
| `--seed N` | the puzzle's number, which is printed on the page | a new one |
| `--show` | `both`, `puzzle` or `key`, which needs `--seed` | `both` |
| `--hint` | prints [a hint](#a-hint) under the puzzle | no hint |
| `-o FILE` | where to save the page | standard output |

The same `--seed`, `--teams` and `--played` make the same puzzle again. If you give `--played`, note
it down for the key: it isn't on the page, and without it the same number means another puzzle. Five
teams can take a few seconds. The exit code is 2 for a wrong option, and 1 if the results file is bad
or can't be read, or the page can't be saved.

A puzzle by itself fits one sheet of A4, and so does nearly every four-team key. A key or a whole
page is as long as it needs to be.

## A hint
`--hint` prints one of the key's steps under the puzzle's grid, to show a newcomer where to begin:

> Hint: Ashby drew no games. So they didn’t draw with Barton or Calder.

It's the earliest step that cites no other, and that states neither a smudged number nor a result,
which is a score or that a match wasn't played. With no such step, it reads "Hint: none this time."
That's about one in thirty of the usual four-team puzzles, and more with fewer teams or matches. If
you want a hint, try another number.

The table, the given results and the key are the same with or without `--hint`.

## A puzzle from your own results

    tmp/main --results cup.txt --seed 1 -o page.svg

The file is UTF-8, with a line for each match:

    # Autumn cup
    Red Lion 4-4 Dog & Duck
    the Crown 2–0 Red Lion
    Under 18s v Red Lion

- A line is a name, a score and a name, parted by spaces. `v` in place of the score means not played,
  and so does leaving a pair out. No word of a name may be `v`, or look like a score.
- Blank lines are skipped, and so are comments, which start with `#`. But if such a line has a score
  or `v`, it's refused unless its first word is nothing but `#` signs. So `# Oak 1-0 Elm` and `#March`
  are comments, and `#1 Club 3-0 Oak` is refused.
- A name can't start with `#`, or have `#` as a word by itself, so a comment needs its own line.
  `Team #1` is a valid name.
- A line ends at a line feed, a carriage return, a vertical tab, a form feed, U+0085, U+2028 or U+2029.
  CRLF is one ending.
- A byte-order mark is skipped wherever it stands, as in two files that were joined.
- There are 3 to 5 teams, and a side scores 0 to 20. A name has at most 24 characters, something
  visible, and no control characters.
- A pair can't be listed twice. Two names can't differ only in case, spaces, punctuation or invisible
  characters (Unicode's default ignorable ones), as `St Mary's` and `St. Mary’s` do.
- The message for a bad file gives the first line at fault, and the reason. For two names that are
  alike, that's the first line with the second spelling.

**Check the page's list of teams.** Any other difference makes another team, as with `Oak (aet)` or
`Oak #replay` beside `Oak`, `(1-0) Elm` beside `Elm`, or `Işık` beside `IŞIK`. A heading such as
`Home v Away` makes two.

Names are sorted by code point, in lower case, so Étoile follows Zenit.

Most real tables don't settle their results. So the puzzle may give some played matches, with the
score already in its grid, and the key marks those "(given)". None of them could be left out, but
another choice may need fewer. The number picks what's given and what's smudged, so try several. That
also helps if a key is long: with many high, close scores, one can pass 100 steps. One had 140.

A long name is wrapped at its spaces, and a word is only broken if it's too wide for a line. With five
teams, a grid's column has room for 111 pixels, and Mönchengladbach takes 105. But the program can't
see your fonts, so **widths are only estimated**:
- Latin, Greek, Cyrillic, Armenian, Georgian, Hebrew and Arabic letters were measured in Chromium, with
  Liberation Sans (as wide as Arial) and DejaVu Sans. A word that takes over nine tenths of its room
  may still be broken.
- Other scripts and emoji are guessed, mostly on the wide side, so their words may be broken sooner.
- A few very wide signs could run over, and so could letters that your browser takes from a wider font.

The same matches and number make the same page, in whatever order they're listed. So keep the file as
it is until the key is printed, and put later matches in a copy. `-o` can't name the file itself.

## Checking that a key is the right one
The program can't know of an option that you forgot, and the wrong key may have the same number and
clubs. So before you print a key, compare its table with the printed puzzle. The entries without an
asterisk should be exactly those that you can read there: the same numbers, in the same places.

If they differ, the key answers another puzzle:
1. Check `--seed` against the puzzle's number, and `--teams` against its count of clubs.
2. Try without `--played`, and then with each value of it, until the tables agree. It goes from 0 to
   3 for three teams, to 6 for four and to 10 for five. Leaving it out isn't the same as giving the
   number of matches that turn out to have been played, so try both.

With `--results`, check the number, and that no match or name in the file has changed. The given
results should be the same too.

## What's proved
These hold for every puzzle that's made. They're about its numbers and its reasoning. Reading a
results file, putting the right name on each team, the English and where things land on the page are
[only tested](#whats-only-tested).

The table (src/puzzle.stet and src/league.stet):
- The results fit every entry that can be read and every given result, and no other results do,
  however high their scores.
- No two teams meet twice, and no team plays itself.
- The goals scored in those results add up to the goals conceded.
- For every score there's a total that can be read, and the score isn't above it.
- An invented puzzle gives no result. One more smudge would let other results fit, or leave a score
  without such a total.

With `--results` (src/puzzle.stet):
- Only played matches are given, and none if the program can solve the whole table without them.
- Each one is needed: with only the others, the program can't solve even the whole table.
- One more smudge would leave a score without a readable total, or a puzzle that the program can't
  solve.
- That the program can solve whatever the key's kinds of step can is only tested.

The key's table (src/puzzle.stet):
- Each entry is what the results add up to. It counts as smudged exactly when it can't be read in the
  puzzle, and otherwise it's the puzzle's own number.

Keeping the answer hidden (src/page.stet):
- The code that draws the puzzle's table and grid is told neither the smudged numbers nor any results
  but the given ones.
- The key's table isn't filled in with `--show puzzle`, or on a whole page before the fold is drawn.
- That nothing else in the puzzle's half shows the answer is only tested.

The hint (src/hint.stet and src/page.stet):
- A hint, or "none this time", is drawn just when `--hint` is given and the puzzle is shown, and before
  any fold is.
- A hint is one of the key's steps, and starts only from entries that can be read and given results.
  So it's true, as the key is [checked on every run](#whats-checked-on-every-run).
- No single statement in that step gives a smudged number outright.
- The rest is only tested: that its statements don't do so together, that it states no result but
  given ones and cites no step, and that the earliest such step is found whenever there is one.

The options (src/main.stet and src/issue.stet):
- The puzzle depends only on `--seed`, and on `--teams` and `--played` or what was read from
  `--results`. `--show` and `--hint` don't change it.
- An invented puzzle has as many teams and played matches as were asked for. Without `--played`, at
  least two thirds of the matches have been played.
- With `--results`, the puzzle's answer is the results that were read.
- `--show key` never prints the key for a number that the program made up.

The key's kinds of step (src/key/rules.stet):
- Each kind is sound: from true facts, it only draws true conclusions.

## What's checked on every run
Picking the key's steps isn't proved. So the program checks the finished key, and stops with a panic
and no page if it's wrong. It's proved that in a key which passes (src/key/chain.stet):
- Each step starts from entries that can be read, given results and what earlier steps concluded.
- Its conclusions follow from those alone, however high the scores might be.
- Together, the conclusions and the given results are true of the puzzle's results and of no others.

## What's only tested
test/read_the_page.py (which needs python3) reads about 70 pages from the built program, by where
things stand on them. It solves each table by its own search, and shares no code with the program.
- What a match adds to each column, which the proofs take as their definition.
- The key's English and its citations. Each sentence is true, each premise is in the table or in the
  steps that it cites, and no cited step is beside the point. No scores of up to 15 a side make a
  step's premises true and its conclusion false. Every result is announced once.
- The page. Each entry and score is in the right row and column, the puzzle's grid is blank, and
  there's no number under a smudge or clue beside the table. Nothing overlaps or runs off the page,
  going by an estimate of Helvetica's widths.
- The key's table as it's drawn. It has the puzzle's clubs and columns, the right number in each
  place, and an asterisk on just the smudged ones. No type in it or the grid is smaller than the steps'.
- That a puzzle fits A4, and that the table adds at most 40 pixels to a key, for each size of league.
- That a smudge's shape gives no hint. Puzzles with one number and different results get the same
  shapes.
- That a puzzle and a key which are printed apart are the two halves of the whole page.
- That a number stands for the same puzzle in a later build, which is tried on about 300 puzzles.
- That the liveliest of eight puzzles is printed, and that no team scores more than six in a match.
- That a puzzle is found at all, and without a panic. Seasons are played until one will do.

With `--results` (src/tournament.tests, test/own_results.py, test/own_names.py, test/same_pages.py and
test/drawn_*.py):
- Reading the file, each reason to refuse one, and that the order of its lines makes no difference.
  That takes in each kind of line ending, and each space, punctuation mark and invisible character.
- That a heading gives a name ’s unless it ends in an apostrophe, or in one and s.
- The checks of the English and the page above, on about 30 seasons. A step says "(given)" of just the
  given results, and each of the others is announced once. The puzzle's grid has no other score.
- That each given result is needed and the smudging goes as far as it can, by a separate model of the
  key's kinds of step.
- That long or awkward names are printed whole, that nothing overlaps and that the puzzle fits A4.
  That goes by estimated widths.
- That a word which takes up to nine tenths of its room in Chromium isn't broken, and that a wider one
  stays in its column, for words drawn from the measured alphabets. This is skipped without Chromium.
- That in Chromium each name runs in the direction of its first letter, and each score is the right way
  round, with wrapped names and in hints too. This is also skipped without Chromium.
- That 600 pages are byte for byte the same in a later build, as are 80 invented ones.
- That a valid file makes a puzzle, without a panic and within ten seconds.

With `--hint` (src/hint.tests, test/hints.py and test/own_names.py):
- On about 80 puzzles, that the hint is word for word the step that a separate model picks from the
  printed key, or "none this time" if it finds none. Its English follows from the printed puzzle, and
  states no smudged number and no result but given ones.
- That it's under the grid and above the fold, that the rest of the puzzle doesn't move, and that the
  key is the same.
- That it stays within the margins in type no smaller than the steps', and that the puzzle still fits
  A4, with long or awkward names too.
