# Reviews

## 2027-01-09, at 8c5de49
Two bugs, both about names in a results file. I found no wrong score, step or hint, and no panic.

### Bugs
**1. An invisible character splits a team in two, with no warning.** Join two files that were each
saved with a byte-order mark, as some Windows editors do:

    printf '\357\273\277Oak 1-0 Elm\nElm 2-0 Ash\n' > march.txt
    printf '\357\273\277Ash 3-1 Oak\n' > april.txt
    cat march.txt april.txt > cup.txt
    tmp/main --results cup.txt --seed 1 -o page.svg

- Right: a puzzle of three teams, or exit 1 naming line 3. Anyone who reads the file sees three teams,
  and the puzzle has to be that season's (NOTES.md, rules 1 and 2).
- Seen: exit 0, and a table of Ash, Elm, Oak and Ash, which shares Ash's games between two rows. The
  grid has a place for Ash v Ash, and step 13 announces "→ Ash v Ash not played".
- With `Oak 3-1 Elm` in the second file, the repeated pair isn't refused, and Elm meets Oak twice. A
  zero-width space (U+200B) or a soft hyphen (U+00AD) in a pasted name splits a team in the same way.

**2. A word that fits a grid's heading is broken in two.** With `--seed 1` and this file:

    Ash 1-0 Elm
    Fir 2-1 Oak
    Oak 0-0 الزمالك

- Right: the name whole. NOTES.md says "A word is only broken if it's too wide for a line by itself".
  In Chromium this one takes 37 pixels, in a column of 119.
- Seen: in the puzzle's grid and the key's, its last letter stands on a line of its own, which also
  changes how the letters join. With five teams, that happened to each Arabic, Persian or Georgian word
  of seven letters or more that I tried. `Mönchengladbach`, at 105 pixels, becomes "Mönchengladbac"
  and "h".
- Mending it changes those pages, which rule 15 says stay the same in later builds.

### For the owner to decide
These follow the written rules. The first three give exit 0 and a puzzle of a season that wasn't played.
- **A match is lost if its first team's name starts with `#`.** `Ash 1-1 #1 Club` makes "#1 Club" a
  team, but `#1 Club 3-0 Oak` is skipped as a comment, so the key says "not played". Turning that line
  round changes the page, though rule 15 says it doesn't. Should such a name be refused?
- **A note after a match makes another team.** `Ash 1-1 Oak # replay` adds "Oak # replay" beside Oak,
  and `Ash 1-1 Oak (aet)` adds "Oak (aet)". It's only refused if that makes six teams or a long name.
- **Names that nearly match are two teams:** `St Mary's` and `St Mary’s`, or the Turkish `Işık` and
  `IŞIK`, which differ only in case. But `Weiß` and `Weiss` are refused as alike.
- **A key can be longer than README.md's 100 steps.** `--seed 14805` gives 140, on nearly six sheets,
  for A 20-0 B, A 0-20 C, A 0-0 D, B 0-0 C, B 20-20 E, C 0-20 D, C 0-0 E and D 20-0 E.

### What I tried
- 54,000 results files with `--hint`, including scores near 20, ties and few matches played. Each made
  a page, the slowest in 0.1 s. So did 4,000 invented puzzles of every size, the slowest in 1.8 s.
- About 3,000 new puzzles, real and invented, through the checkers in test/, for one answer, the
  smudging, each step and the hint. They flagged two keys, both for a sound phrase such as "didn’t beat
  Birch and didn’t lose to Birch by more than 1 [16]". test/sentences.py takes that citation to cover
  only the second half, so a new seed in those tests could fail falsely. Another 39 were too
  slow for the checkers to finish.
- About 40 odd files: line endings, UTF-16, markup and control characters in names, huge scores, the
  same matches twice, five million lines and a line of 10 MB.
- `-o` naming the results file by a symbolic or hard link, a full disk, a missing folder, results from
  a pipe, the program piped into itself, and bad options.
- Names in German, Arabic, Hebrew, Greek, Russian, Georgian and capitals, measured in Chromium. Nothing
  overlapped or left the margins. Scores stayed the right way round on the Arabic and Hebrew pages.
- Four-team keys that are longer than A4: 17 of 500 invented ones, and 39 of 500 finished seasons with
  names like "Dog & Duck". "None this time" was the hint for 30 of 1,500 usual puzzles.

## 2027-01-09, at a4e6b31
A second review of the same code, which looks where the first didn't. One small bug, in how a name is
drawn. I found no wrong score, step or hint for the season that was read, and no panic.

### Bugs
**1. A right-to-left name is drawn out of order if it starts with a number or ends with punctuation.**
With `--seed 1` and the file that this makes, whose teams are Class A', Class B' and 6 October:

    a="כיתה א'"
    b="כיתה ב'"
    c="6 أكتوبر"
    printf '%s 2-0 %s\n%s 3-1 %s\n' "$a" "$b" "$b" "$c" > cup.txt

- Right: each name reads from the right as it was typed, with the apostrophe last and the 6 first.
  NOTES.md says that names are "printed whole, as typed", and provides for right-to-left ones. Chromium
  draws them that way as text by themselves, with `dir=auto`.
- Seen: in Chromium, the apostrophe is at the right end, before the first letter, and the 6 is at the
  left end. So they read "'Class A" and "October 6", in the table, the grids and the hint. The scores
  are still the right way round.
- Mending it changes those pages, which rule 15 says stay the same in later builds.

### For the owner to decide
These follow the written rules. The first two give exit 0 and a puzzle of a season that wasn't played.
- **A comment swallows the next match if its line doesn't end in a line feed.** Here it ends in
  Unicode's line separator, and the key announces "→ Ash v Elm not played":

      printf '# Week 1\342\200\250Ash 3-1 Elm\nOak 1-0 Elm\nAsh 2-0 Oak\n' > cup.txt

  A lone carriage return or a vertical tab does the same. An editor may show any of them as a new line,
  but NOTES.md counts them as spaces. Between two matches, a line separator is refused. Should these
  end a line, or be refused in a comment too?
- **A heading or a half-time score makes teams.** Above three teams' results, `Home v Away` adds "Home"
  and "Away". `Ash 3-1 (1-0) Elm` adds "(1-0) Elm" beside Elm, though README.md says that no word of a
  name may look like a score.
- **The page says "The teams are in alphabetical order" when a reader wouldn't agree.** It lists Zenit
  before Étoile and Örebro, as they're sorted by code point. That doesn't affect the answer.

### What I tried
- 256,000 results files with `--hint`, with low scores and many draws, and 23,000 invented puzzles of
  every size, with numbers of up to 19 digits. Each made a page, the slowest in 2 s.
- A search of 27,000 high-scoring files for a long key or a slow run. It reached 112 steps and 0.08 s.
- I listed the kinds of phrase in those 256,000 keys and hints, and read the list. Then 589 puzzles,
  picked for the rarest kinds, went through the checkers in test/. Four were too slow to finish, and two
  were flagged for the sound citation that the first review describes.
- The 200 hints that name the most teams, with nine sets of wide names. The tallest puzzle was 926
  pixels of A4's 1123, and the smallest type was 10 pixels.
- 2,000 files with their lines shuffled and turned round, and with tabs, no-break spaces, en dashes and
  CRLF. Each gave the same key.
- Names that look like numbers, citations or lists ("3", "Ash [1]", "Dog and Duck"), and joined emoji.
  A file cut short in its last name makes another team, which the program couldn't know.
- Twelve runs saving to one file at once, which left one whole page. A save that failed part of the way
  kept the old page. `-o` didn't replace the results file when that was reached as /dev/stdin.
- Printing from Chromium: a five-team puzzle with a hint took one sheet. Odd spellings of `--seed` were
  read rightly or refused.
- Not tried: how Indian, Thai or Chinese names look, as there was no font for them.
