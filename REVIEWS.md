# Reviews

## 2027-01-09, at 8c5de49
Two bugs, both about names in a results file. I found no wrong score, step or hint, and no panic.

### Bugs
**1. An invisible character splits a team in two, with no warning.** Join two files that were each
saved with a byte-order mark, as some Windows editors do:

    printf '\357\273\277Oak 1-0 Elm\nElm 2-0 Ash\n' > march.txt
    printf '\357\273\277Ash 3-1 Oak\n' > april.txt
    cat march.txt april.txt > cup.txt
    tmp/main --results cup.txt --seed 1 -o page.svg

- Right: a puzzle of three teams, or exit 1 naming line 3. Anyone who reads the file sees three teams,
  and the puzzle has to be that season's (NOTES.md, rules 1 and 2).
- Seen: exit 0, and a table of Ash, Elm, Oak and Ash, which shares Ash's games between two rows. The
  grid has a place for Ash v Ash, and step 13 announces "→ Ash v Ash not played".
- With `Oak 3-1 Elm` in the second file, the repeated pair isn't refused, and Elm meets Oak twice. A
  zero-width space (U+200B) or a soft hyphen (U+00AD) in a pasted name splits a team in the same way.

**2. A word that fits a grid's heading is broken in two.** With `--seed 1` and this file:

    Ash 1-0 Elm
    Fir 2-1 Oak
    Oak 0-0 الزمالك

- Right: the name whole. NOTES.md says "A word is only broken if it's too wide for a line by itself".
  In Chromium this one takes 37 pixels, in a column of 119.
- Seen: in the puzzle's grid and the key's, its last letter stands on a line of its own, which also
  changes how the letters join. With five teams, that happened to each Arabic, Persian or Georgian word
  of seven letters or more that I tried. `Mönchengladbach`, at 105 pixels, becomes "Mönchengladbac"
  and "h".
- Mending it changes those pages, which rule 15 says stay the same in later builds.

### For the owner to decide
These follow the written rules. The first three give exit 0 and a puzzle of a season that wasn't played.
- **A match is lost if its first team's name starts with `#`.** `Ash 1-1 #1 Club` makes "#1 Club" a
  team, but `#1 Club 3-0 Oak` is skipped as a comment, so the key says "not played". Turning that line
  round changes the page, though rule 15 says it doesn't. Should such a name be refused?
- **A note after a match makes another team.** `Ash 1-1 Oak # replay` adds "Oak # replay" beside Oak,
  and `Ash 1-1 Oak (aet)` adds "Oak (aet)". It's only refused if that makes six teams or a long name.
- **Names that nearly match are two teams:** `St Mary's` and `St Mary’s`, or the Turkish `Işık` and
  `IŞIK`, which differ only in case. But `Weiß` and `Weiss` are refused as alike.
- **A key can be longer than README.md's 100 steps.** `--seed 14805` gives 140, on nearly six sheets,
  for A 20-0 B, A 0-20 C, A 0-0 D, B 0-0 C, B 20-20 E, C 0-20 D, C 0-0 E and D 20-0 E.

### What I tried
- 54,000 results files with `--hint`, including scores near 20, ties and few matches played. Each made
  a page, the slowest in 0.1 s. So did 4,000 invented puzzles of every size, the slowest in 1.8 s.
- About 3,000 new puzzles, real and invented, through the checkers in test/, for one answer, the
  smudging, each step and the hint. They flagged two keys, both for a sound phrase such as "didn’t beat
  Birch and didn’t lose to Birch by more than 1 [16]". test/sentences.py takes that citation to cover
  only the second half, so a new seed in those tests could fail falsely. Another 39 were too
  slow for the checkers to finish.
- About 40 odd files: line endings, UTF-16, markup and control characters in names, huge scores, the
  same matches twice, five million lines and a line of 10 MB.
- `-o` naming the results file by a symbolic or hard link, a full disk, a missing folder, results from
  a pipe, the program piped into itself, and bad options.
- Names in German, Arabic, Hebrew, Greek, Russian, Georgian and capitals, measured in Chromium. Nothing
  overlapped or left the margins. Scores stayed the right way round on the Arabic and Hebrew pages.
- Four-team keys that are longer than A4: 17 of 500 invented ones, and 39 of 500 finished seasons with
  names like "Dog & Duck". "None this time" was the hint for 30 of 1,500 usual puzzles.
