# Notes

## Open questions about the spec
None.

## Rules that must always hold
1. Exactly one set of results fits what I can read in the table, and it's the one in the key.
2. No two teams meet twice, and no team plays itself.
3. The goals scored add up to the goals conceded.
4. Every score has a readable total that it can't go above. That's meant strictly: for any two teams,
   even if they haven't met, the goals that one scored or the goals that the other conceded can be read.
5. The smudging goes as far as it can: one more smudge would break rule 1 or rule 4.
6. Each step of the key follows from the table and the earlier steps that it cites, and the key
   reaches every result.
7. The puzzle doesn't give away what's under a smudge. None of it appears above the fold, or anywhere
   in a file made with `--show puzzle`.
8. A puzzle and a key that are printed apart, with the same other options, belong together. So a key
   is never printed by itself for a number that the program made up.
9. As many matches have been played as `--played` asked for.
10. The key's table is exactly what the key's results add up to.
11. Its unmarked entries are exactly those that I can read in the puzzle.
12. A puzzle by itself fits one sheet of A4, which is 794 by 1123 pixels.

## Other rules
- A win earns 3 points and a draw earns 1. There's no home advantage.
- The table has the columns P, W, D, L, F, A and Pts, and any of them may be smudged.
- Which matches have been played is part of the answer, so a 0–0 draw and an unplayed match count as
  different results.
- Teams are listed in alphabetical order, since their rank would be a clue.
- There are at most five teams. With six, a finished table almost never settles its results.
- No team scores more than six goals in a match, but the solver isn't told that and never needs it.
- A season is thrown away if its whole table doesn't settle the results, or if its smudged table
  would need a guess. Of eight that remain, the one with the liveliest scores and a short key is
  printed.
- A puzzle's number stands for the same puzzle in later builds, since its key may be printed a month
  after it.
- The number doesn't include the options. The key's table is what shows a mix-up.
- The key has the whole table above its steps, with the puzzle's clubs, rows and columns in the same
  order. An entry that was smudged has an asterisk, which survives a black-and-white photocopy, and a
  note says so.
- A key or a whole page is as wide as A4, and as long as it needs to be. But nearly every four-team
  key fits one sheet, so the table may make a key at most 40 pixels longer than it was without one.
- No type in the key's grid or table is smaller than the steps', and nothing overlaps, even with five
  teams and the longest names.
