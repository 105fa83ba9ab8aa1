# Notes

## Open questions about the spec
- **What gives a score an upper limit?** A table with one solution limits every score, so that
  sentence of the spec would add nothing if any argument counted. It's read strictly here: for any
  two teams, the goals that one scored or the goals that the other conceded stay readable. That holds
  even for teams that haven't met, since the solver doesn't know that yet. About one puzzle in
  twelve, with four teams, keeps a total that a looser reading would smudge.
- **Should a page's number be enough to get its key?** Today it also takes the same `--teams` and
  `--played`, and the page doesn't say what `--played` was. If that's forgotten, the key has the same
  number and clubs but answers another table, and nothing warns of it. The key could repeat its
  table, so that a mix-up shows, or the number could include the options, which would change the
  numbers in print.
- **Should a page fit one sheet of A4?** Today it's as long as it needs to be. With its key, a puzzle
  for four teams takes about 1.4 sheets, and a finished season of five about 1.8. The key could go on
  a second page.

## Rules that must always hold
1. Exactly one set of results fits what I can read in the table, and it's the one in the key.
2. No two teams meet twice, and no team plays itself.
3. The goals scored add up to the goals conceded.
4. Every score has a readable total that it can't go above.
5. The smudging goes as far as it can: one more smudge would break rule 1 or rule 4.
6. Each step of the key follows from the table and the earlier steps that it cites, and the key
   reaches every result.
7. The puzzle doesn't give away what's under a smudge.
8. A puzzle and a key that are printed apart, with the same other options, belong together. So a key
   is never printed by itself for a number that the program made up.
9. As many matches have been played as `--played` asked for.

## Other rules
- A win earns 3 points and a draw earns 1. There's no home advantage.
- The table has the columns P, W, D, L, F, A and Pts, and any of them may be smudged.
- Which matches have been played is part of the answer, so a 0–0 draw and an unplayed match count as
  different results.
- Teams are listed in alphabetical order, since their rank would be a clue.
- There are at most five teams. With six, a finished table almost never settles its results.
- No team scores more than six goals in a match, but the solver isn't told that and never needs it.
- A season is thrown away if its whole table doesn't settle the results, or if its smudged table
  would need a guess. Of eight that remain, the one with the liveliest scores and a short key is
  printed.
- A puzzle's number stands for the same puzzle in later builds, since its key may be printed a month
  after it.
- The page is as wide as A4, and as long as it needs to be.
