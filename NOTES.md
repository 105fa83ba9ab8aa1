# Notes

## Open questions about the spec
None.

## Rules that must always hold
1. Exactly one set of results fits what I can read in the table and any given results, and it's the
   one in the key. With `--results`, it's my file's.
2. No two teams meet twice, and no team plays itself.
3. The goals scored add up to the goals conceded.
4. Every score has a readable total that it can't go above. That's meant strictly: for any two teams,
   even if they haven't met, the goals that one scored or the goals that the other conceded can be read.
   That goes for a given result too.
5. The smudging goes as far as it can: one more smudge would break rule 1 or rule 4. With `--results`,
   and only then, it also stops where one more smudge would need a guess.
6. Each step of the key follows from the table, the given results and the earlier steps that it cites.
   The steps announce each match that isn't given, once.
7. The puzzle doesn't give away what's under a smudge, or any result but the given ones. None of that
   appears above the fold, or anywhere in a file made with `--show puzzle`. That goes for a hint too.
8. A puzzle and a key that are printed apart, with the same other options, belong together. So a key
   is never printed by itself for a number that the program made up.
9. As many matches have been played as `--played` asked for.
10. The key's table is exactly what the key's results add up to.
11. Its unmarked entries are exactly those that I can read in the puzzle.
12. A puzzle by itself, with any hint, fits one sheet of A4, which is 794 by 1123 pixels.
13. Only played matches are given, and none needlessly: with only the others, even the whole table
    couldn't be solved by the key's kinds of step. So none is given if the whole table is enough.
14. Every valid results file makes a puzzle, within ten seconds.
15. The same matches and number give the same page, in later builds too, whatever the order of the
    lines or of a line's teams. So does an invented puzzle's number, with the same options.
16. A hint is true, and follows from what a reader can see in the puzzle.
17. A number gives the same table, given results and key with or without `--hint`.
18. One team never becomes two through case, spaces, punctuation or invisible characters. Case goes by
    Unicode's usual pairs, so the Turkish `Işık` and `IŞIK` are two teams.
19. A line with a score or `v` is only skipped if its first word is nothing but `#` signs.

## Other rules
- A win earns 3 points and a draw earns 1. There's no home advantage.
- The table has the columns P, W, D, L, F, A and Pts, and any of them may be smudged.
- Which matches have been played is part of the answer, so a 0–0 draw and an unplayed match count as
  different results.
- Teams are listed in alphabetical order, since their rank would be a clue. My own are sorted by
  their names in lower case, by code point.
- There are at most five teams. With six, a finished table almost never settles its results.
- No invented team scores more than six goals in a match, but the solver isn't told that and never needs it.
- An invented season is thrown away if its whole table doesn't settle the results, or if its smudged
  table would need a guess. Of eight that remain, the one with the liveliest scores and a short key is
  printed. My own season is never thrown away.
- A puzzle's number stands for the same puzzle in later builds, since its key may be printed a month
  after it.
- The number doesn't include the options. The key's table is what shows a mix-up.
- The key has the whole table above its steps, with the puzzle's clubs, rows and columns in the same
  order. An entry that was smudged has an asterisk, which survives a black-and-white photocopy, and a
  note says so.
- A key or a whole page is as wide as A4, and as long as it needs to be. But nearly every four-team
  key fits one sheet, so the table may make a key at most 40 pixels longer than it was without one.
- No type in the key's grid or table is smaller than the steps', and nothing overlaps, even with five
  teams and the longest names.
- A team can't play itself in a results file. Any of Unicode's white space parts words, and a `#` may
  be indented. Only a small `v` means not played.
- A name's 24 characters are code points, so an accent that's typed apart from its letter counts as one.
- The invisible marks that change the direction of text count as control characters, since they could
  turn a score round. So do U+FFFE and U+FFFF, which an SVG file can't hold.
- Names that differ only in whether an accent was typed apart from its letter are refused as alike too.
- Punctuation is what Unicode calls so. That takes in `&`, `#` and `@`, but not symbols such as `+`,
  `´` or emoji. Two names that are nothing but punctuation are alike.
- `-o` may not name the results file, since the season would be lost. That's refused with exit 2.
- My own names are printed whole, as typed, with one space between words. In the puzzle's half a long
  one is set smaller or wrapped. In the key it's only wrapped, which may lengthen the key by any
  amount. A word is only broken if it's too wide for a line by itself.
- Everywhere on the page, a name runs in the direction of its first letter, or from left to right if it
  has none. Each score is still the right way round. Invisible marks around the name see to both.
- In a step's heading, a name gets no ’s if it already ends in an apostrophe (' or ’), or in one and
  then s or S. Invisible characters after that don't count.
- A given result is written in the puzzle's grid, and the introduction says so. In the key's grid it's
  in bold with the word "given", and a step that uses it says "(given)".
- `--hint` prints "Hint:" and the sentences of the key's earliest step that cites no other and keeps
  rule 7, word for word, without its number or heading. With no such step, it's "Hint: none this time."
- A hint never states a smudged entry's number, a match's score, or that a match wasn't played. A step
  that does, as in "Dale took 6 points. So they won 2 games.", is passed over. A hint may give a limit
  ("won at most 1 game"), a goal difference, who won or drew a match, or one side's goals.
- A step cites another even if only its "→" line does, so it's not a hint.
- A hint stands under the puzzle's grid and above any fold. It wraps within the margins, in type no
  smaller than the steps'. `--hint` changes nothing with `--show key`.
