# Notes

## Open questions about the spec
None.

## Rules that must always hold
1. Exactly one set of results fits what can be read in the table and any given results, and it's the
   one in the key. It's the results file's season, or has as many played matches as `--played` asked
   for.
2. No two teams meet twice, no team plays itself, and the goals scored add up to the goals conceded.
3. Every score has a readable total that it can't go above. That's meant strictly: for any two teams,
   even if they haven't met or their result is given, the goals that one scored or the goals that the
   other conceded can be read.
4. The smudging goes as far as it can: one more smudge would break rule 1 or rule 3. With `--results`,
   and only then, it also stops where one more smudge would need a guess.
5. Only played matches are given, and none needlessly: with only the others, even the whole table
   couldn't be solved by the key's kinds of step. So none is given if the whole table is enough.
6. Each step of the key follows from the table, the given results and the earlier steps that it cites.
   The steps announce each match that isn't given, once.
7. The key's table is exactly what the key's results add up to, and its unmarked entries are exactly
   those that can be read in the puzzle.
8. Nothing above the fold, or in a file made with `--show puzzle`, gives away the number under a
   smudge or any result but the given ones. A result is a match's score, or that it wasn't played. That
   goes for a hint too.
9. A hint is true, and follows from what a reader can see in the puzzle.
10. A number gives the same page with the same options, in later builds too, since a key may be printed
    a month after its puzzle. The order of a results file's lines, or of a line's teams, makes no
    difference.
11. `--show` and `--hint` don't change the table, the given results or the key, so a puzzle and a key
    that are printed apart belong together. A key is never printed by itself for a number that the
    program made up.
12. A puzzle by itself, with any hint, fits one sheet of A4, which is 794 by 1123 pixels.
13. Every valid results file makes a puzzle, within ten seconds.
14. One team never becomes two through case, spaces, punctuation or invisible characters. Case goes by
    Unicode's usual pairs.
15. A line with a score or `v` is only skipped if its first word is nothing but `#` signs.

## Other rules
The league:
- A win earns 3 points and a draw earns 1. There's no home advantage.
- The table has the columns P, W, D, L, F, A and Pts, and any of them may be smudged.
- Which matches have been played is part of the answer, so a 0–0 draw and an unplayed match count as
  different results.
- Teams are listed in alphabetical order, since their rank would be a clue.
- No invented team scores more than six goals in a match, but the solver isn't told that.
- An invented season is thrown away if its whole table doesn't settle the results, or if its smudged
  table would need a guess. Of eight that remain, the one with the liveliest scores and a short key is
  printed.

A results file:
- A line ends at a line feed, a carriage return, a vertical tab, a form feed, U+0085, U+2028 or U+2029.
  CRLF is one ending. A byte-order mark is skipped wherever it stands, as in two files that were joined.
- Any of Unicode's white space parts words. A score has a hyphen or an en dash, and only a small `v`
  means not played.
- Any line that starts with `#`, even indented, is a comment, unless rule 15 has it refused. So `#March`
  is a comment, and `#1 Club 3-0 Oak` is refused. `Team #1` is a valid name.
- A name has something visible in it, and no control characters. The marks that change the direction of
  text count as those, since they could turn a score round. So do U+FFFE and U+FFFF, which an SVG file
  can't hold.
- A name's length is counted in code points, so an accent that's typed apart from its letter counts as
  one. Two names that differ only in how an accent was typed are alike.
- The invisible characters are Unicode's default ignorable ones, and punctuation is what Unicode calls
  so. That takes in `&`, `#` and `@`, but not symbols such as `+`, `´` or emoji. Two names that are
  nothing but punctuation are alike.
- If two names are alike, the line at fault is the first with the second spelling.

The page:
- Nothing overlaps, even with five teams and the longest names. No type in the key or in a hint is
  smaller than the steps'.
- The key's table stands above its steps, with the puzzle's clubs, rows and columns in the same order,
  and a note that explains its asterisks. It adds at most 40 pixels to the key.
- Names from a results file are printed whole, as typed, with one space between words. In the puzzle's
  half a long one is set smaller or wrapped. In the key it's only wrapped, which may lengthen the key
  by any amount.
- A name runs in the direction of its first letter, or from left to right if it has none. Each score is
  still the right way round.
- In a step's heading, a name gets no ’s if it already ends in an apostrophe (' or ’), or in one and
  then s or S. Invisible characters after that don't count.
- The puzzle's introduction says if any results are given. In the key's grid they're in bold.

A hint:
- It reads "Hint:" and then its step's sentences, word for word, without the number or the heading. It
  stands under the puzzle's grid, and wraps within the margins.
- A step cites another even if only its "→" line does, so it isn't a hint.
- It may give a limit ("won at most 1 game"), a goal difference, who won or drew a match, or one side's
  goals.
