# Recover the Match Scores

Makes a puzzle for a club newsletter. It plays an invented tournament, which may be unfinished, and
smudges the league table for as long as the scores can still be recovered. The SVG page has the
damaged table, a blank results grid and, below a fold, a key that's written out step by step:

> **Dale’s wins.** Dale won 2 games in all [3] and didn’t score against Combe [2]. So they beat Amble
> and Birch.

Every puzzle can be solved without guessing.

## Running it

    stet build                                # writes tmp/main
    tmp/main -o page.svg                      # a new puzzle for four teams, with its key
    tmp/main --teams 5 --played 10 > hard.svg # five teams, whose season is over

    tmp/main --seed 12 --show puzzle -o this-month.svg
    tmp/main --seed 12 --show key -o next-month.svg

| Option | What it sets | Default |
|-|-|-|
| `--teams N` | how many teams there are, from 3 to 5 | 4 |
| `--played N` | how many matches have been played, which the puzzle doesn't say | two thirds or more |
| `--seed N` | the puzzle's number, which is printed on the page | a new one |
| `--show` | `both`, `puzzle` or `key` | `both` |
| `-o FILE` | where to save the page | standard output |

The same `--seed`, `--teams` and `--played` make the same puzzle again. Five teams can take a few
seconds. The exit code is 2 for a wrong option, and 1 if the page can't be saved.

## What's proved
These hold for every puzzle that's made (src/puzzle.stet and src/league.stet):
- The results fit every entry that can be read, and no other results do, however high their scores.
- No two teams meet twice, and no team plays itself.
- The goals scored in those results add up to the goals conceded.
- Every score is limited by a total that can be read.
- Smudging any one more entry would let other results fit, or leave a score without such a total.

## What's only tested
- What a match adds to each column, which the proofs take as their definition.
- The key: each step follows from the table and earlier steps, its sentences are true, and it ends at
  the results.
- The page: it shows the puzzle that was made, with a blank grid and no number under a smudge.
  test/read_the_page.py solves printed tables by its own search, and checks their keys against that.
- That a puzzle is found at all. Seasons are played until one will do.
