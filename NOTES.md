# Notes

## Open questions about the spec
- **What gives a score an upper limit?** A table with one solution limits every score, so that
  sentence of the spec would add nothing if any argument counted. It's read strictly here: for any
  two teams, the goals that one scored or the goals that the other conceded stay readable. That holds
  even for teams that haven't met, since the solver doesn't know that yet.

## Rules that must always hold
1. Exactly one set of results fits what I can read in the table, and it's the one in the key.
2. No two teams meet twice, and no team plays itself.
3. The goals scored add up to the goals conceded.
4. Every score has a readable total that it can't go above.
5. The smudging goes as far as it can: one more smudge would break rule 1 or rule 4.
6. Each step of the key follows from the table and the steps before it, and the key reaches every
   result.
7. The puzzle doesn't give away what's under a smudge.
