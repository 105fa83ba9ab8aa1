#!/bin/sh
# Runs the built program, $PROGRAM, in an empty folder.
set -e

"$PROGRAM" --seed 1 > printed.svg
"$PROGRAM" --seed 1 --out saved.svg
cmp printed.svg saved.svg
grep -q 'class="smudge"' saved.svg

"$PROGRAM" --help | grep -q usage
