#!/bin/sh
# Tries the built program, $PROGRAM, in an empty folder.
set -e

"$PROGRAM" --seed 7 > printed
"$PROGRAM" --seed 7 --out saved
cmp printed saved
"$PROGRAM" --help | grep -q usage
