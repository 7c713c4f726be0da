#!/bin/sh
# Tries the built program, $PROGRAM, in an empty folder.
set -e

"$PROGRAM" --seed 7 > printed
"$PROGRAM" --seed 7 --out saved
cmp printed saved

# A map's number should go on drawing that map. Change this sum only with a change that's meant to
# show, since reordering two random draws is enough to give every seed another town.
test "$(cksum < printed)" = "4137287820 99597"

"$PROGRAM" --help | grep -q usage
