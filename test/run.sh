#!/bin/sh
# Tries the built program, $PROGRAM, in an empty folder.
set -e

"$PROGRAM" --seed 7 > printed
"$PROGRAM" --seed 7 --out saved
cmp printed saved

# A map's number should go on drawing that map. Change this sum only with a change that's meant to
# show, since reordering two random draws is enough to give every seed another town.
test "$(cksum < printed)" = "4137287820 99597"

# This one has long names, both directions, and a vow that has to be broken in each of its ways.
"$PROGRAM" --seed 12 --out map.svg --town "תל אביב" \
  --name "bride=Oluwafunmilayo Anastasia Marie" --name groom=Jean-Luc \
  --name "bride-surname=מרקוביץ'" \
  --name neighbour=Cholmondeley-Featherstonehaugh \
  --vow "I, [bride], say|אני לוקחת אותך,|我永远永远爱你[groom]。|my-very-own-[groom], inconditionnellement !"
test "$(cksum < map.svg)" = "425559227 106053"

"$PROGRAM" --help | grep -q usage
