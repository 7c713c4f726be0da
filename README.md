# All Lines to the Sneeze

Halfway through the vow, the bride is about to sneeze, and it has taken years to arrange. This
command invents her town, and draws a transit map, as SVG, of how each speck reached her nose.

Five lines run in to the terminus, Ah: Pollen, Dust and three others. Each station is a place with a
dated memory, and says what carried the speck onward. The fare zones are the phrases of the vow, and
one thin line leads out to Bless You. Under the map are a journey planner and the family histories.

## Running it

    stet build -o sneeze

    ./sneeze --out town.svg
    ./sneeze --seed 4 > town.svg
    ./sneeze --seed 4 --vow "I, [bride], take you, [groom], in all weathers, for as long as" -o town.svg
    ./sneeze --seed 4 --text

- Each run invents a new town. Its seed is on the map as "Map No.", and `--seed` draws it again.
- `--vow` is as much of the vow as she gets through. It's split at its punctuation, or only at `|`
  and line breaks if it has any. `[bride]` and `[groom]` become the couple's names.
- `--text` tells the same story in plain words.

The map is a poster, about 2,800 pixels wide, so open it in a browser and wander about. Most take
under a second to make. The exit code is 2 for a wrong option, and 1 if the map can't be saved.

## What's sure

**Proved**
- A journey starts at its speck's source, its memories are in date order, and what carries the speck
  away from one stop is what brings it to the next.
- Nobody counts as being about town before they're born, after they've died or while they're at sea,
  and nobody counts as dead while they're alive.
- Each fare zone is given at least the depth that's asked for its name, and none is deeper than the
  one outside it.

**Checked on every run,** which would stop before it drew a map that failed
- Each memory agrees with the family's dates and comes before its station was demolished. No carrier
  is used twice, no milestone is told twice, and each line's last carrier can come to the wedding.
- No label, district name or river name touches a track, a station or another of them, and the strip
  that holds the vow is kept clear too. Tracks meet only at a station of both. It's proved that
  shapes which pass these two tests share no point that they shouldn't.

**Only tested**
- That the SVG shows what was checked. test/maps.py reads finished maps, and checks their names,
  crossings, dates and zones with geometry of its own, on vows of up to 6,500 phrases.
- Where Pollen and Dust start, that a shared place is one station, the river's course, the legend,
  the splitting of the vow, and that a seed repeats.
- That a town is found at all. The search starts again until it has one.

That the sentences make sense together rests on how they're written, as src/scenes.stet describes.

## The code
The story is in `family`, `scenes`, `journey`, `routes` and `story`. The map is planned by `network`,
`layout`, `river`, `scenery` and `zones`, checked by `clearance` and `chart`, and drawn by `drawing`,
`legend` and `poster`.
