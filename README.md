# All Lines to the Sneeze

Halfway through the vow, the bride is about to sneeze, and it has taken years to arrange. This
command invents her town, and draws a transit map, as SVG, of how each speck reached her nose.

Five lines run in to the terminus, Ah: Pollen, Dust and three others. Each station is a place with a
dated memory, and says what carried the speck onward. The fare zones are the phrases of the vow, and
one thin line leads out to Bless You. Under the map are a journey planner and the family histories.

## Running it

    stet build -o sneeze

    ./sneeze --out town.svg
    ./sneeze --seed 4 > town.svg
    ./sneeze --seed 4 --vow "I, [bride], take you, [groom], in all weathers, for as long as" -o town.svg
    ./sneeze --seed 4 --text

- Each run invents a new town. Its seed is on the map as "Map No.", and `--seed` draws it again.
- `--vow` is as much of the vow as she gets through. It's split at its punctuation, or only at `|`
  and line breaks if it has any. `[bride]` and `[groom]` become the couple's names.
- A full stop doesn't end a phrase when it closes Mr, Mrs, Ms, Dr, Rev or St, spelt just so, or a
  word that's only initials, such as "M." or "J.R.". A lone "I." does end one. This is a guess, and
  it's wrong in "Plan B. Always". `|` overrides it, as in "Plan B.|Always".
- A word that's too wide for its zone is broken after a hyphen, a dash or a pause, or else is set
  smaller. Only a stretch of over 30 characters without any of those is cut. Chinese and Japanese
  may break between characters.
- `--text` tells the same story in plain words. Its first line gives the map's number, and its last
  lines show how the vow is split into zones.

The map is a poster, about 2,800 pixels wide, so open it in a browser and wander about. Most take
under a second to make. The exit code is 2 for a wrong option, and 1 if the map can't be saved.

## For a real couple
Find a map whose story you like, and then put in the names, the town and the dates.

    ./sneeze --seed 21 --name bride=Siobhán --name "bride-surname=O'Brien" \
      --name groom=Jean-Luc --name groom-surname=Dupont \
      --town "King's Lynn" --wedding 2027-06 \
      --born bride=1994 --born groom=1994 --born father=1957 -o present.svg

**The rest is still invented, so read it before you give it.** Her father has always died, Grandad
sometimes has, and any year of birth that you don't give is made up. The memories keep their dates
whatever the ages.

- `--name ROLE=NAME` may be repeated. The roles are `bride`, `groom`, `bride-surname`,
  `groom-surname`, `father`, `mother`, `sister`, `niece`, `aunt`, `nana`, `grandad`, `best-man`,
  `neighbour` and `dog`. If a role is given twice, the last wins. Anyone whose invented name you've
  given to someone else gets another, and so does the neighbour's cat.
- `--town NAME` renames the town. A town has up to 40 characters and a name up to 30, in any script.
  Each needs a letter, and can't have a control character. Spare spaces are dropped, and `'` becomes
  `’`.
- `--wedding YYYY-MM` is any month from 1950-01 to 2099-12. The past moves by whole years, so the
  limes still flower in July.
- `--born ROLE=YYYY` puts a year from 1850 to 2099 in Who's Who, and `--wedding` doesn't move it. It
  may be repeated, for `bride`, `groom`, `father`, `mother`, `niece`, `nana` and `grandad`. If a
  role is given twice, the last wins.
- A year that the story can't have is refused, with the reason: a niece who's born after a memory of
  her, say, or a bride who's older than Mother. Give the real `--wedding` and the other person's
  year too, or try another map. Without `--seed`, a town that fits is looked for. NOTES.md has the
  exact rules.
- The bride and groom have to be at least 18 in the year that they meet, which is seven or more
  years before the wedding. So **nobody who marries before 25 fits any map:** leave that year of
  birth out. It's the age that's reached in the wedding's calendar year that counts.

The map's number keeps its story, though stations may move to make room for the names. Very long
names take a few seconds, and may make the sheet larger.

## What's sure
The proofs are about the story and the plan of its map. Reading the options and passing them on is
only tested, and so are the words and the SVG. Only the order of the letters is tested as a
browser draws it, so look at your poster.

**Proved** of every map, whatever names, town, date and years of birth are given
- There are five lines, each for its own speck, with five or six stops. A line starts at its speck's
  source, its memories are in date order, and what carries the speck away from one stop is what
  brings it to the next.
- Pollen starts at the limes, in the month of the first quarrel. Dust starts in the wardrobe, after
  her father has died, and leaves by the jacket.
- The couple's milestones, from meeting to wedding, are in order. Each memory is written for a
  milestone or a part of their life, such as "engaged", and its date falls there. That its words
  suit that time is only tested.
- Nobody is at a stop before they're born, after they've died or while they're at sea, and nobody
  is mourned there while they're alive. Each line's last carrier, and whoever brings it, can come to
  the wedding. Finding who's in a memory is only tested.
- No carrier is used twice, no milestone is told twice, and every memory comes before the wedding
  and before its station was demolished.
- A place is one station, however many lines visit it. The lines are linked from stop to stop and on
  to Ah, and the only other link leads out to Bless You. So lines that share a place share its
  station, and no line is linked to a place that its story doesn't visit.
- Putting a real couple into a story keeps its lines, stops, memories, carriers and closures. The
  wedding is in the given month, and each given birth is in its given year. All the other dates move
  by the same whole number of years, to bring the invented wedding as near to that month as it can
  come without passing it.
- Both of the couple are at least 18 in the year that they meet.
- A year of birth is refused if it's after the wedding or that person's death. It's also refused
  unless it leaves Father and Mother older than the bride and the niece, and Nana and Grandad older
  than the groom. Only `--born` can make a story be refused. Apart from the couple's meeting,
  nothing proves that people are old enough for their memories, and with `--born` they may not be.
- There are as many fare zones as phrases, and each has room for the height of its words. No zone is
  deeper than the one outside it, and if there are several, the outermost is deeper than the
  innermost. That each has the right phrase is only tested, and so is where its words are broken.

The compiler also checks that a map is made from its seed and options alone, with no clock, file or
fresh random number.

**Checked on every run,** which would stop before it drew a map that failed
- Each track runs unbroken between its two stations, and keeps off every other station. Each label
  has room for its rows.
- No label, district name or river name touches a track, a station or another of them, and the strip
  that holds the vow is kept clear too. Tracks meet only at a station of both.
- Each station's name is nearer to its own ring than to any other, Ah's included. Ah's own name,
  which is inside its ring, is only tested.
- Each memory is in its season.

These checks take words as a box and a track as its middle line. It's proved, to the whole pixel,
that the checks for touching and for nearness let nothing wrong through. That the words are drawn in
their boxes, and that there's room for a track's width, is only tested.

**Only tested**
- That Who's Who prints the family's dates, and that no memory's words contradict them.
  src/histories.tests reads both, and knows a memory's subject by a list of phrases.
- That no memory keeps a carrier for longer than there is between its stops. That too is known by a
  list of phrases.
- That nobody with an invented year of birth is too young for their memory, again by a list of
  phrases, and that no "he" or "his" in Who's Who seems to mean a woman.
- That `--born` is read rightly, keeps to the least ages in NOTES.md, and refuses no year that fits.
  src/births.tests judges each year from the finished text. That it changes nothing on the poster
  but Who's Who is tested by test/births.py.
- That the SVG shows what was planned. test/maps.py reads finished maps, and checks their names,
  rings, crossings, dates and zones with geometry of its own, on vows of up to 6,500 phrases.
- That the SVG tells the same story as `--text`, and crosses out just the demolished stations.
  test/stories.py compares the labels, tracks, arrows, planner, histories, banner and zones.
- The number of interchanges and closed stations, the river's course, the splitting of the vow, its
  order in the zones and which way it runs, that the vow doesn't change the town, and that the
  number on a map or in its text draws it again.
- That given names are tidied or refused, reach every sentence, and displace an invented name that's
  the same, and that they leave the built-in vow and its splitting alone.
- That long names are whole, and stay inside Ah's ring, the banner, the panels and their zones.
  test/couples.py reads such posters, and allows each ten seconds.
- That the vow's words are broken only where they may be. src/zones.tests tries generated vows.
- That Hebrew and Arabic names, and the words around them, are in their right order. test/reading.py
  asks Chromium where it draws each character, and is skipped if there's no Chromium.
- That old numbers keep their stories. slow/towns.py tries maps 0 to 399, and the gate doesn't run
  it.
- That a town is found at all, and room in it for given names. Each search goes on until it has one.

That the sentences make sense together in other ways rests on how they're written, as
src/scenes.stet describes. Text is measured by built-in widths, and not by the viewer's fonts.

## The code
The story is in `family`, `scenes`, `journey`, `routes` and `story`. The map is planned by
`network`, `layout`, `river`, `scenery` and `zones`, checked by `clearance` and `chart`, and drawn
by `drawing`, `legend` and `poster`. Words are set by `lettering`, `pieces` and `direction`. A real
couple is put in by `particulars`, `naming` and `births`.
