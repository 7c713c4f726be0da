# All Lines to the Sneeze

Halfway through the vow, the bride is about to sneeze, and it has taken years to arrange. This
command invents her town, and draws a poster of it: a transit map of how each speck reached her
nose. You can put in a real couple's names and dates, and give it as a wedding present.

Five lines run in to the terminus, Ah. They are Pollen, Dust and three others. Each station is a
place with a dated memory, and says what carried the speck onward. The fare zones are the phrases of
the vow, and one thin line leads out to Bless You. Under the map are a journey planner and the
family histories, which are headed Who's Who.

## Make a poster
Build the command, and have it save a poster.

    stet build -o sneeze
    ./sneeze --out town.svg

The poster is an SVG picture about 2,800 pixels wide, so open it in a browser and wander about. Most
take under a second to make. Without `--out`, the SVG is printed. The exit code is 2 for a wrong
option, and 1 if the poster can't be saved.

Each run invents a new town, whose number is on the poster as "Map No." Give that number to `--seed`
to draw the town again. Add `--text` to read its story in plain words, which begin with the map's
number and end with how the vow is split into zones.

    ./sneeze --seed 4 --out town.svg
    ./sneeze --seed 4 --text

To use your own vow, give as much of it as she gets through. The tags `[bride]` and `[groom]` become
the couple's names.

    ./sneeze --seed 4 --out town.svg \
      --vow "I, [bride], take you, [groom], in all weathers, for as long as"

- The vow is split into zones at its punctuation, or only at `|` and line breaks if it has any.
- A full stop doesn't end a phrase when it closes Mr, Mrs, Ms, Dr, Rev or St, spelt just so, or a
  word that's only initials, such as "M." or "J.R.". A lone "I." does end one. This is a guess, and
  it's wrong in "Plan B. Always", so write that as "Plan B.|Always".
- A word that's too wide for its zone is broken after a hyphen, a dash or a pause, or else is set
  smaller. Only a stretch of over 30 characters without any of those is cut. Chinese and Japanese
  may break between characters.

## Make one for a real couple
Find a map whose story you like, and then put in the names, the town and the dates.

    ./sneeze --seed 21 --name bride=Siobhán --name "bride-surname=O'Brien" \
      --name groom=Jean-Luc --name groom-surname=Dupont \
      --town "King's Lynn" --wedding 2027-06 \
      --born bride=1994 --born groom=1994 --born father=1957 --out present.svg

**The rest is still invented, so read it before you give it.** Her father has always died, Grandad
sometimes has, and any year of birth that you don't give is made up. The memories keep their dates
whatever the ages.

The map's number keeps its story, though stations may move to make room for the names. Very long
names take a few seconds, and may make the sheet larger.

### Names
Give `--name ROLE=NAME` for each real name, and `--town NAME` for the town. The roles are `bride`,
`groom`, `bride-surname`, `groom-surname`, `father`, `mother`, `sister`, `niece`, `aunt`, `nana`,
`grandad`, `best-man`, `neighbour` and `dog`. If a role is given twice, the last wins.

- Aunt, Nana and Grandad are put before those roles' names, so give `nana=Ivy` for Nana Ivy. The
  `neighbour` is a woman's surname, and Mrs is put before it.
- A name has up to 30 characters and a town up to 40, in any script. Each needs a letter, and can't
  have a control character. Spare spaces are dropped, and `'` becomes `’`.
- A name's own full stop is doubled at the end of a sentence, as in "Owen was looking at A.J..".
- Anyone whose invented name you've given to someone else gets another, and so does the neighbour's
  cat.

### Dates
Give `--wedding YYYY-MM` any month from 1950-01 to 2099-12. The past moves by whole years, so the
limes still flower in July.

Give `--born ROLE=YYYY` to put a year from 1850 to 2099 in Who's Who, where `--wedding` doesn't move
it. The roles are `bride`, `groom`, `father`, `mother`, `niece`, `nana` and `grandad`, and again the
last for a role wins.

- A year that the story can't have is refused, with the reason, such as that a niece would be born
  after a memory of her. Give the real `--wedding` and the other people's years too, or try another
  map. Without `--seed`, the command looks for a town that fits. NOTES.md has the exact rules.
- The bride and groom have to be at least 18 in the year that they meet, which is seven or more
  years before the wedding. So **nobody who marries before 25 fits any map,** and you should leave
  that year of birth out. It's the age that's reached in the wedding's calendar year that counts.
  Either may still be under 18 in a memory from before they meet.

## What's sure
The story and the plan of its map are proved or checked on every run, as below. Reading the options,
the words and the SVG are only tested. Text is measured by built-in widths and not by your fonts,
and only the order of its letters is tested in a browser, so look at your poster.

### Proved of every map
These hold whatever names, town and dates are given.

- **Each line is a journey.** There are five, each for its own speck, with five or six stops. A line
  starts at its speck's source, its memories are in date order, and what carries the speck away from
  one stop brings it to the next. Pollen starts at the limes, in the month of the first quarrel.
  Dust starts in the wardrobe, after her father has died, and leaves by the jacket.
- **The dates agree.** The couple's milestones are in order, and none is told twice. Each memory
  falls in the part of their life that it was written for, before the wedding and before its station
  was demolished. No carrier is used twice.
- **People are only where they can be.** Nobody is at a stop before they're born, after they've died
  or while they're at sea, and nobody living is mourned there. Each line's last carrier, and whoever
  brings it, can come to the wedding. Finding who's in a memory is only tested.
- **Lines share a station just where they share a place.** Each is linked from stop to stop and on
  to Ah, and the only other link leads out to Bless You.
- **A real couple keep the story.** Its lines, stops, memories, carriers and closures stay. The
  wedding and the births are when you say. Every other date moves by the same whole years, which
  bring the invented wedding as near to yours as it can come without passing it.
- **The couple are at least 18 in the year that they meet.** Nothing else proves that people are old
  enough for their memories, and with `--born` they may not be.
- **An impossible birth is refused.** That's one after the wedding or that person's death, or one
  that leaves Father or Mother no older than the bride or the niece, or Nana or Grandad no older
  than the groom. Only `--born` can make a story be refused.
- **The zones tighten toward Ah.** There are as many as there are phrases, and each has room for the
  height of its words. None is deeper than the one outside it, and if there are several, the
  outermost is deeper than the innermost.

The compiler also checks that a map is made from its seed and options alone, with no clock, file or
fresh random number.

### Checked on every run
The command would stop before it drew a map that failed one of these.

- Each track runs unbroken between its two stations, and keeps off the others. Tracks meet only at a
  station of both.
- No label, district name or river name touches a track, a station or another of them, and the strip
  that holds the vow is kept clear. Each label has room for its rows.
- Each station's name is nearer to its own ring than to any other, Ah's included.
- Each memory is in its season.

These checks take words as a box and a track as its middle line. It's proved, to the whole pixel,
that those for touching and for nearness let nothing wrong through.

### Only tested
- **The memories' words** suit their dates, agree with Who's Who, keep no carrier for too long, and
  suit the invented ages. The tests know what a memory says only by lists of phrases. They also
  check that Who's Who prints the family's dates, and that no "he" there seems to mean a woman.
  Other sense rests on how the memories are written, as src/scenes.stet describes.
- **The SVG** shows what was planned, with its words in their boxes, room for each track's width and
  Ah's name in its ring. It tells the same story as `--text`, and crosses out just the demolished
  stations. The river's course and the numbers of interchanges and closures are only tested too.
- **The vow** is split and broken only where it may be, has each phrase in its own zone, and doesn't
  change the town. Vows of up to 6,500 phrases are tried.
- **Given names** are tidied or refused, reach every sentence, displace an invented name that's the
  same, and leave the built-in vow and its splitting alone. Long ones stay whole and in their
  places, and such a poster is allowed ten seconds.
- **Hebrew and Arabic** run the right way, and so do the words around them. The test that asks
  Chromium where it draws each character is skipped if there's no Chromium.
- **Years of birth** are read rightly, keep to the least ages in NOTES.md, are never refused if they
  fit, and change nothing on the poster but Who's Who.
- **A map's number** draws it again, and old numbers keep their stories. The script slow/towns.py
  tries maps 0 to 399, and has to be run by hand.
- **A town is found at all,** with room in it for the given names. Each search goes on until it has
  one.

## The code
To check a change, run `stet prove --thorough` and then `stet test --thorough --scripts`. NOTES.md
has the rules that a change has to keep. These are the main modules in src/.

- The story is made by `people`, `family`, `scenes`, `journey`, `routes` and `story`. The table in
  `people` says what adding a person takes.
- A real couple is put in by `particulars`, `naming` and `births`.
- The vow is split by `vow` and `clauses`, which tell words from punctuation by `marks`.
- The map is searched for by `chart`, with `network`, `layout`, `river` and `scenery`. It's checked
  by `inspection` and `clearance`, and its fare zones are planned by `zones`.
- Words are measured by `lettering`, wrapped by `columns` where `breaks` allows, put in order by
  `direction` and stacked by `blocks`.
- The poster is drawn by `drawing`, `legend` and `poster`, and `--text` is written by `transcript`.
