# Notes

## Open questions about the spec
None.

## Rules that must always hold
1. Every line is a journey: its memories are in order, and whatever carries the speck away from one
   stop is what brings it to the next, until it reaches Ah.
2. The lives never contradict each other. Nobody turns up before they're born, after they've died or
   while they're at sea, nothing happens for the first time twice, and nobody visits a place that
   has been demolished. The memories agree with the dates in the family histories.
3. Lines meet only at a place that both of their stories visit, and there they always do.
4. Every name can be read: no track, station or other name touches it. A station's name is nearer
   to its own ring than to any other, Ah's included, from the name itself to the ring's edge.
   Whatever names are given, no words are cut short or run out of Ah's ring, the banner, a panel or
   the sheet. A name's word of up to 15 characters, given or invented, is never broken across rows.
5. The Pollen Line starts under the lime trees, at the first quarrel. The Dust Line starts in her
   late father's wardrobe, and leaves by the borrowed jacket. One thin line leaves Ah, for Bless
   You.
6. The fare zones give the whole vow, in order, and tighten toward Ah.
7. The same seed and options always give the same map, and `--text` tells that map's story. The
   number that it prints draws that story, and the phrases that it lists are that map's zones, in
   order.
8. A station is marked closed if it has been demolished, and otherwise it isn't.
9. People note a map's number to get their town again. Stations and labels may move between
   versions, but at least 19 in 20 of maps 0 to 399 keep their town and story.
10. `--name`, `--town`, `--wedding` and `--born` never change which story a map number tells: its
    lines, stops, memories, carriers, closures and built-in vow. A name never changes where the vow
    is split.
11. `--wedding` moves every other invented date by the same whole number of years.
12. An invented name never equals a given one, or another invented one.
13. A year of birth that was given is the one that's shown. It changes no other date, and nothing on
    the poster but Who's Who.
14. On every map that's drawn, both of the couple are at least 18 in the year that they meet.
15. Wherever a name or a town is drawn, it reads as in its own script, with its own marks at the
    right ends. The English words, years and punctuation around it keep their order from the left.
    A first name and surname that both run from the right do so together.
16. In any zone, a word that's too wide for a row may break after its own hyphen, dash or pause. A
    piece between those, of up to 30 characters with its closing punctuation, is never cut, and the
    phrase is set smaller instead. Chinese and Japanese may break between characters, but not before
    closing punctuation.

## Other rules
- Each line has five or six stops before Ah. A map has three or four interchanges, and up to five
  closed stations, which the specks still call at.
- A station's name is always at the head of its label, above its dates and memories.
- An interchange has one sentence for each of its lines, since they pass it at different times.
- A thing may change hands between stops: the brown suitcase may come from Lost Property and later
  hold Mother's veil.
- The ferry, the ford, the bridge and the boathouse are always beside the river.
- A supplied vow is kept whole, as the part that she gets through. The built-in vows break off by
  themselves.
- The vow doesn't change the town. A vow with no words is refused, and so is one that isn't UTF-8.
  Numbers and symbols count as words, and punctuation and invisible characters don't.
- A pause in the vow is any script's comma, colon, full stop or the like, or … or —. It keeps its
  closing quotes and brackets, and needs a space after it, unless it's Chinese or Japanese.
- A pause, or a run of them, is Chinese or Japanese if it has a full-width mark, or such a character
  on either side. Quotes and brackets may come between, but not a space. It then ends a phrase just
  as ， does, even after a lone word. Titles, initials and numbers are still kept whole, and a … or
  — that opens a phrase doesn't end it.
- A title or initials may be in quotes or brackets, and an initial may be any script's capital.
  Another pause after one, as in "Dr.," or "B...", still ends the phrase.
- When a vow is split at its punctuation, a lone word between commas stays with the phrase before
  it, and a run of more than ten words is divided evenly, even through a name. Loose punctuation, as
  in ". . .", gets a zone to itself only if it's set apart by `|` or line breaks.
- A control character in the vow is shown as U+FFFD, in the text as on the map.
- A line break before or after the whole vow doesn't count, so it's still split at its punctuation.
- A long vow is set smaller, without zone numbers. If it still doesn't fit, the whole sheet grows.
- The town's language is English. A vow can be in any script, but the widths of letters other than
  Latin ones are estimated, so they may be drawn a little stretched.
- A phrase runs the way that its letters do, so Hebrew and Arabic are read from the right. One with
  letters of both kinds, such as a name, runs the way that most of the vow's words do. In that
  count, `[bride]` and `[groom]` are one word each, read from the left, whatever names are given.
  A phrase that's only Hebrew or Arabic names also runs the way that the vow does.
- A name with letters of both kinds runs the way that its first letter does. In a vow, a name runs
  on into any words in its own direction that follow it, and a Latin name keeps its order in a
  Hebrew or Arabic phrase. A name that's only typed in the vow, and not given, is an ordinary word.
- In a name or a town, any of Unicode's spaces counts as a space. A tab or a line feed is a control
  character, even at an end, and so are the codes that embed, override or isolate a direction.
  Joiners are allowed. An invisible letter doesn't count as a letter.
- A wrong `--name` or `--born` is refused even if a later one gives that role again. But only the
  last year for a role has to fit the story.
- A given year that doesn't fit the story is refused. Nobody is too old, so a year fits unless it
  would have someone:
  - born after the wedding, or after their own death
  - under 3 in a memory that has them or something of theirs, the wedding's memories included
  - under 18 in the year that they meet, if they're the bride or the groom
  - less than 12 years older for each generation, by the years in Who's Who. Father and Mother are
    one above the bride and two above the niece, and Nana and Grandad are two above the groom.
- Only the year of a birth is given, so an age is the one that's reached in that calendar year.
- With `--born` and no `--seed`, the new town is one that the years fit. They're refused if none of
  the towns that are tried will do.
- The two surnames can clash like any other names, but the town can't, and nor can the name of a
  place, such as Madame Odile's. Accents count in a clash.
- The cat goes by Bishop. If any role is given that name, it goes by Canon, or by another free name
  if that's given too.
- A name's longer word is broken only if it doesn't fit a row, and at a hyphen if it has one. In a
  zone, rule 16 covers it too. A hyphen in a name that's kept whole doesn't end a piece.
- A piece of over 30 characters is cut wherever a row is full, but its last letter keeps its
  punctuation. A letter and its accents count as one character.
- In a zone, an opening quote or bracket stays with what follows it. Up to three closing marks that
  are spaced from their word, as in "toujours !", stay with that word.
- Names, the town's included, are found in a vow by their spelling. If two seem to overlap, with no
  space between them, and won't fit a row together, it's the longer that's kept whole.
- The banner sets a given town in capitals, as it does an invented one.
- Long names are set smaller where they wouldn't fit the banner, Ah's ring or a zone. If the labels
  have no room, all their memories are set smaller, and the whole sheet grows to make up for it.
- With other names, a map keeps its river's name and its districts, though they may move. No
  station is moved out of the zones. `--town` and `--wedding` move nothing.
