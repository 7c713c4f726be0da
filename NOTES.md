# Notes

## Open questions about the spec
None.

## Rules that must always hold
1. Every line is a journey: its memories are in order, and whatever carries the speck away from one
   stop is what brings it to the next, until it reaches Ah.
2. The lives never contradict each other. Nobody turns up before they're born, after they've died or
   while they're at sea, nothing happens for the first time twice, and the memories agree with the
   dates in the family histories.
3. Both of the couple are at least 18 in the year that they meet, and a year of birth that would
   make either younger is refused. They may be under 18 in a memory from before they meet.
4. A station is marked closed just if it has been demolished, and nobody visits it after that.
5. Lines meet only at a place that both of their stories visit, and there they always do.
6. The Pollen Line starts under the lime trees, at the first quarrel. The Dust Line starts in her
   late father's wardrobe, and leaves by the borrowed jacket. One thin line leaves Ah, for Bless
   You.
7. The fare zones give the whole vow, in order, and tighten toward Ah.
8. Every name can be read: no track, station or other name touches it. A station's name is nearer
   to its own ring than to any other, Ah's included, from the name itself to the ring's edge.
   Whatever names are given, no words are cut short or run out of Ah's ring, the banner, a panel or
   the sheet.
9. A word is broken across rows only if it's too wide for one, and only where these allow.
   - A name's word of up to 15 characters, given or invented, is never broken. A longer one is
     broken at a hyphen if it has one. If two names seem to overlap, with no space between them, and
     won't fit a row together, it's the longer that's kept whole.
   - In a zone, a word may break after its own hyphen, dash or pause, but not at a hyphen in a name
     that's kept whole. A piece between those, of up to 30 characters with its closing punctuation,
     is never cut, and the phrase is set smaller instead. A longer piece is cut wherever a row is
     full, but its last letter keeps its punctuation. A letter and its accents are one character.
   - In a zone, Chinese and Japanese may break between characters, but not before closing
     punctuation. An opening quote or bracket stays with what follows it. Up to three closing marks
     that are spaced from their word, as in "toujours !", stay with that word.
10. Words run the way that their script does, so Hebrew and Arabic are read from the right.
    - Wherever a name or a town is drawn, it keeps its own order, with its marks at the right ends,
      and the words, years and punctuation around it keep theirs. One with letters of both kinds
      runs the way that its first letter does. A first name and surname that both run from the right
      do so together, and in a vow a name runs on into any words in its direction that follow it.
    - A phrase with letters of both kinds, or with only Hebrew or Arabic names, runs the way that
      most of the vow's words do. In that count, `[bride]` and `[groom]` are one word each, read
      from the left, whatever names are given.
11. The same seed and options always give the same map, and `--text` tells that map's story. The
    number that it prints draws that story, and the phrases that it lists are that map's zones, in
    order.
12. People note a map's number to get their town again. Stations and labels may move between
    versions, but at least 19 in 20 of maps 0 to 399 keep their town and story.
13. `--name`, `--town`, `--wedding` and `--born` never change which story a map number tells: its
    lines, stops, memories, carriers, closures and built-in vow.
    - A name never changes where the vow is split.
    - `--wedding` moves every other invented date by the same whole number of years.
    - A year of birth that was given is the one that's shown. It changes no other date, and nothing
      on the poster but Who's Who.
14. An invented name never equals a given one, or another invented one.

## Other rules
### The map
- A map has three or four interchanges, and up to five closed stations. An interchange has one
  sentence for each of its lines, since they pass it at different times.
- A station's name is at the head of its label, above its dates and memories.
- A thing may change hands between stops: the brown suitcase may come from Lost Property and later
  hold Mother's veil.
- The ferry, the ford, the bridge and the boathouse are always beside the river.
- The town's language is English, and the banner sets its name in capitals.

### The vow
- The built-in vows break off by themselves, and nothing is cut from a supplied one.
- A vow with no words is refused, and so is one that isn't UTF-8. Numbers and symbols count as
  words, and punctuation and invisible characters don't.
- A pause is any script's comma, colon, full stop or the like, or … or —. It keeps its closing
  quotes and brackets, and ends a phrase if a space follows. One inside a number doesn't count.
- A pause, or a run of them, needs no space if it has a full-width mark, or a Chinese or Japanese
  character on either side. Quotes and brackets may come between, but not a space. It then ends a
  phrase just as ， does, even after a lone word, unless it's a … or — that opens the phrase.
- A title or initials keep their full stop in any script's text, and in quotes or brackets. An
  initial may be any script's capital. Another pause after one, as in "Dr.," or "B...", ends the
  phrase.
- When a vow is split at its punctuation, a lone word between commas stays with the phrase before
  it, and a run of more than ten words is divided evenly, even through a name. Loose punctuation, as
  in ". . .", gets a zone to itself only if it's set apart by `|` or line breaks.
- A line break before or after the whole vow doesn't count, so it's split at its punctuation.
- Only a line feed is a line break. Tab, vertical tab, form feed, carriage return and U+0085 count
  as spaces. The other control characters below U+0020, and U+FFFE and U+FFFF, are shown as U+FFFD,
  in the text as on the map. U+007F and the rest of U+0080 to U+009F are passed on as they are.
- A long vow is set smaller, without zone numbers. If it still doesn't fit, the whole sheet grows.
- A vow can be in any script, but the widths of letters other than Latin ones are estimated, so
  they may be drawn a little stretched.

### A real couple
- In a name or a town, any of Unicode's spaces counts as a space. A tab or a line feed is a control
  character, even at an end, and so are the codes that embed, override or isolate a direction.
  Joiners are allowed. An invisible letter doesn't count as a letter.
- The two surnames can clash like any other names, but the town can't, and nor can the name of a
  place, such as Madame Odile's. Accents count in a clash.
- The cat goes by Bishop. If any role is given that name, it goes by Canon, or by another free name
  if that's given too.
- Names, the town's included, are found in a vow by their spelling. One that's only typed in the
  vow, and is nobody's on the map, is an ordinary word, and so is the cat's.
- A wrong `--name` or `--born` is refused even if a later one gives that role again. But only the
  last year for a role has to fit the story.
- An age is the one that's reached in that calendar year. Nobody is too old, so a given year that
  keeps rule 3 fits the story unless it would have someone:
  - born after the wedding, or after their own death
  - under 3 in a memory that has them or something of theirs, the wedding's memories included
  - less than 12 years older for each generation, by the years in Who's Who. Father and Mother are
    one above the bride and two above the niece, and Nana and Grandad are two above the groom.
- With `--born` and no `--seed`, the years are refused if they fit none of the towns that are tried.
- Long names are set smaller where they wouldn't fit the banner, Ah's ring or a zone. If the labels
  have no room, all their memories are set smaller, and the whole sheet grows to make up for it.
- With other names, a map keeps its river's name and its districts, though they may move. No
  station is moved out of the zones. `--town` and `--wedding` move nothing.
