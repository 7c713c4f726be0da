# Reviews

## 2027-01-07, at ca3fd44

### What was tried
- 1,850 posters, read back with the checks in test/: 1,000 invented, 600 with everyday names in
  several scripts, and 250 with names at their limit. None failed, and none took 4 seconds. On 60
  more, `--town` and `--wedding` moved nothing.
- Every memory, read against the others and the family's dates.
- `--born` in wrong forms, at its limits, with very young and very old people, and without `--seed`.
- Vows in several languages, with odd punctuation and line ends, and of up to 130,000 bytes.
- Saving through a link and a dangling link, to a folder and to a full standard output, and being
  refused over an old file. Nothing was lost.
- Posters with Hebrew and Arabic names, in Chromium. No font here has Chinese or an Indian script,
  so those weren't looked at.

### Bugs, worst first
**1. After a Hebrew or Arabic name, Who's Who shows a dead man's years backward.**

    sneeze --seed 21 --wedding 2027-06 --name bride-surname=כהן --name grandad=يوسف \
      --born father=1957 --born grandad=1938 -o map.svg

- Right: from left to right, "Father was Walter", the surname, and "(1957–2022)", and likewise
  "(1938–2025)" after Grandad's name. Names may be in any script, the sentences are English, and a
  given year of birth has to be the one that's shown (NOTES.md, rules 2 and 13).
- Seen in Chromium: "Father was Walter (2022–1957)" and then the surname, and "Grandad (2025–1938)"
  and then his name. Each seems to die before he's born, and Father's years split his name in two.
- It also happens when both of Father's names are in Hebrew. The SVG's source has the years in
  order, so it only shows in a viewer. "(b. 1996)" is drawn rightly.

**2. An ordinary long word in the vow's last phrase is chopped at any letter, with no hyphen.** With
`--seed 4`, these are the rows of zone 1, with / between them:

| `--vow` | Zone 1 |
|-|-|
| `I, [bride], take you, [groom], and will love you—unconditionally.` | and will love / you—unconditional / ly. |
| `I take you, to be my partner-in-crime-forever` | to be my / partner-in-crime-fo / rever |
| `Io, [bride], prometto di amarti incondizionatamente.` | prometto di amarti / incondizionatament / e. |
| `Я обещаю любить тебя, самоотверженно.` | самоотверженн / о. |
| `Yo, [bride], prometo amarte incondicionalmente.` | prometo amarte / incondicionalmente / . |
| `我愿意，永远爱你直到永远。` | 永远爱你直到永远 / 。 |

- Right: each word is whole, or broken at its own dash or hyphen, and a full stop stays with its
  word. No written rule covers a vow's words, but these name a zone, the spec says that every name
  stays readable, and nobody would give such a poster as a present.
- Seen: the rows above, with no warning, and `--text` shows the phrase whole. The Spanish one, in
  Chromium, has its full stop alone on a row in a nearly empty zone.

**3. Half of the control characters in a vow aren't replaced.** This one is minor.

    sneeze --seed 4 --text --vow "$(printf 'it\302\222s \177 \001')"

- Right: three U+FFFD. NOTES.md says "A control character in the vow is shown as U+FFFD, in the text
  as on the map." U+0092 is what a curly apostrophe becomes when Windows text is converted wrongly.
- Seen: only U+0001 is replaced. U+0092 and U+007F go into the text and the SVG as they are.

### For the owner to decide
- **A bride of 24 can be shown as a child in a hotel room with a grown man.** With `--seed 91
  --wedding 2027-06 --born bride=2003`, Cleo (b. 2003) and Tom (b. 1992) "settled who had the window
  side with pillows" at the Hotel Splendide in January 2017. That memory is on 24 of maps 0 to 149.
  The first quarrel is always seven to nine years before the wedding, so anyone who marries at 24 or
  younger was courting before 18. NOTES.md accepts this, and README.md warns that they may have met
  as children, but the program says nothing. Should it refuse, or warn?
- A groom of 21 is at sea at 14: `--seed 21 --wedding 2027-06 --born groom=2006`.
- Nobody is too old, so a slip of the finger isn't caught. `--seed 21 --wedding 2027-06 --born
  nana=1850` has her at the wedding at 177.
- In a vow, a lone carriage return or Unicode's line separator, U+2028, counts as a space and not as
  a line break. So a vow that's pasted with those loses its lines.

## 2027-01-07, a second review, at a904d70
The code hasn't changed since the review above, so its three bugs still stand.

### What was tried
- 1,500 runs with names, towns and vows made of awkward characters: joiners, emoji, combining marks,
  brackets and overlapping names. Ten vows were refused for having no words. The other posters were
  well-formed XML and passed the checks in test/maps.py, and none took over 6 seconds.
- The ticket's promises, against a build of 6d82dc0, from before `--born`. About 300 of those
  posters were compared, and were the same to the byte. Of 600 random sets of births, 160 were
  refused, and the other 440 changed only years in Who's Who.
- The cases in examples.jsonl and ticket.jsonl, by exit code and printed output, and slow/towns.py.
  All pass, with 396 of 400 maps keeping their story.
- Every row's drawn width, measured in Chromium, on seven posters in Latin, Cyrillic, Greek, Hebrew
  and Arabic letters, and emoji. No row's box is more than 10 pixels out.
- Odd seeds, missing values and repeated options. Saving to a named pipe, to /dev/stdout, over a
  private file, and six times at once. All were sound.
- Whole vows of an ordinary length, and the largest with given names. Only a contrived one was slow:
  `[bride]` 18,000 times with no spaces, and a name of 30 Chinese characters, took 20 seconds.

### Bugs, worst first
**1. A Hebrew name that ends in an apostrophe is drawn with it at the other end.**

    sneeze --seed 4 --name bride=לילי --name "bride-surname=מרקוביץ'" -o map.svg

- Right: the mark is at the left of the surname, after its last letter. It's part of the spelling,
  and makes Markovitz into Markovich. Many surnames end so, and a name may be in any script.
- Seen in Chromium: the banner has no mark on the surname, and one at the right of her first name,
  before its first letter. So both of her names are misspelt. The SVG's source is in order. This is
  akin to bug 1 above, but needs no years.

**2. In a Chinese or Japanese vow, … and — don't end a phrase.**

    sneeze --seed 4 --text --vow '我愿意……永远爱你——直到永远。'

- Right: three zones, "我愿意……", "永远爱你——" and "直到永远。". NOTES.md says that … and — are
  pauses, and that a pause needs no space after it in Chinese and Japanese.
- Seen: one zone. `誓います…永遠に` isn't split either. An ellipsis even cancels the full stop before
  it, so `我愿意。……永远爱你` is one zone. So is `我愿意,永远爱你`, with an ASCII comma.

**3. On a map with no `--name`, `--town` or `--wedding`, the vow can break one of the couple's names
in two.**

    sneeze --seed 4 --vow 'I take you, my one-and-only—[groom].' -o map.svg
    sneeze --seed 4 --vow '我永远永远爱你[groom]。' -o map.svg

- Right: "Tom" is whole, as it is if `--town Ely` is added. By rule 4 of NOTES.md, "a name's word of
  up to 15 characters is never broken across rows", and the spec has every name stay readable.
- Seen: zone 1 has "one-and-only—To / m." and "我永远永远爱你T / om。", also with `--born`. A comment
  in src/poster.stet allows this, to keep published maps the same, but NOTES.md and README.md don't.
  The last ticket also wanted those maps unchanged, so the owner may prefer to change the rule.

**4. The cat keeps its invented name when that's given to someone real.** This one is minor.

    sneeze --seed 4 --text --name neighbour=Bishop

- Right: the cat has another name. Rule 12 says "An invented name never equals a given one", and
  Bishop is a common surname.
- Seen: "Mrs Bishop’s cat was found asleep on the hymn books, leading a second life under the name
  of Bishop." The cat also keeps it with `--name groom=Bishop`.

**5. A name that ends in a full stop gets a second one at the end of a sentence.** This is minor
too, and no written rule covers it.

    sneeze --seed 8 --name bride=A.J. -o map.svg

- Right: "but Owen was looking at A.J."
- Seen: "but Owen was looking at A.J..", on the poster and in `--text`.

### For the owner to decide
- **Left to choose a town, the program often makes a grown bride a child.** In 100 runs of just
  `sneeze --born bride=1994 --text`, she set up home with the groom before 16 in 36, and married at
  16 or 17 in 13. One was map 248553: "Cleo (b. 1994) and Tom (b. 1977) … set up home in July 2003",
  when she's 9 and he's 26. NOTES.md accepts these ages. But unlike the case in the review above,
  the user chose neither the map nor the wedding, and many towns would have suited her. Should the
  search pass over the others?
- An older couple can be refused on account of invented relatives. With `--wedding 2027-06`, none of
  24 runs found a town for `--born bride=1972`, or for `--born groom=1962`. They have to give the
  elders' years too, and then the groom's Nana is at the wedding at 89 or more, alive or not.
- A grown niece is still told as a small child. With `--seed 36 --wedding 2027-06 --born bride=1985
  --born father=1950 --born mother=1952 --born niece=2003`, at 23 she "married her rabbit in the old
  veil, while the grown-ups were discussing hems".
- A whole vow of ordinary length is the smallest print on the poster. One of 155 words made 32
  zones, and a sheet 6,509 pixels wide, with the vow at half the size of the memories. That's fine
  in a browser, but about 6 points on paper 60 cm wide.
- Neither `--help` nor README.md says that a title goes before some names, or that `neighbour` is a
  woman's surname. So there's "Mrs Mr Patel", and "Nana Granny".
- The banner's capitals are English ones, so `--town İzmir` gives İZMIR, and not İZMİR.
