# Reviews

## 2027-01-07, at ca3fd44

### What was tried
- 1,850 posters, read back with the checks in test/: 1,000 invented, 600 with everyday names in
  several scripts, and 250 with names at their limit. None failed, and none took 4 seconds. On 60
  more, `--town` and `--wedding` moved nothing.
- Every memory, read against the others and the family's dates.
- `--born` in wrong forms, at its limits, with very young and very old people, and without `--seed`.
- Vows in several languages, with odd punctuation and line ends, and of up to 130,000 bytes.
- Saving through a link and a dangling link, to a folder and to a full standard output, and being
  refused over an old file. Nothing was lost.
- Posters with Hebrew and Arabic names, in Chromium. No font here has Chinese or an Indian script,
  so those weren't looked at.

### Bugs, worst first
**1. After a Hebrew or Arabic name, Who's Who shows a dead man's years backward.**

    sneeze --seed 21 --wedding 2027-06 --name bride-surname=כהן --name grandad=يوسف \
      --born father=1957 --born grandad=1938 -o map.svg

- Right: from left to right, "Father was Walter", the surname, and "(1957–2022)", and likewise
  "(1938–2025)" after Grandad's name. Names may be in any script, the sentences are English, and a
  given year of birth has to be the one that's shown (NOTES.md, rules 2 and 13).
- Seen in Chromium: "Father was Walter (2022–1957)" and then the surname, and "Grandad (2025–1938)"
  and then his name. Each seems to die before he's born, and Father's years split his name in two.
- It also happens when both of Father's names are in Hebrew. The SVG's source has the years in
  order, so it only shows in a viewer. "(b. 1996)" is drawn rightly.

**2. An ordinary long word in the vow's last phrase is chopped at any letter, with no hyphen.** With
`--seed 4`, these are the rows of zone 1, with / between them:

| `--vow` | Zone 1 |
|-|-|
| `I, [bride], take you, [groom], and will love you—unconditionally.` | and will love / you—unconditional / ly. |
| `I take you, to be my partner-in-crime-forever` | to be my / partner-in-crime-fo / rever |
| `Io, [bride], prometto di amarti incondizionatamente.` | prometto di amarti / incondizionatament / e. |
| `Я обещаю любить тебя, самоотверженно.` | самоотверженн / о. |
| `Yo, [bride], prometo amarte incondicionalmente.` | prometo amarte / incondicionalmente / . |
| `我愿意，永远爱你直到永远。` | 永远爱你直到永远 / 。 |

- Right: each word is whole, or broken at its own dash or hyphen, and a full stop stays with its
  word. No written rule covers a vow's words, but these name a zone, the spec says that every name
  stays readable, and nobody would give such a poster as a present.
- Seen: the rows above, with no warning, and `--text` shows the phrase whole. The Spanish one, in
  Chromium, has its full stop alone on a row in a nearly empty zone.

**3. Half of the control characters in a vow aren't replaced.** This one is minor.

    sneeze --seed 4 --text --vow "$(printf 'it\302\222s \177 \001')"

- Right: three U+FFFD. NOTES.md says "A control character in the vow is shown as U+FFFD, in the text
  as on the map." U+0092 is what a curly apostrophe becomes when Windows text is converted wrongly.
- Seen: only U+0001 is replaced. U+0092 and U+007F go into the text and the SVG as they are.

### For the owner to decide
- **A bride of 24 can be shown as a child in a hotel room with a grown man.** With `--seed 91
  --wedding 2027-06 --born bride=2003`, Cleo (b. 2003) and Tom (b. 1992) "settled who had the window
  side with pillows" at the Hotel Splendide in January 2017. That memory is on 24 of maps 0 to 149.
  The first quarrel is always seven to nine years before the wedding, so anyone who marries at 24 or
  younger was courting before 18. NOTES.md accepts this, and README.md warns that they may have met
  as children, but the program says nothing. Should it refuse, or warn?
- A groom of 21 is at sea at 14: `--seed 21 --wedding 2027-06 --born groom=2006`.
- Nobody is too old, so a slip of the finger isn't caught. `--seed 21 --wedding 2027-06 --born
  nana=1850` has her at the wedding at 177.
- In a vow, a lone carriage return or Unicode's line separator, U+2028, counts as a space and not as
  a line break. So a vow that's pasted with those loses its lines.
