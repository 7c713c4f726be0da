import unicode
import ./geometry { Point }
import ./long_names { longest, spell_out }
import ./marks { is_visible }

test "the zones spell out the vow, tighten toward Ah, and keep their captions in the aisle" (
  lengths: List<u8>,
) {
  phrases = Phrases.of(lengths.map(length => "W{"o w".repeat(Int(length) % 40)}")) else return
  zones = plan(phrases, :from_left, [])
  expect zones.size == phrases.size and zones[0].inner == 0
  expect zones[zones.size - 1].outer >= usual_depth
  for i, zone in zones {
    written = zone.caption.rows.map(row => row.text).join(" ")
    expect written.trim_prefix("ZONE {i + 1} ") == phrases[phrases.size - 1 - i]
    expect zone.caption.height < zone.outer - zone.inner
    corner = Point { x: zone.caption.width / 2, y: -ground.aisle_end - zone.inner }
    expect corner.x <= ground.aisle.x.high and corner.x + corner.y <= ground.aisle.sum.high
    if i > 0 {
      expect zone.inner == zones[i - 1].outer
      expect zone.outer - zone.inner >= zones[i - 1].outer - zones[i - 1].inner
    }
  }

  if zones.size > 1 {
    expect zones[zones.size - 1].outer - zones[zones.size - 1].inner > zones[0].outer
  }
}

expect tightening([500, 800, 500], 30) == [510, 820, 830]

test "twenty phrases fit without enlarging the sheet much" {
  zones = plan(List.filled(20, "for better,"), :from_left, [])
  expect zones[19].outer <= usual_depth * 11 / 10
}

test "a long name keeps its words whole, even at the narrow end of the aisle" {
  name = each(longest)
  phrase = each("{name}", "and {name}’s,", "私は{name}を夫とし")
  written = plan([phrase], :from_left, [name])[0].caption
  expect written.width <= ground.aisle_width(0)
  if name == "W".repeat(30) and not phrase.contains("’s") {
    expect written.rows.any(row => row.text.contains(name)) and written.rows[1].style.size == 7
  } else {
    expect written.rows[1].style.size >= 12
  }

  expect spell_out(written.rows[1..].map(row => row.text), phrase, name)
}

// Whatever is made of these can only be broken where one ends and the next begins.
table Piece  | start: Str | letter: Str | end: Str {
  hyphenated | ""         | "n"         | "-"
  dashed     | ""         | "W"         | "—"
  ranged     | ""         | "e\u{301}"  | "–"
  listed     | ""         | "ж"         | ","
  trailing   | "l'"       | "o"         | "..."
  bracketed  | "("        | "m"         | "!)"
  quoted     | "“"        | "o"         | ",”"
  numbered   | "1,"       | "0"         | "x;"
  french     | ""         | "é"         | " ! "
  spaced     | ""         | "a"         | ". "
  korean     | ""         | "한"        | "…"
  arabic     | ""         | "ب"         | "،"
  hanzi      | "永"       | ""          | "、"
  closed     | "誓"       | ""          | "。」"
  opened     | "「の"     | ""          | "」？"
}

fn Piece.spelled(self, length: u8) -> Text {
  room = 30 - @start.char_count() - @end.char_count()
  "{@start}{@letter.repeat(1 + Int(length) % room)}{@end}"
}

// How much of the text has been written by the end of each part.
fn ends(parts: [Text]) -> List<Int> {
  var total = 0
  parts.map(part => {
    total += part.replace(" ", "").size
    total
  })
}

test "no piece of up to 30 characters is cut, in any zone, and every row fits" (
  phrases: List<List<(Piece, u8)>>,
) {
  pieces = phrases
    .filter(phrase => not phrase.is_empty())
    .map(phrase => phrase.map(((piece, length)) => piece.spelled(length)))
  vow = Phrases.of(pieces.map(phrase => "{phrase.join("").trim()}")) else return
  for i, zone in plan(vow, :from_left, []).reversed() {
    rows = zone.caption.rows.filter(row => row.style.face == :italic).map(row => row.text)
    expect rows.join("").replace(" ", "") == vow[i].replace(" ", "")
    expect ends(rows).all(end => ends(pieces[i]).has(end))
    expect zone.caption.width <= ground.aisle_width(zone.inner)
  }
}

test "Chinese and Japanese are broken between characters, but not before what closes them" {
  ending = each("。", "、", "！？", "」", "。』", "……", "——", ",", "）", "”")
  phrase = "{each("誓", "の", "ン").repeat(each(1..20))}{ending}".repeat(2)
  rows = plan([phrase], :from_left, [])[0].caption.rows[1..]
  expect rows.all(row => row.style.size == 24 and not ending.contains(row.text.first_bytes(3)))
}

fn innermost(phrase: Str) -> List<Text> {
  plan([phrase], :from_left, ["Jean-Luc"])[0].caption.rows[1..].map(row => row.text)
}

expect innermost("mine—\"unconditionally\"") == ["mine—", "\"unconditionally\""]
expect innermost("my-very-own-Jean-Luc.") == ["my-very-own-", "Jean-Luc."]
expect innermost("inconditionnellement ! »") == ["inconditionnellement ! »"]

expect innermost("incondizionatamente . . . . . . . .")
  == ["incondizionatamente . . .", ". . . . ."]

test "a piece of over 30 characters is cut to fit, but keeps its last letter with its stop" {
  rows = innermost("{"o".repeat(each(30..70))}.")
  expect rows.size > 1 and rows.all(row => row.starts_with("o"))
}

test "any phrase is written in full, and fits its zone" (words: List<Text>, marks: List<u8>) {
  var text = ""
  for i, word in words {
    separators: List<Text> = ["", "-", "「", " ! ", "Jean-Luc", "דן’", "。".repeat(31)]
    text.add(word + separators[if marks.get(i) is some(mark) { Int(mark) % 7 } else { 0 }])
  }

  phrase = unicode.words(text).join(" ")
  if phrase.is_empty() { return }
  written = plan([phrase], :from_left, ["Jean-Luc", "דן’"])[0].caption
  rows = written.rows.filter(row => row.style.face == :italic)
  expect visible(rows.map(row => row.text).join("")) == visible(phrase)
  expect written.width <= ground.aisle_width(0) and rows.all(row => row.style.size >= 6)
}

fn visible(text: Str) -> List<Char> { text.chars.filter(is_visible) }
