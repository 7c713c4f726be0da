import ./seeded { family_of }

fn split(vow: Str) -> Text { (phrases(vow) else panic("it has words")).join("/") }

expect split("I, Ada, take you, Tom, for better; for worse.")
  == "I, Ada,/take you, Tom,/for better;/for worse."

expect split("He said “stay.” I stayed 1,000 days") == "He said “stay.”/I stayed 1,000 days"
expect split("Mr. Cole, my dear | I do\nI do\r\n") == "Mr. Cole, my dear/I do/I do"
expect split("a b c d e f g h i j k l") == "a b c d e f/g h i j k l"
expect split("病める時も、健やかなる時も") == "病める時も、/健やかなる時も"
expect split("for better, for worse\n") == "for better,/for worse"
expect split("Yes") == "Yes"
expect phrases("") is none and phrases(" | \n\t") is none

test "every word is kept, in order, and no phrase is blank" (words: List<Text>, marks: List<u8>) {
  var vow = ""
  for i, word in words {
    separators: List<Text> = [" ", ", ", ". ", "、", "\n", "|"]
    vow.add(word + separators[if marks.get(i) is some(mark) { Int(mark) % 6 } else { 0 }])
  }

  parts = vow.split_in(ascii_set("|\n")).map(part => unicode.words(part).join(""))
  expected = parts.filter(part => not part.chars.all(unicode.is_default_ignorable)).join("")
  if phrases(vow) is some(found) {
    expect found.join("").replace(" ", "") == expected
    expect found.all(phrase => not unicode.trim(phrase).is_empty())
  } else {
    expect expected.chars.all(char => {
      unicode.is_default_ignorable(char) or unicode.category(char).name.ends_with("punctuation")
    })
  }
}

test "a vow can name the couple" {
  couple = family_of(1)
  expect spoken(["I, [bride],", "[sobs] take [groom]"], couple)
    == ["I, {couple.called(:bride)},", "[sobs] take {couple.called(:groom)}"]
}

expect split("I do . . . I think . . . yes") == "I do . . ./I think . . ./yes"
expect phrases("...") is none and phrases("\u{200b}") is none

table Token  | spelling: Str | is_word: Bool = false | is_visible: Bool = true {
  word       | "love"        | true
  number     | "2"           | true
  emoji      | "💍"          | true
  kanji      | "誓"          | true
  space      | " "           | false                 | false
  zero_width | "\u{200b}"    | false                 | false
  order_mark | "\u{feff}"    | false                 | false
  selector   | "\u{fe0f}"    | false                 | false
  spaced_dot | " . "
  comma      | ", "
  wide_stop  | "。"
  dash       | " — "
  bracket    | "("
  guillemet  | " »"
  rule       | " - - - - - - - - - - - "
}

fn spelled(tokens: [Token]) -> Text { tokens.map(token => token.spelling).join("") }

test "a vow is refused just if it has no word, and each phrase has one" (tokens: List<Token>) {
  found = phrases(spelled(tokens))
  expect (found is not none) == tokens.any(token => token.is_word)
  kept = found else return
  for phrase in kept {
    expect Token.all.any(token => token.is_word and phrase.contains(token.spelling))
  }
}

test "a vow that's split by hand keeps just the parts that can be seen" (parts: List<List<Token>>) {
  found = phrases(parts.map(part => spelled(part) + "|").join(""))
  expect (found is not none) == parts.any(part => part.any(token => token.is_word))
  if found is some(kept) {
    expect kept.size == parts.count(part => part.any(token => token.is_visible))
  }
}

expect split("सुख में। दुख में।") == "सुख में।/दुख में।"
expect split("„Ja, ich will.“ Und du?") == "„Ja,/ich will.“/Und du?"
expect split("« Je le veux. » Et toi ?") == "« Je le veux. »/Et toi ?"
expect split("『誓います。』（はい。）") == "『誓います。』/（はい。）"
expect split("כן.\u{200f} לנצח") == "כן.\u{200f}/לנצח"

// A word before a pause, with and without each kind of quote or bracket around the two.
test "a phrase ends at any script's pause, and keeps what closes it" {
  pause = each(";", "!", "…", "؟", "؛", "۔", "।", "॥", "։", "።", "។", "။", " ?", "\u{202f}!")
  (open, close) = each(("", ""), ("[", "]"), ("„", "“"), ("‹", "›"), ("»", "«"), ("« ", " »"))
  phrase = unicode.words("{open}yes{pause}{close}").join(" ")
  expect split("{open}yes{pause}{close} {open}yes{pause}{close}") == "{phrase}/{phrase}"
}

test "a wide pause needs no space, and keeps what closes it but not what opens" {
  pause = each("。", "、", "，", "．", "：", "；", "！", "？")
  (open, close) = each(("", ""), ("「", "」"), ("『", "』"), ("（", "）"), ("《", "》"), ("“", "”"))
  phrase = "{open}誓う{pause}{close}"
  expect split(phrase + phrase) == "{phrase}/{phrase}"
}

test "a mark inside a number isn't a pause" {
  number = each("1,000", "3:30", "2.5", "１，０００", "３：３０", "２．５")
  expect split("at {number} sharp") == "at {number} sharp"
}

test "a name between commas stays with the phrase before it" {
  comma = each(",", "،")
  expect split("take you{comma} Tom{comma} for ever") == "take you{comma} Tom{comma}/for ever"
}

expect split("I, Jane M. Smith, take you, Dr. John Q. Cole, here at St. Mary's, to be my husband.")
  == "I,/Jane M. Smith,/take you,/Dr. John Q. Cole,/here at St. Mary's,/to be my husband."

expect split("So do I. Rev. J.R. Cole knows it. Mr. and Mrs. Cole at last. Plan B. Always")
  == "So do I./Rev. J.R. Cole knows it./Mr. and Mrs. Cole at last./Plan B. Always"

expect split("Plan B.|Always, [groom]. Always") == "Plan B./Always, [groom]. Always"

// Words with a full stop after them, and whether it only marks them as shortened.
table Stopped | spelling: Str | is_short: Bool = false {
  mr          | "Mr."         | true
  mrs         | "Mrs."        | true
  ms          | "Ms."         | true
  dr          | "Dr."         | true
  rev         | "Rev."        | true
  st          | "St."         | true
  two_titles  | "Rev.Dr."     | true
  initial     | "M."          | true
  initials    | "J.R.R."      | true
  i_first     | "I.M."        | true
  i_last      | "J.I."        | true
  accented    | "É."          | true
  combined    | "E\u{301}."   | true
  cyrillic    | "Ж."          | true
  pronoun     | "I."
  lower_title | "dr."
  upper_title | "MR."
  unlisted    | "Prof."
  longer      | "Revs."
  ordinal     | "1St."
  lower       | "a."
  digit       | "2."
  capitals    | "OK."
  degree      | "Ph.D."
  unstopped   | "J.RR."
  shouted     | "DON'T."
  ampersand   | "R&B."
  uncased     | "誓."
  trailing    | "B..."
  bracketed   | "(B)."
}

test "a full stop ends a phrase unless it closes a title or initials" {
  word = each(Stopped.all)
  (open, close) = each(
    ("", ""),
    ("to ", ""),
    ("to—", ""),
    ("to,", ""),
    ("(", ")"),
    ("to—“", "”"),
    ("« ", " »"),
    ("\u{200e}", "\u{200e}"),
  )

  start = "{open}{word.spelling}{close}"

  // A pause before a Chinese character ends a phrase of its own.
  first = if word == :uncased { start.replace("—", "—/").replace(",", ",/") } else { start }
  expect split("{start} Cole") == if word.is_short { "{first} Cole" } else { "{first}/Cole" }
}

test "another pause after a title or initials still ends the phrase" {
  word = each(Stopped.all.filter(word => word.is_short)).spelling
  pause = each(",", ";", "!", "…", ".", " .", "),")
  expect split("to {word}{pause} for ever") == "to {word}{pause}/for ever"
}

expect split("誓います。Dr. Cole") == "誓います。/Dr. Cole"
expect split("私はJ. Cole") == "私はJ. Cole"

expect split("我愿意……永远爱你——直到永远。") == "我愿意……/永远爱你——/直到永远。"
expect split("我愿意。……永远爱你") == "我愿意。……/永远爱你"
expect split("我愿意,永远爱你") == "我愿意,/永远爱你"

table Side | spelling: Str | is_unspaced: Bool = true {
  hanzi    | "永远"
  hiragana | "ずっと"
  long     | "ハニー"
  narrow   | "ﾊﾆｰ"
  latin    | "always"      | false
  tag      | "[groom]"     | false
  number   | "100"         | false
  korean   | "영원히"      | false
  emoji    | "💍"          | false
}

test "any pause splits as ， does if Chinese or Japanese is on either side, and else needs a space" {
  (before, after) = (each(Side.all), each(Side.all))
  pause = each("…", "……", "—", "——", ",", ".", "...", "!?", ";", ":", "،", "।", "…—")
  (open, close) = each(("", ""), ("「", "」"), ("“", "”"), ("(", ")"))
  (first, second) = ("{open}{before.spelling}{pause}{close}", "{open}{after.spelling}{close}")
  is_split = before.is_unspaced or after.is_unspaced
  expect split(first + second) == if is_split { "{first}/{second}" } else { first + second }
}

test "a whole Chinese or Japanese vow is split as it would be with ， for each pause" (
  parts: List<(Side, Bool)>,
) {
  pause = each(",", "…", "——", "。……", "…。")
  var vow = "我"
  for (side, is_spaced) in parts {
    vow.add(if side.is_unspaced { "，{side.spelling}" } else { "，{side.spelling}，我" })
    if is_spaced { vow.add("， 我") }
  }

  expect split(vow.replace("，", pause)) == split(vow).replace("，", pause)
}

test "beside Chinese or Japanese, a full stop still doesn't end a title or initials" {
  word = each(Stopped.all)
  start = "{each("", "私は")}{word.spelling}"
  expect split("{start}田中") == if word.is_short { "{start}田中" } else { "{start}/田中" }
  expect split("{start},田中") == "{start},/田中"
}

test "a … that opens a vow or a phrase doesn't end it" {
  opening = each("…", "……", "「……", "——")
  expect split("{opening}誓います") == "{opening}誓います"
}

expect split("はい。「……誓う」") == "はい。/「……誓う」"
expect split("[bride]。……[groom]") == "[bride]。……/[groom]"
expect split("愛を1,000年と2.5日") == "愛を1,000年と2.5日"
