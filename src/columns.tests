import unicode

const plain = Style { face: :sans, size: 10, colour: "#000" }

fn wrap(text: Str, max_width: Int, kept_whole: [Text] = []) -> List<Text> {
  Column { style: plain, max_width, kept_whole }.fill_by_characters(breaks.words(text)).rows
}

fn wrap_evenly(text: Str, max_width: Int, kept_whole: [Text] = []) -> List<Text> {
  Column { style: plain, max_width, kept_whole }.wrap_prose(text)
}

expect wrap("to have and to hold", 55) == ["to have and", "to hold"]
expect wrap_evenly("to have and to hold it", 90) == ["to have and", "to hold it"]
expect wrap("mmmmm", 20) == ["mm", "mm", "m"]

test "wrapping loses nothing, and no row is too wide" (words: List<Text>, extra: u8) {
  text = unicode.words(words.join(" ")).join(" ")
  max_width = 10 + Int(extra) + 1
  rows = wrap(text, max_width)
  expect rows.join("").replace(" ", "") == text.replace(" ", "")
  expect rows.all(row => plain.width(row) <= max_width)
}

expect wrap("to Wilhelmina’s, then", 30, ["Mary Wilhelmina"]) == ["to", "Wilhelmina’s,", "then"]

expect wrap("Abercrombie-Wolstenholme", 90, ["Abercrombie-Wolstenholme"])
  == ["Abercrombie-", "Wolstenholme"]

expect wrap("我也愛子龍", 40, ["愛子", "子龍"]) == ["我也", "愛子龍"]

test "a name isn't broken for another that it only seems to overlap" {
  expect wrap("花子山田太郎", 50, ["花子", "山田太郎", "子山"]) == ["花子", "山田太郎"]
  expect wrap("私は山田太郎", 40, ["は山", "山田太郎"]) == ["私は", "山田太郎"]
  expect wrap("山田太郎(花子)", 50, ["山田太郎", "(花子)"]) == ["山田太郎", "(花子)"]

  (bride, groom) = ("WW[,<,[,]|&.]&-..]]|W", "WWmm💍WmW💍💍💍W💍m")
  expect wrap(bride + groom, 130, [bride, groom, "WW |,["]) == [bride, groom]
}

test "a name's word is whole up to 15 characters, and is broken to fit beyond that" {
  (short, long) = ("W".repeat(15), "W".repeat(16))
  expect wrap(short, 50, [short]) == [short]
  expect wrap(long, 50, [long]).all(row => plain.width(row) <= 50)
  expect wrap(short.repeat(3), 50, [short]) == [short, short, short]
}

test "a name is whole wherever it falls in text with no spaces" (before: u8, after: u8, extra: u8) {
  text = "{"誓".repeat(Int(before))}山田花子{"誓".repeat(Int(after))}"
  rows = wrap_evenly(text, 11 + Int(extra), ["山田花子"])
  expect rows.join("") == text and rows.any(row => row.contains("山田花子"))
  expect rows.all(row => plain.width(row) <= 11 + Int(extra) or row == "山田花子")
}

// U+0D4E and the space after it are one character, which is wider than the two were apart.
expect wrap("a\u{d4e} ii", 19) == ["a\u{d4e} i", "i"]
