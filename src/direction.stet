// Which way a text is read. A viewer can turn a Hebrew or Arabic word round by itself, but it has
// to be told which end a row starts at, and where a name that goes the other way begins and ends.
import unicode

// These are Unicode's invisible codes. What's between `opening` and `closing` counts as one word
// that goes this way, and `mark` counts as one letter.
pub table Direction | opening: Str | mark: Str {
  from_left         | "\u{202a}"   | "\u{200e}"
  from_right        | "\u{202b}"   | "\u{200f}"
}

const closing = "\u{202c}"

// Unicode keeps these blocks for scripts that are written from the right.
fn is_in_right_to_left_block(char: Char) -> Bool {
  Int(char) is 0x590..=0x8ff | 0xfb1d..=0xfdff | 0xfe70..=0xfeff | 0x10800..=0x10fff
    | 0x1e800..=0x1efff
}

fn has_letter(text: Str, direction: Direction) -> Bool {
  text.chars.any(char => {
    unicode.is_letter(char) and is_in_right_to_left_block(char) == (direction == :from_right)
  })
}

// The way that all of its letters go. It's none if they differ, or there aren't any.
pub fn of_letters(text: Str) -> Direction? {
  [only] = Direction.all.filter(direction => has_letter(text, direction)) else return none
  only
}

// The way that most of its words go. A tie goes to the right, since [bride] and [groom] are in
// Latin letters whatever the vow's language.
pub fn of_most_words(text: Str) -> Direction {
  words = unicode.words(text).filter(word => word.chars.any(unicode.is_letter))
  from_right = words.count(word => has_letter(word, :from_right))
  if from_right > 0 and 2 * from_right >= words.size { :from_right } else { :from_left }
}

// A phrase goes the way that all its letters do. But names alone can't turn it to the right.
pub fn of_phrase(phrase: Str, usual: Direction, names: [Text]) -> Direction {
  own = of_letters(phrase) else return usual
  ways = ways_of_names(phrase, :from_left, names)
  is_only_names = unicode.char_indices(phrase)
    .all(((at, char)) => ways[at] is not none or not unicode.is_letter(char))
  if is_only_names { usual } else { own }
}

// The way that a character draws the numbers and punctuation beside it.
fn pull(char: Char) -> Direction? {
  if is_in_right_to_left_block(char) or char == '\u{200f}' { return :from_right }
  if unicode.is_letter(char) or char == '\u{200e}' { :from_left } else { none }
}

fn goes_against(char: Char, way: Direction) -> Bool { pull(char) is some(own) and own != way }

// For each byte that's in a name, the way that the name's first letter goes. Names with nothing
// that goes against `way` are left out.
fn ways_of_names(text: Str, way: Direction, names: [Text]) -> List<Direction?> {
  var ways = List<Direction?>.filled(text.size, none)
  contrary = names.filter(name => name.chars.any(char => goes_against(char, way)))
  for name in contrary.sorted_by(name => name.size) {
    first = name.chars.first_where(unicode.is_letter) else panic("a name has a letter")

    // A vow's apostrophes are as they were typed.
    for spelling in [name, name.replace("’", "'")] {
      var at = 0
      while text[at..].find_bytes(spelling) is some(skipped) {
        at += skipped + spelling.size
        for i in at - spelling.size..at { ways[i] = pull(first) }
      }
    }
  }

  ways
}

// Adds the codes that keep each name in its own order, and the rest going `way`. The rows are cut
// from `text`, perhaps through a name, and a viewer sets each of them by itself.
pub fn marked(rows: [Text], text: Str, way: Direction, names: [Text]) -> List<Text> {
  ways = ways_of_names(text, way, names)
  var at = 0
  rows.map(row => {
    at += (text[at..].find_bytes(row) else panic("the rows are cut from the text")) + row.size
    marked_row(row, way, ways[at - row.size..at])
  })
}

fn marked_row(row: Str, way: Direction, ways: [Direction?]) -> Text {
  var text = "", at = 0
  for run in ways.chunks_by(own => own) {
    part = row[at..at + run.size]
    at += run.size
    if run[0] is some(own) {
      text.add("{own.opening}{part}{closing}")
      if not runs_on(row[at..], way, ways[at..]) { text.add(way.mark) }
    } else {
      text.add(part)
    }
  }

  text
}

// Whether what follows a name is read along with it: a surname, or more of a vow in its script.
fn runs_on(rest: Str, way: Direction, ways: [Direction?]) -> Bool {
  for (at, char) in unicode.char_indices(rest) {
    if ways[at] is not none { return rest[..at] is " " | "-" }
    if pull(char) is some(own) { return own != way }
  }

  false
}

expect of_letters("I do,") == :from_left and of_letters("כן, 100") == :from_right
expect of_letters("אני Ada") is none and of_letters("1, 2") is none
expect of_most_words("Emeka, אהובי") == :from_right and of_most_words("I take יוסי") == :from_left
expect of_most_words("1, 2") == :from_left
expect of_phrase("דן!", :from_left, ["דן"]) == :from_left
expect of_phrase("כן, דן!", :from_left, ["דן"]) == :from_right
expect of_phrase("Tom!", :from_right, ["Tom"]) == :from_left
expect marked(["Tom (1957)"], "Tom (1957)", :from_left, ["Tom", "דן"]) == ["Tom (1957)"]

expect marked(["to בן", "דן’ 2"], "to בן דן’ 2", :from_left, ["בן דן’"])
  == ["to \u{202b}בן\u{202c}\u{200e}", "\u{202b}דן’\u{202c}\u{200e} 2"]
