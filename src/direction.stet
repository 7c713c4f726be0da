// Which way a text is read. A viewer can turn a Hebrew or Arabic word round by itself, but it has
// to be told which end a row starts at.
import unicode

pub type Direction = from_left | from_right

// Unicode keeps these blocks for scripts that are written from the right.
fn is_in_right_to_left_block(char: Char) -> Bool {
  Int(char) is 0x590..=0x8ff | 0xfb1d..=0xfdff | 0xfe70..=0xfeff | 0x10800..=0x10fff
    | 0x1e800..=0x1efff
}

fn has_letter(text: Str, direction: Direction) -> Bool {
  text.chars.any(char => {
    unicode.is_letter(char) and is_in_right_to_left_block(char) == (direction == :from_right)
  })
}

// The way that all of its letters go. It's none if they differ, or there aren't any.
pub fn of_letters(text: Str) -> Direction? {
  [only] = Direction.all.filter(direction => has_letter(text, direction)) else return none
  only
}

// The way that most of its words go. A tie goes to the right, since [bride] and [groom] are in
// Latin letters whatever the vow's language.
pub fn of_most_words(text: Str) -> Direction {
  words = unicode.words(text).filter(word => word.chars.any(unicode.is_letter))
  from_right = words.count(word => has_letter(word, :from_right))
  if from_right > 0 and 2 * from_right >= words.size { :from_right } else { :from_left }
}

expect of_letters("I do,") == :from_left and of_letters("כן, 100") == :from_right
expect of_letters("אני Ada") is none and of_letters("1, 2") is none
expect of_most_words("Emeka, אהובי") == :from_right and of_most_words("I take יוסי") == :from_left
expect of_most_words("1, 2") == :from_left
