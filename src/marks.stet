// Tells a vow's words from its punctuation.
import unicode

pub fn is_visible(char: Char) -> Bool {
  not char.is_space() and not unicode.is_default_ignorable(char)
}

// Numbers and symbols, such as a heart, count as words.
pub fn is_in_word(char: Char) -> Bool { is_visible(char) and not is_punctuation(char) }

pub fn is_outside_word(char: Char) -> Bool { not is_in_word(char) }

pub fn has_word(text: Str) -> Bool { text.chars.any(is_in_word) }

pub fn is_punctuation(char: Char) -> Bool { unicode.category(char).label.starts_with("P") }

// The first and last code points of each range of them, in order.
const terminal_marks: List<Int> =
  unicode.property_ranges("Terminal_Punctuation") else panic("Unicode has this property")

pub fn is_pause(char: Char) -> Bool {
  char is '…' | '—' or terminal_marks.chunks(2).any(range => range[0] <= Int(char) <= range[1])
}

pub fn is_closer(char: Char) -> Bool {
  unicode.category(char) is :close_punctuation | :final_punctuation
}

// Whether this is only punctuation that belongs to the word before it. French puts a space there.
pub fn is_loose(word: Str) -> Bool { word.chars.all(char => is_pause(char) or is_closer(char)) }

// These scripts are written with no spaces. Unicode gives no one script to the marks in their own
// blocks, such as the ー that lengthens a vowel.
pub fn is_chinese_or_japanese(char: Char) -> Bool {
  unicode.script(char) is :han | :hiragana | :katakana | :bopomofo
    or Int(char) is 0x3000..=0x30ff | 0xff61..=0xff9f
}

// A pause has no script, but one that's as wide as those characters, such as ，, needs no space
// either. Korean letters and emoji are this wide too, though their pauses do need one.
pub fn is_full_width(char: Char) -> Bool { unicode.char_width(char) == 2 }

// Whether the nearest character of a word is Chinese or Japanese, on either side of a place. Only
// what `may_come_between` is looked past.
pub fn is_beside_chinese_or_japanese(
  before: Str,
  after: Str,
  may_come_between: fn(Char) -> Bool,
) -> Bool {
  either_side(before, after, may_come_between).any(is_chinese_or_japanese)
}

// A pause between two digits, as in "1,000" or "3:30", is no place for a break of any kind.
pub fn is_in_number(before: Str, after: Str, may_come_between: fn(Char) -> Bool) -> Bool {
  either_side(before, after, may_come_between).count(unicode.is_digit) == 2
}

fn either_side(before: Str, after: Str, may_come_between: fn(Char) -> Bool) -> List<Char> {
  last = unicode.split_suffix_where(before, may_come_between).0.last_bytes(4).char_list().last()
  first = after.chars.first_where(char => not may_come_between(char))
  [last, first].filter_map(side => side)
}
