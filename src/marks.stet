// Tells a vow's words from its punctuation.
import unicode

pub fn is_visible(char: Char) -> Bool {
  not char.is_space() and not unicode.is_default_ignorable(char)
}

// Numbers and symbols, such as a heart, count as words.
pub fn is_in_word(char: Char) -> Bool { is_visible(char) and not is_punctuation(char) }

pub fn has_word(text: Str) -> Bool { text.chars.any(is_in_word) }

pub fn is_punctuation(char: Char) -> Bool { unicode.category(char).label.starts_with("P") }

// The first and last code points of each range of them, in order.
const terminal_marks: List<Int> =
  unicode.property_ranges("Terminal_Punctuation") else panic("Unicode has this property")

pub fn is_pause(char: Char) -> Bool {
  char is '…' | '—' or terminal_marks.chunks(2).any(range => range[0] <= Int(char) <= range[1])
}

pub fn is_closer(char: Char) -> Bool {
  unicode.category(char) is :close_punctuation | :final_punctuation
}

// Whether this is only punctuation that belongs to the word before it. French puts a space there.
pub fn is_loose(word: Str) -> Bool { word.chars.all(char => is_pause(char) or is_closer(char)) }

// These are written with no spaces. Unicode gives no one script to the marks in their own blocks,
// such as the ー that lengthens a vowel.
pub fn is_chinese_or_japanese(char: Char) -> Bool {
  unicode.script(char) is :han | :hiragana | :katakana | :bopomofo
    or Int(char) is 0x3000..=0x30ff | 0xff61..=0xff9f
}

// The nearest character of a word on each side of a place, past any punctuation, if it has one.
pub fn either_side(before: Str, after: Str) -> List<Char> {
  letters = unicode.split_suffix_where(before, char => not is_in_word(char)).0
  sides = [letters.last_bytes(4).char_list().last(), after.chars.first_where(is_in_word)]
  sides.filter_map(side => side)
}
