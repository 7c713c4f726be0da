// Cuts a vow after each pause that ends a clause. `Pause.ends_clause` has the rules.
import unicode
import ./marks {
  has_word, is_beside_chinese_or_japanese, is_chinese_or_japanese, is_closer, is_full_width,
  is_in_number, is_in_word, is_loose, is_outside_word, is_pause, is_punctuation, is_visible,
}

pub data Clause { text: Text, ends_in_comma: Bool = false }

// The vow's words have one space between them.
pub fn of(vow: Str) -> List<Clause> {
  var found = List<Clause>(), start = 0
  while closing_pause(vow, start) is some(pause) {
    found.push(Clause { text: vow[start..pause.end], ends_in_comma: pause.ends_in_comma() })
    start = vow.size - pause.after().trim_prefix(" ").size
  }

  if start < vow.size { found.push(Clause { text: vow[start..] }) }
  found
}

// The pause that ends the clause at `start`, unless it runs to the end of the vow without one.
fn closing_pause(vow: Str, start: Int) -> Pause? {
  var at = start, has_spoken = false
  loop {
    (skipped, _) = try unicode.char_indices(vow[at..]).first_where(((_, char)) => is_pause(char))
    has_spoken = has_spoken or has_word(vow[at..at + skipped])
    var pause = Pause.at(vow, at + skipped, has_spoken)
    if pause.ends_clause() {
      pause.add_loose_marks()
      return pause
    }

    at = pause.end
  }
}

// A run of pause marks in the vow, with whatever closes it, such as `?!”`.
data Pause {
  vow: Str,
  start: Int,
  end: Int,
  is_beside_chinese_or_japanese: Bool,
  has_full_width_mark: Bool = false,
}

fn Pause.ends_clause(self) -> Bool {
  (@has_space_after() or (@needs_no_space() and not @is_in_number())) and not @closes_shortening()
}

fn Pause.has_space_after(self) -> Bool { @after().is_empty() or @after().starts_with(" ") }

// It's a Chinese or Japanese pause.
fn Pause.needs_no_space(self) -> Bool { @is_beside_chinese_or_japanese or @has_full_width_mark }

// A quote or a bracket between the digits makes them two numbers.
fn Pause.is_in_number(self) -> Bool {
  is_in_number(@vow[..@end], @after(), char => char == ' ' or is_pause(char))
}

// It's a lone full stop, after a title or initials.
fn Pause.closes_shortening(self) -> Bool {
  @vow[@start..@end].chars.filter(is_pause) == ['.'] and is_shortened(@vow[..@start])
}

// Chinese and Japanese have no spaces to tell a lone word by, so their commas don't count.
fn Pause.ends_in_comma(self) -> Bool {
  spelling = @vow[@start..@end]
  not @needs_no_space() and (spelling.ends_with(",") or spelling.ends_with("،"))
}

fn Pause.after(self) -> Str { @vow[@end..] }

// A pause that opens its clause, before anything `has_spoken`, doesn't go by what's beside it.
fn Pause.at(vow: Str, start: Int, has_spoken: Bool) -> Pause {
  is_beside = has_spoken and is_beside_chinese_or_japanese(vow[..start], vow[start..], char => {
    char != ' ' and is_outside_word(char)
  })

  var pause = Pause { vow, start, end: start, is_beside_chinese_or_japanese: is_beside }
  for char in vow[start..].chars {
    if not pause.goes_on_through(char) { break }
    pause.add(char)
  }

  pause
}

fn Pause.goes_on_through(self, char: Char) -> Bool {
  if char == ' ' { return false }
  if is_pause(char) or not is_visible(char) { return true }

  // A quote that opens in Chinese closes in German.
  if @needs_no_space() { is_closer(char) or char is '"' | '\'' } else { is_punctuation(char) }
}

fn Pause.add_loose_marks(edit self) {
  while @vow[@end..].strip_prefix(" ") is some(rest) and is_loose(rest.cut(' ').0) {
    for char in " {rest.cut(' ').0}".chars { @add(char) }
  }
}

fn Pause.add(edit self, char: Char) {
  @end += char.utf8_size()
  if is_full_width(char) and is_pause(char) { @has_full_width_mark = true }
}

const titles: List<Text> = ["Mr", "Mrs", "Ms", "Dr", "Rev", "St"]

// Whether this text ends in a title, or in a word that's only initials.
fn is_shortened(text: Str) -> Bool {
  word = tail_after(text, comes_before_word)
  if titles.has(tail_after(word, is_outside_word)) { return true }

  var letters = ""
  for char in word.chars {
    if is_in_word(char) or not letters.is_empty() { letters.push_char(char) }
  }

  letters != "I" and letters.split('.').all(is_capital)
}

// A title or initials need no space after a dash or the like, nor after a character that can't be
// one of their letters for being Chinese, Japanese or as wide.
fn comes_before_word(char: Char) -> Bool {
  char == ' '
    or (is_pause(char) and char != '.')
    or is_chinese_or_japanese(char)
    or is_full_width(char)
}

// What follows the last character that `is_break` picks, or else the whole text.
fn tail_after(text: Str, is_break: fn(Char) -> Bool) -> Str {
  unicode.split_suffix_where(text, char => not is_break(char)).1
}

// One capital letter, with any accents.
fn is_capital(text: Str) -> Bool {
  unicode.grapheme_count(text) == 1 and unicode.category(text.char_list()[0]) is :uppercase_letter
}
