// Settles what mustn't be cut when text is wrapped, and leaves filling the rows to `columns`.
//
// Text is broken between its words, and inside one only if it's too wide for a row.
// - Prose has `words`, which may be cut between their `characters`.
// - The vow has `vow_words`, which may be cut only between their `pieces`.
// Either way, the words of the names in `kept_whole` aren't cut. `fits` says what fits a row.
import unicode
import ./marks {
  has_word, is_beside_chinese_or_japanese, is_in_number, is_loose, is_outside_word, is_pause,
}

// In characters. A longer word of a name may be cut if it doesn't fit, and so may a longer piece.
const longest_whole_word = 15
const longest_piece = 30

// Enough for ". . .".
const most_loose_marks = 3

pub fn words(text: Str) -> List<Text> { unicode.words(text).map(word => "{word}") }

// Each keeps the loose marks that follow it, as in the French "toujours !".
pub fn vow_words(phrase: Str) -> List<Text> {
  var found = List<Text>(), loose_marks = 0
  for word in unicode.words(phrase) {
    loose_marks = if is_loose(word) { loose_marks + word.char_count() } else { 0 }
    if 0 < loose_marks <= most_loose_marks and not found.is_empty() {
      found[found.size - 1].add(" {word}")
    } else {
      found.push(word)
    }
  }

  found
}

// The words that were put in a row. If it's too wide, it's nearly always one word. But a few
// letters, such as U+0D4E, join the space after them, and make a line wider than its words were.
pub type Line {
  pub readonly text: Text,
  loose_spaces: List<Int>,  // Where each space before a loose mark is.
}

pub fn Line.of(words: [Text]) -> Line {
  var loose_spaces = List<Int>(), start = 0
  for word in words {
    for at, byte in word.bytes {
      if byte == ' ' { loose_spaces.push(start + at) }
    }

    start += word.size + " ".size
  }

  Line { text: words.join(" "), loose_spaces }
}

pub fn Line.is_between_words(self, at: Int) -> Bool {
  @text[at] == ' ' and not @loose_spaces.has(at)
}

// Where a name's word was found. `end` is past any ending that has to stay with it.
data FoundName { at: Int, size: Int, end: Int }

// A name counts as one character. It needn't have spaces around it, as a vow in Chinese has none.
pub fn Line.characters(self, kept_whole: [Text], fits: fn(Str) -> Bool) -> List<Text> {
  names = whole_names_in(@text, kept_whole, fits)
  var found = List<Text>(), start = 0, at = 0, unfinished = List<FoundName>()
  for grapheme in unicode.graphemes(@text) {
    for name in names.filter(name => @text[at..].starts_with(name)) {
      next = FoundName { at, size: name.size, end: past_ending(@text, at + name.size) }

      // Names can overlap without end, as those of "LULU" do in "LULULULU". So when they no longer
      // fit in a row together, only the longer is kept whole.
      if at > start and not fits(@text[start..next.end]) {
        if unfinished.any(other => other.outweighs(next)) { continue }
        found.push(@text[start..at])
        start = at
        unfinished.clear()
      }

      unfinished.push(next)
    }

    at += grapheme.size
    unfinished.retain(name => name.end > at)
    if unfinished.is_empty() {
      found.push(@text[start..at])
      start = at
    }
  }

  found
}

fn FoundName.outweighs(self, later: FoundName) -> Bool {
  @at + @size > later.at and @size >= later.size
}

// The names' words in this text, and their parts between hyphens, that are short or will fit a row.
fn whole_names_in(text: Str, names: [Text], fits: fn(Str) -> Bool) -> List<Text> {
  var found = List<Text>()
  for name in names {
    for word in name.split(' ') {
      if text.contains(word) { found.push_unique(word) }
      for part in word.split('-') {
        if text.contains(part) { found.push_unique(part) }
      }
    }
  }

  found.filter(word => {
    not word.is_empty() and (word.char_count() <= longest_whole_word or fits("{word}’s—"))
  })
}

// Skips the ’s and one mark of punctuation that may end a name, so that neither starts a row.
fn past_ending(text: Str, at: Int) -> Int {
  rest = text[at..].trim_prefix("’s")
  mark = unicode.first_graphemes(rest, 1)
  ending = if mark.chars.all(unicode.is_punctuation_or_symbol) { mark.size } else { 0 }
  text.size - rest.size + ending
}

// A piece ends at a hyphen, a dash or a pause, or beside a Chinese or Japanese character.
pub fn Line.pieces(self, kept_whole: [Text], fits: fn(Str) -> Bool) -> List<Text> {
  letters = @with_punctuation(@characters(kept_whole, fits))
  @joined(letters, at => can_break_between(letters[at - 1], letters[at]))
}

// Gives each letter its punctuation, which it keeps even in a piece that's too long.
fn Line.with_punctuation(self, parts: [Text]) -> List<Text> {
  last_letter = parts.find_last_where(part => has_word(part)) else 0
  @joined(parts, at => {
    at <= last_letter and not opens(parts, at - 1) and (has_word(parts[at]) or opens(parts, at))
  })
}

// Joins each part to the one before unless it starts afresh, or the whole would be too long.
fn Line.joined(self, parts: [Text], starts_afresh: fn(Int) -> Bool) -> List<Text> {
  var found = List<Text>(), first = 0, at = 0
  for next in 1..=parts.size {
    if next < parts.size and not starts_afresh(next) { continue }
    whole = parts[first..next].join("")
    end = at + whole.size
    if @is_short(at, end) { found.push(whole) } else { found.extend(parts[first..next]) }
    first = next
    at = end
  }

  found
}

// Loose marks don't count toward a piece's length.
fn Line.is_short(self, start: Int, end: Int) -> Bool {
  counted_end = @loose_spaces.first_where(at => start <= at < end) else end
  unicode.grapheme_count(@text[start..counted_end]) <= longest_piece
}

// Whether this part is a mark that belongs with what follows it.
fn opens(parts: [Text], at: Int) -> Bool {
  [mark] = parts[at].char_list() else return false
  if mark is '"' | '\'' { return at > 0 and parts[at - 1].chars.all(is_dash) }
  mark is '¿' | '¡' or unicode.category(mark) is :open_punctuation | :initial_punctuation
}

fn is_dash(char: Char) -> Bool { unicode.category(char) is :dash_punctuation }

fn can_break_between(before: Str, after: Str) -> Bool {
  ending = unicode.split_suffix_where(before, is_outside_word).1
  is_beside_chinese_or_japanese(before, after, is_outside_word)
    or ending.chars.any(is_dash)
    or (ending.chars.any(is_pause) and not is_in_number(before, after, is_outside_word))
}
