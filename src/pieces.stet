// Finds where a word of the vow may be broken, if it's too wide for a row.
import unicode
import ./marks { either_side, has_word, is_chinese_or_japanese, is_closer, is_in_word, is_pause }

// In characters. A longer piece may be cut.
const longest_piece = 30

// This space holds loose punctuation to its word, as in the French "toujours !". A vow has no such
// space of its own.
pub const tie = "\u{a0}"

// Enough for ". . .".
const most_tied_marks = 3

pub fn tied(phrase: Str) -> Text {
  var text = "", loose_marks = 0
  for word in phrase.split(' ') {
    is_loose = word.chars.all(char => is_pause(char) or is_closer(char))
    loose_marks = if is_loose { loose_marks + word.char_count() } else { 0 }
    if not text.is_empty() {
      text.add(if 0 < loose_marks <= most_tied_marks { tie } else { " " })
    }

    text.add(word)
  }

  text
}

pub fn untied(row: Str) -> Text { unicode.words(row).join(" ") }

// Joins a word's runs, each of them a character or a name, into the pieces that aren't to be cut.
pub fn of_runs(runs: [Text]) -> List<Text> {
  // First each letter takes its punctuation, which it keeps even in a piece that's too long.
  last_letter = runs.find_last_where(run => has_word(run)) else 0
  letters = joined(runs, at => {
    at <= last_letter and not opens(runs, at - 1) and (has_word(runs[at]) or opens(runs, at))
  })

  joined(letters, at => can_break_between(letters[at - 1], letters[at]))
}

// Joins each part to the one before unless it starts afresh, or the whole would be too long.
fn joined(parts: [Text], starts_afresh: fn(Int) -> Bool) -> List<Text> {
  var found = List<Text>(), start = 0
  for end in 1..=parts.size {
    if end < parts.size and not starts_afresh(end) { continue }
    whole = parts[start..end].join("")
    is_short = unicode.grapheme_count(whole.cut_text(tie).0) <= longest_piece
    if is_short { found.push(whole) } else { found.extend(parts[start..end]) }
    start = end
  }

  found
}

// Whether this run is a mark that belongs with what follows it.
fn opens(runs: [Text], at: Int) -> Bool {
  [mark] = runs[at].char_list() else return false
  if mark is '"' | '\'' { return at > 0 and runs[at - 1].chars.all(is_dash) }
  mark is '¿' | '¡' or unicode.category(mark) is :open_punctuation | :initial_punctuation
}

fn is_dash(char: Char) -> Bool { unicode.category(char) is :dash_punctuation }

fn can_break_between(before: Str, after: Str) -> Bool {
  ending = unicode.split_suffix_where(before, char => not is_in_word(char)).1
  sides = either_side(before, after)
  is_in_number = sides.count(unicode.is_digit) == 2
  sides.any(is_chinese_or_japanese)
    or ending.chars.any(char => is_dash(char) or (is_pause(char) and not is_in_number))
}
