// Splits a vow into the phrases that name the fare zones.
import random { Rng }
import unicode
import ./family { Family }
import ./marks {
  either_side, has_word, is_chinese_or_japanese, is_closer, is_in_word, is_loose, is_pause,
  is_punctuation, is_visible,
}

pub type Phrases = List<Text> where it.size > 0

// These break off halfway, where she does.
const usual_vows: List<Text> = [
  "I, [bride], take you, [groom], to have and to hold, from this day forward, for better, for worse, for richer, for poorer, in sickness and in—",
  "I promise you, [groom], my mornings and my evenings, the warm side of the bed, the last word on Sundays, the truth when it will help, and all that I h—",
  "Wherever you go, [groom], I will go too, by the long way if need be, in all weathers, with or without a ticket, until the very l—",
  "I choose you, [groom], knowing what I know, with all your pockets, with all my relations, for as long as we both—",
]

pub fn usual(edit rng: Rng) -> Phrases {
  phrases(usual_vows[rng.below(usual_vows.size)]) else panic("a built-in vow has words")
}

// Puts in the couple's names. Any other brackets are the user's own, and are left alone, even in a
// name.
pub fn spoken(phrases: Phrases, family: Family) -> Phrases {
  phrases.map(phrase => {
    parts = phrase.split_text("[bride]").map(part => part.replace("[groom]", family.called(:groom)))
    parts.join(family.called(:bride))
  })
}

// The end of the plain text, with a line for each zone.
pub fn listing(phrases: Phrases) -> Text {
  var text = "\nThe vow\n"
  for phrase in phrases {
    text.add("  ")
    for char in phrase.chars { text.push_char(as_drawn(char)) }
    text.push('\n')
  }

  text
}

// The map shows a replacement for each character that XML forbids.
fn as_drawn(char: Char) -> Char {
  if char < ' ' or char is '\u{fffe}' | '\u{ffff}' { '\u{fffd}' } else { char }
}

// A phrase with more words than this is more than a breath, and is divided evenly.
const words_in_a_breath = 10

// Returns none if the vow has no words. A vow with a | or a line break is split only at those.
pub fn phrases(vow: Str) -> Phrases? {
  if not has_word(vow.replace("|", " ")) { return none }
  marked = vow.replace("\n", "|").split('|').map(part => unicode.words(part).join(" "))
  parts = marked.filter(part => part.chars.any(is_visible))
  if parts.size == 1 and not vow.contains("|") { join_strays(punctuated(parts[0])) } else { parts }
}

// Joins each piece that has no word to the one before it, or at the start to the one after.
fn join_strays(pieces: [Text]) -> List<Text> {
  var found = List<Text>(), has_spoken = false
  for piece in pieces {
    if found.is_empty() or (has_spoken and has_word(piece)) {
      found.push(piece)
    } else {
      found[found.size - 1].add(" {piece}")
    }

    has_spoken = has_spoken or has_word(piece)
  }

  found
}

fn punctuated(vow: Str) -> List<Text> {
  var found = List<Text>(), is_after_comma = false
  for clause in clauses(vow) {
    words = unicode.words(clause.text)

    // A lone word after a comma is usually a name, as in "take you, Tom".
    is_aside = is_after_comma and words.size == 1 and clause.ends_in_comma()
    is_after_comma = clause.ends_in_comma()
    if is_aside {
      found[found.size - 1].add(" {clause.text}")
      continue
    }

    breaths = words.size.ceil_div(words_in_a_breath)
    for i in 0..breaths {
      found.push(words[words.size * i / breaths..words.size * (i + 1) / breaths].join(" "))
    }
  }

  found
}

// `is_unspaced` says that its last pause is a Chinese or Japanese one, which needs no space.
data Clause { text: Text = "", has_word: Bool = false, is_unspaced: Bool = false }

// Those languages have no spaces to tell a lone word by, so their commas don't count.
fn Clause.ends_in_comma(self) -> Bool {
  not @is_unspaced and (@text.ends_with(",") or @text.ends_with("،"))
}

// Cuts after each pause, keeping any closing quotes or brackets with it.
fn clauses(vow: Str) -> List<Clause> {
  var found = List<Clause>(), clause = Clause {}, pause: Char? = none, is_after_digit = false
  for word in vow.split(' ') {
    if pause is not none and not is_loose(word) {
      found.push(replace(edit clause, Clause {}))
      pause = none
    }

    if not clause.text.is_empty() { clause.text.push(' ') }
    for (at, char) in unicode.char_indices(word) {
      if is_pause(char) {
        if pause is none {
          clause.is_unspaced =
            clause.has_word and either_side(word[..at], word[at..]).any(is_chinese_or_japanese)
        }

        if is_wide(char) { clause.is_unspaced = true }
        pause = char
      } else {
        if pause is some(mark) and not trails(char, clause.is_unspaced) {
          is_in_number = is_after_digit and unicode.is_digit(char)
          if clause.is_unspaced and not is_in_number and not closes_shortening(mark, word[..at]) {
            found.push(replace(edit clause, Clause {}))
          }

          pause = none
        }

        is_after_digit = unicode.is_digit(char)
      }

      clause.text.push_char(char)
      clause.has_word = clause.has_word or is_in_word(char)
    }

    if pause is some(mark) and closes_shortening(mark, word) { pause = none }
  }

  found + [clause]
}

// `mark` is the last pause in `text`.
fn closes_shortening(mark: Char, text: Str) -> Bool {
  mark == '.' and is_shortened(text.cut_last('.').0)
}

const titles: List<Text> = ["Mr", "Mrs", "Ms", "Dr", "Rev", "St"]

// Whether a full stop after this would close a title, or a word that's only initials.
fn is_shortened(before_stop: Str) -> Bool {
  // A word needs no space before it after a dash or the like, or in Chinese and Japanese.
  word = tail_after(
    before_stop,
    char => is_wide(char) or is_chinese_or_japanese(char) or (is_pause(char) and char != '.'),
  )
  if titles.has(tail_after(word, char => not is_in_word(char))) { return true }

  var letters = ""
  for char in word.chars {
    if is_in_word(char) or not letters.is_empty() { letters.push_char(char) }
  }

  letters != "I" and letters.split('.').all(is_capital)
}

// What follows the last character that `is_break` picks, or else the whole text.
fn tail_after(text: Str, is_break: fn(Char) -> Bool) -> Str {
  unicode.split_suffix_where(text, char => not is_break(char)).1
}

// One capital letter, with any accents.
fn is_capital(text: Str) -> Bool {
  unicode.grapheme_count(text) == 1 and unicode.category(text.char_list()[0]) is :uppercase_letter
}

// Chinese and Japanese put no space after their pauses.
fn is_wide(pause: Char) -> Bool { unicode.char_width(pause) == 2 }

// Whether this belongs with the pause that it's straight after. A quote that opens in Chinese
// closes in German.
fn trails(char: Char, is_unspaced: Bool) -> Bool {
  if not is_visible(char) { return true }
  if is_unspaced { is_closer(char) or char is '"' | '\'' } else { is_punctuation(char) }
}
