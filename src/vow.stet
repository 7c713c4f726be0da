// Splits a vow into the phrases that name the fare zones.
import random { Rng }
import unicode
import ./family { Family }
import ./marks { has_word, is_closer, is_in_word, is_pause, is_punctuation, is_visible }

pub type Phrases = List<Text> where it.size > 0

// These break off halfway, where she does.
const usual_vows: List<Text> = [
  "I, [bride], take you, [groom], to have and to hold, from this day forward, for better, for worse, for richer, for poorer, in sickness and in—",
  "I promise you, [groom], my mornings and my evenings, the warm side of the bed, the last word on Sundays, the truth when it will help, and all that I h—",
  "Wherever you go, [groom], I will go too, by the long way if need be, in all weathers, with or without a ticket, until the very l—",
  "I choose you, [groom], knowing what I know, with all your pockets, with all my relations, for as long as we both—",
]

pub fn usual(edit rng: Rng) -> Phrases {
  phrases(usual_vows[rng.below(usual_vows.size)]) else panic("a built-in vow has words")
}

// Puts in the couple's names. Any other brackets are the user's own, and are left alone, even in a
// name.
pub fn spoken(phrases: Phrases, family: Family) -> Phrases {
  phrases.map(phrase => {
    parts = phrase.split_text("[bride]").map(part => part.replace("[groom]", family.called(:groom)))
    parts.join(family.called(:bride))
  })
}

// The end of the plain text, with a line for each zone.
pub fn listing(phrases: Phrases) -> Text {
  var text = "\nThe vow\n"
  for phrase in phrases {
    text.add("  ")
    for char in phrase.chars { text.push_char(as_drawn(char)) }
    text.push('\n')
  }

  text
}

// The map shows a replacement for each character that XML forbids.
fn as_drawn(char: Char) -> Char {
  if char < ' ' or char is '\u{fffe}' | '\u{ffff}' { '\u{fffd}' } else { char }
}

// A phrase with more words than this is more than a breath, and is divided evenly.
const words_in_a_breath = 10

// Returns none if the vow has no words. A vow with a | or a line break is split only at those.
pub fn phrases(vow: Str) -> Phrases? {
  if not has_word(vow.replace("|", " ")) { return none }
  marked = vow.replace("\n", "|").split('|').map(part => unicode.words(part).join(" "))
  parts = marked.filter(part => part.chars.any(is_visible))
  if parts.size == 1 and not vow.contains("|") { join_strays(punctuated(parts[0])) } else { parts }
}

// Joins each piece that has no word to the one before it, or at the start to the one after.
fn join_strays(pieces: [Text]) -> List<Text> {
  var found = List<Text>(), has_spoken = false
  for piece in pieces {
    if found.is_empty() or (has_spoken and has_word(piece)) {
      found.push(piece)
    } else {
      found[found.size - 1].add(" {piece}")
    }

    has_spoken = has_spoken or has_word(piece)
  }

  found
}

fn punctuated(vow: Str) -> List<Text> {
  var found = List<Text>()
  for clause in clauses(vow) {
    words = unicode.words(clause)

    // A lone word after a comma is usually a name, as in "take you, Tom".
    is_aside = words.size == 1 and ends_in_comma(clause)
    if is_aside and found.last() is some(before) and ends_in_comma(before) {
      found[found.size - 1].add(" {clause}")
      continue
    }

    breaths = words.size.ceil_div(words_in_a_breath)
    for i in 0..breaths {
      found.push(words[words.size * i / breaths..words.size * (i + 1) / breaths].join(" "))
    }
  }

  found
}

fn ends_in_comma(text: Str) -> Bool { text.ends_with(",") or text.ends_with("،") }

// Cuts after each pause, keeping any closing quotes or brackets with it.
fn clauses(vow: Str) -> List<Text> {
  var found = List<Text>(), clause = "", pause: Char? = none, is_after_digit = false
  for word in vow.split(' ') {
    // French puts a space before a closing quote.
    if pause is not none and not word.chars.all(char => is_pause(char) or is_closer(char)) {
      found.push(replace(edit clause, ""))
      pause = none
    }

    if not clause.is_empty() { clause.push(' ') }
    for char in word.chars {
      if is_pause(char) {
        pause = char
      } else {
        if pause is some(mark) and not trails(char, mark) {
          is_in_number = is_after_digit and unicode.is_digit(char)
          if is_wide(mark) and not is_in_number { found.push(replace(edit clause, "")) }
          pause = none
        }

        is_after_digit = unicode.is_digit(char)
      }

      clause.push_char(char)
    }

    if pause == '.' and is_shortened(word.cut_last('.').0) { pause = none }
  }

  found + [clause]
}

const titles: List<Text> = ["Mr", "Mrs", "Ms", "Dr", "Rev", "St"]

// Whether a full stop after this would close a title, or a word that's only initials.
fn is_shortened(before_stop: Str) -> Bool {
  // A word needs no space before it after a dash or the like, or in Chinese and Japanese.
  word = tail_after(before_stop, char => is_wide(char) or (is_pause(char) and char != '.'))
  if titles.has(tail_after(word, char => not is_in_word(char))) { return true }

  var letters = ""
  for char in word.chars {
    if is_in_word(char) or not letters.is_empty() { letters.push_char(char) }
  }

  letters != "I" and letters.split('.').all(is_capital)
}

// What follows the last character that `is_break` picks, or else the whole text.
fn tail_after(text: Str, is_break: fn(Char) -> Bool) -> Text {
  var tail = ""
  for char in text.chars {
    if is_break(char) { tail.clear() } else { tail.push_char(char) }
  }

  tail
}

// One capital letter, with any accents.
fn is_capital(text: Str) -> Bool {
  unicode.grapheme_count(text) == 1 and unicode.category(text.char_list()[0]) is :uppercase_letter
}

// Chinese and Japanese put no space after their pauses.
fn is_wide(pause: Char) -> Bool { unicode.char_width(pause) == 2 }

// Whether this belongs with the pause that it's straight after. A quote that opens in Chinese
// closes in German.
fn trails(char: Char, pause: Char) -> Bool {
  if not is_visible(char) { return true }
  if is_wide(pause) { is_closer(char) or char is '"' | '\'' } else { is_punctuation(char) }
}
