// Splits a vow into the phrases that name the fare zones.
import random { Rng }
import unicode
import ./clauses
import ./family { Family }
import ./marks { has_word, is_visible }

pub type Phrases = List<Text> where it.size > 0

// These break off halfway, where she does.
const usual_vows: List<Text> = [
  "I, [bride], take you, [groom], to have and to hold, from this day forward, for better, for worse, for richer, for poorer, in sickness and in—",
  "I promise you, [groom], my mornings and my evenings, the warm side of the bed, the last word on Sundays, the truth when it will help, and all that I h—",
  "Wherever you go, [groom], I will go too, by the long way if need be, in all weathers, with or without a ticket, until the very l—",
  "I choose you, [groom], knowing what I know, with all your pockets, with all my relations, for as long as we both—",
]

pub fn usual(edit rng: Rng) -> Phrases {
  phrases(usual_vows[rng.below(usual_vows.size)]) else panic("a built-in vow has words")
}

// Puts in the couple's names. Any other brackets are the user's own, and are left alone, even in a
// name.
pub fn spoken(phrases: Phrases, family: Family) -> Phrases {
  phrases.map(phrase => {
    parts = phrase.split_text("[bride]").map(part => part.replace("[groom]", family.called(:groom)))
    parts.join(family.called(:bride))
  })
}

// A phrase with more words than this is more than a breath, and is divided evenly.
const words_in_a_breath = 10

// Returns none if the vow has no words. A vow with a | or a line break is split only at those.
pub fn phrases(vow: Str) -> Phrases? {
  if not has_word(vow.replace("|", " ")) { return none }
  marked = vow.replace("\n", "|").split('|').map(part => unicode.words(part).join(" "))
  parts = marked.filter(part => part.chars.any(is_visible))
  if parts.size == 1 and not vow.contains("|") { join_strays(punctuated(parts[0])) } else { parts }
}

// Joins each phrase that has no word to the one before it, or at the start to the one after.
fn join_strays(phrases: [Text]) -> List<Text> {
  var found = List<Text>(), has_spoken = false
  for phrase in phrases {
    if found.is_empty() or (has_spoken and has_word(phrase)) {
      found.push(phrase)
    } else {
      found[found.size - 1].add(" {phrase}")
    }

    has_spoken = has_spoken or has_word(phrase)
  }

  found
}

fn punctuated(vow: Str) -> List<Text> {
  var found = List<Text>(), is_after_comma = false
  for clause in clauses.of(vow) {
    words = unicode.words(clause.text)

    // A lone word after a comma is usually a name, as in "take you, Tom".
    is_aside = is_after_comma and words.size == 1 and clause.ends_in_comma
    is_after_comma = clause.ends_in_comma
    if is_aside {
      found[found.size - 1].add(" {clause.text}")
      continue
    }

    breaths = words.size.ceil_div(words_in_a_breath)
    for i in 0..breaths {
      found.push(words[words.size * i / breaths..words.size * (i + 1) / breaths].join(" "))
    }
  }

  found
}
