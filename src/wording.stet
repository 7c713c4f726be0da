// A memory names its people by tags, as in "[bride] missed [late father]". The same tags say who
// has to be where for the memory to be true, so its words can't drift apart from its facts.
import ./calendar { Month }
import ./family { Family, Whereabouts }
import ./people { Bearer, Role }

pub data Mention { role: Role, whereabouts: Whereabouts }

// Returns whose name the tag stands for, and where it says that they are.
fn parse_tag(tag: Str) -> (Bearer, Whereabouts) {
  (first, rest) = tag.cut(' ')
  (whereabouts, word) = if rest is some(word) {
    (Whereabouts.from_name(first) else panic("a tag has unknown whereabouts"), word)
  } else {
    (Whereabouts.about, first)
  }

  (Bearer.from_tag(word) else panic("a tag has an unknown bearer"), whereabouts)
}

// The people that it tags.
pub fn mentions(template: Str) -> List<Mention> {
  template.split('[').filter_map(part => {
    (tag, some(_)) = part.cut(']') else return none
    (:person(role), whereabouts) = parse_tag(tag) else return none
    Mention { role, whereabouts }
  })
}

pub fn are_true(cast: [Mention], family: Family, month: Month) -> Bool {
  claim if result {
    every mention in cast { family.bears_out(mention.role, mention.whereabouts, month) }
  }

  cast.all(mention => family.whereabouts(mention.role, month) == mention.whereabouts)
}

// Replaces each tag with the name that the family uses.
pub fn fill(template: Str, family: Family) -> Text {
  var text = ""
  for part in template.split('[') {
    match part.cut(']') {
      (tag, some(rest)) => text.add("{family.spoken_name(parse_tag(tag).0)}{rest}")
      (plain, none) => text.add(plain)
    }
  }

  text.replace("'", "’")
}
