// A memory names its people by tags, as in "[bride] missed [late father]". The same tags say who
// has to be where for the memory to be true, so its words can't drift apart from its facts.
import ./calendar { Month }
import ./family { Family, Role, Whereabouts }

pub data Mention { role: Role, whereabouts: Whereabouts }

// This tag is only the name that the cat goes by, and says nothing of where anyone is.
const alias_tag = "alias"

fn parse_tag(tag: Str) -> Mention {
  (first, rest) = tag.cut(' ')
  (whereabouts, name) = if rest is some(name) {
    (Whereabouts.from_name(first) else panic("a tag has unknown whereabouts"), name)
  } else {
    (Whereabouts.about, first)
  }

  Mention { role: Role.from_name(name) else panic("a tag has an unknown role"), whereabouts }
}

pub fn mentions(template: Str) -> List<Mention> {
  template.split('[').filter_map(part => {
    (tag, rest) = part.cut(']')
    if rest is none or tag == alias_tag { none } else { parse_tag(tag) }
  })
}

pub fn are_true(cast: [Mention], family: Family, month: Month) -> Bool {
  claim if result {
    every mention in cast { family.bears_out(mention.role, mention.whereabouts, month) }
  }

  cast.all(mention => family.whereabouts(mention.role, month) == mention.whereabouts)
}

// Replaces each tag with what the family calls that person.
pub fn fill(template: Str, family: Family) -> Text {
  var text = ""
  for part in template.split('[') {
    match part.cut(']') {
      (wording.alias_tag, some(rest)) => text.add("{family.alias}{rest}")
      (tag, some(rest)) => text.add("{family.called(parse_tag(tag).role)}{rest}")
      (plain, none) => text.add(plain)
    }
  }

  text.replace("'", "’")
}
