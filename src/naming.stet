// Puts real people's names in place of the invented ones.
import unicode
import ./family { Family, Role, aliases, bride_surnames, groom_surnames }

// With a part's own six or more, these make more names than the other thirteen parts can take.
const women = "Alice|Clare|Helen|Jane|Kate|Laura|Ruth|Sarah"
const men = "Adam|David|George|James|Martin|Peter|Robert|Simon"
const surnames = "Abbott|Baxter|Carter|Dawson|Ellis|Foster|Hughes|Palmer"
const dogs = "Bramble|Button|Muffin|Patch|Rover|Scamp|Toffee|Truffle"

// All that can be given a name, in the order of `Family.names`.
pub table Part  | word: Str       | spares: Str {
  bride         | "bride"         | women
  groom         | "groom"         | men
  father        | "father"        | men
  mother        | "mother"        | women
  sister        | "sister"        | women
  niece         | "niece"         | women
  aunt          | "aunt"          | women
  gran          | "nana"          | women
  grandad       | "grandad"       | men
  best_man      | "best-man"      | men
  neighbour     | "neighbour"     | surnames
  dog           | "dog"           | dogs
  bride_surname | "bride-surname" | surnames
  groom_surname | "groom-surname" | surnames
}

// What it may be called if its invented name is taken, best first.
fn Part.ordinary_names(self) -> List<Text> {
  own = match self {
    :bride_surname => bride_surnames
    :groom_surname => groom_surnames
    else => Role.all[Int(self)].names
  }

  "{own}|{@spares}".split('|').map(name => "{name}")
}

fn are_alike(a: Str, b: Str) -> Bool { unicode.name_key(a) == unicode.name_key(b) }

// Returns a name for each Part.
pub fn settle(invented: [Text], given: Map<Part, Text>) -> List<Text> {
  require invented.size == Part.all.size
  claim result.size == invented.size

  // A given name is never replaced, even if another is the same.
  claim every part: Part {
    if given.get(part) is some(name) { result[Int(part)] == name }
  }

  var names = Part.all.map(part => given.get(part) else invented[Int(part)])
  for part in Part.all {
    i = Int(part)
    if given.has(part) or not given.any((_, name) => are_alike(name, invented[i])) { continue }
    names[i] = first_free(part.ordinary_names(), names)
  }

  names
}

// What the cat goes by, once everyone else has a name.
pub fn alias(names: [Text]) -> Text { first_free(aliases, names) }

fn first_free(spares: [Text], names: [Text]) -> Text {
  free = spares.first_where(spare => not names.any(name => are_alike(name, spare)))
  free else panic("there are more spare names than other parts")
}
