import ./seeded { family_of }

fn names_of(seed: u32) -> List<Text> { family_of(seed).names() }

test "the parts are the roles, in order, and then the surnames" {
  expect Part.all.map(part => "{part.name}")
    == Role.all.map(role => "{role.name}") + ["bride_surname", "groom_surname"]
}

// Each pair gives one part the invented name of another, in capitals.
test "only a name that clashes is replaced, by one that nobody has" (
  seed: u32,
  borrowings: List<(Part, Part)>,
) {
  invented = names_of(seed)
  given = Map.of(borrowings, ((part, from)) => (part, invented[Int(from)].upper_ascii()))
  names = settle(invented, given)
  for i, part in Part.all {
    if given.get(part) is some(name) {
      expect names[i] == name
    } else {
      expect (names[i] != invented[i]) == given.values().has(invented[i].upper_ascii())
      expect names.count(name => name.equals_no_case_ascii(names[i])) == 1
    }
  }
}

test "a name is found even if every other part takes the one that it would have had" {
  chased = each(Part.all)
  invented = names_of(21)
  var given = Map<Part, Text>()
  for part in Part.all {
    if part != chased { given[part] = settle(invented, given)[Int(chased)] }
  }

  expect Set.of(settle(invented, given)).size == Part.all.size
}

test "the cat has a name of its own even if every part takes the one that it would have had" {
  var names = names_of(4)
  expect alias(names) == "Bishop"
  for i in 0..names.size {
    names[i] = alias(names).lower_ascii()
    expect not names.has(alias(names).lower_ascii())
  }
}
