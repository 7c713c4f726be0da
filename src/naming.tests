import ./people { nameable }
import ./seeded { family_of }

test "every bearer is invented a name, and all but the cat can be given one" {
  expect family_of(4).names.keys() == bearers
  expect nameable + [Bearer.cat] == bearers
}

// Each pair gives one bearer the invented name of another, in capitals.
test "only a name that clashes is replaced, by one that nobody has" (
  seed: u32,
  borrowings: List<(u8, u8)>,
) {
  invented = family_of(seed).names
  given = Map.of(borrowings, ((to, from)) => {
    (nameable[Int(to) % nameable.size], invented[bearers[Int(from) % bearers.size]].upper_ascii())
  })

  names = settle(invented, given)
  for bearer in bearers {
    name = names[bearer]
    if given.get(bearer) is some(real) {
      expect name == real
    } else {
      expect (name != invented[bearer]) == given.values().has(invented[bearer].upper_ascii())
      expect names.count((_, other) => other.equals_no_case_ascii(name)) == 1
    }
  }
}

test "a name is found even if everyone else takes the one that it would have had" {
  chased = each(bearers)
  invented = family_of(21).names
  var given = Names()
  for bearer in nameable {
    if bearer != chased { given[bearer] = settle(invented, given)[chased] }
  }

  expect Set.of(settle(invented, given).values()).size == bearers.size
}

test "the cat has a name of its own even if everyone else takes the one that it would have had" {
  invented = family_of(4).names
  var given = Names()
  expect settle(invented, given)[:cat] == "Bishop"
  for bearer in nameable {
    given[bearer] = settle(invented, given)[:cat].lower_ascii()
    expect not given.values().has(settle(invented, given)[:cat].lower_ascii())
  }
}
