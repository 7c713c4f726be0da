import random { Rng }

// Picks one of the alternatives in a text such as "Regal|Roxy|Alhambra".
pub fn one_of(edit rng: Rng, alternatives: Str) -> Text {
  choices = alternatives.split('|').list()
  choices[rng.below(choices.size)]
}

pub fn shuffled<T: Copy>(edit rng: Rng, items: [T]) -> List<T> {
  var order = copy items
  rng.shuffle(edit order)
  order
}

test "picks every alternative, and nothing else" {
  var rng = random.new(1), seen = Set<Text>()
  for _ in 0..50 { seen.add(one_of(edit rng, "a|b c|d")) }
  expect seen.keys().sorted() == ["a", "b c", "d"]
}
