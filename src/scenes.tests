import random
import ./family { invent }
import ./people { Role }
import ./seeded { family_of }

fn is_one_sentence(text: Str) -> Bool {
  text.ends_with(".") and text.bytes.count(byte => byte is '.' | '!' | '?') == 1
}

test "every memory is one sentence" {
  for scene in Scene.all { expect is_one_sentence(scene.memory) }
  for carrier in Carrier.all {
    if carrier.comes_to_wedding() { expect is_one_sentence(carrier.arrival) }
  }
}

test "every scene can happen to some family" {
  var rng = random.new(1)
  families = List.filled_by(20, _ => invent(edit rng))
  for scene in Scene.all {
    expect families.any(family => {
      any month in family.met - 30..family.wedding { scene.fits(family, month) }
    })
  }
}

test "every carrier can be boarded, and none is a dead end" {
  for carrier in Carrier.all {
    expect Scene.all.any(scene => scene.to == carrier)
    expect carrier.comes_to_wedding() or Scene.all.any(scene => scene.from == carrier)
  }
}

test "a scene fits only while its people are about, and before the wedding" (seed: u32) {
  family = family_of(seed)
  expect Scene.trusted.fits(family, family.sailed + 1)
  expect not Scene.on_his_feet.fits(family, family.father_died())
  expect not Scene.kite_tail.fits(family, family.wedding)
  for month in family.sailed + 1..family.returned { expect not Scene.dryer.fits(family, month) }
}

// Only a tag is checked against the family's dates.
test "no memory or carrier names one of the family without a tag" {
  titles: List<Text> = ["Father", "Mother", "Aunt", "Nana", "Grandad", "Mrs"]
  names = titles + Role.all.flat_map(role => role.names.split('|').map(name => "{name}"))
  templates = Scene.all.map(scene => "{scene.memory}")
    + Carrier.all.map(carrier => "{carrier.ride} {carrier.arrival}")
  for template in templates {
    expect template.split_in(ascii_set(" ,.'")).all(word => not names.has(word))
  }
}
