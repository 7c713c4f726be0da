import ./seeded { family_of }

test "the couple's milestones come in order" (seed: u32) {
  family = family_of(seed)
  expect family.met < family.quarrel < family.sailed < family.returned < family.moved_in
  expect family.moved_in < family.adopted < family.proposal < family.wedding
  expect family.met < family.father_died() < family.wedding
}

test "everyone is old enough for their part" (seed: u32) {
  family = family_of(seed)
  for (parent, child) in [(Role.mother, Role.sister), (:father, :sister), (:sister, :niece)] {
    expect family.life(child).born - family.life(parent).born >= 18 * 12
  }

  for role in [Role.bride, :groom] { expect family.met - family.life(role).born >= 18 * 12 }
  expect family.life(:dog).born < family.adopted
}

test "the dog is born before even the earliest adoption" {
  family = family_of(1892933148)
  expect family.life(:dog).born < family.adopted
}

test "the dead, the unborn and the seafaring aren't about" (seed: u32) {
  family = family_of(seed)
  expect family.whereabouts(:father, family.met) == :about
  expect family.whereabouts(:father, family.father_died() - 1) == :ailing
  expect family.whereabouts(:father, family.wedding) == :late
  expect family.whereabouts(:niece, family.life(:niece).born - 1) == :not_yet
  expect family.whereabouts(:dog, family.adopted - 1) == :not_yet
  expect family.whereabouts(:groom, family.sailed + 1) == :absent
  expect family.whereabouts(:groom, family.returned) == :about
}
