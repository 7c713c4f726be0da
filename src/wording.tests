import ./seeded { family_of }

test "tags become names, and say who has to be where" (seed: u32) {
  household = family_of(seed)
  template = "Then [bride] wound [late father]'s watch."
  expect fill(template, household) == "Then {household.called(:bride)} wound Father’s watch."
  expect are_true(mentions(template), household, household.wedding)
  expect not are_true(mentions(template), household, household.met)
  expect not are_true(mentions("[father] waved."), household, household.wedding)
}

expect mentions("Nobody came.").is_empty()
