import random
import ./family { invent }
import ./people { Role }
import ./seeded { family_of }

test "lines share places only with their neighbours, and once at most" (seed: u32) {
  var rng = random.new(seed)
  family = invent(edit rng)
  journeys = find(edit rng, family) else return
  for i, journey in journeys {
    for j in 0..i {
      shared = journey.stops.count(stop => journeys[j].visits(stop.scene.place))
      expect shared <= if j == i - 1 { 1 } else { 0 }
    }
  }
}

test "the search succeeds often, and gives nearly every scene a turn" {
  var rng = random.new(1), found = 0, told = Set<Scene>()
  for _ in 0..1000 {
    family = invent(edit rng)
    journeys = find(edit rng, family) else continue
    found += 1
    for journey in journeys { told.extend(journey.stops.map(stop => stop.scene)) }
  }

  expect found >= 50
  expect told.size * 100 >= Scene.all.size * 95
}

expect clash(:wrong_woman, :welcome) and clash(:comet, :dryer) and not clash(:comet, :fog)

test "Grandad's cap comes to the wedding only if he's alive" {
  family = family_of(1)
  sawdust = Journey.begin(:sawdust, Stop { scene: :canoe, month: family.met - 1 })
    else panic("it can start")
  var household = copy family
  household.lives[Int(Role.grandad)].died = none
  expect can_arrive(sawdust, household)
  household.lives[Int(Role.grandad)].died = family.wedding - 12
  expect not can_arrive(sawdust, household)
}
