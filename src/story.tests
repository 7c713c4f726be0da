import ./seeded { story_of }
import ./transcript { text_of }

test "Pollen starts at the quarrel, and Dust in the wardrobe after the father has died" (
  seed: u32,
) {
  story = story_of(seed)
  [pollen, dust, _, _, _] = story.journeys_by_speck() else panic("there are five lines")
  expect pollen.speck == :pollen and pollen.stops[0].scene.place == :limes
  expect pollen.stops[0].month == story.family.quarrel
  expect dust.speck == :dust and dust.stops[0].scene.place == :wardrobe
  expect dust.stops[0].month > story.family.father_died()
  expect dust.stops[0].scene.to == :jacket
}

// This reads the finished sentences and the bare dates, and doesn't ask `fits` or `whereabouts`.
test "nobody is in a memory that they couldn't have been in" (seed: u32) {
  story = story_of(seed)
  household = story.family
  for Stop { scene, month } in all_stops(story.journeys) {
    words = story.tell("{scene.memory} {scene.to.ride}")
    expect not words.contains("[")
    for role in Role.all {
      if not words.contains(household.called(role)) { continue }
      life = household.life(role)
      is_dead = life.died is some(died) and died <= month
      expect life.born < month
      expect is_dead == scene.memory.contains("[late {role.name}]")
      if role == :dog { expect household.adopted <= month }
      if role == :groom {
        expect (household.sailed < month < household.returned) == words.contains("at sea,")
      }
    }
  }
}

// The proofs take the lists of who's in each scene on trust, so this reads the finished words.
test "nothing is brought to a stop or the wedding by someone who's dead or away" (seed: u32) {
  story = story_of(seed)
  household = story.family
  for journey in story.journeys {
    for i, stop in journey.stops {
      next = journey.stops.get(i + 1)
      month = next?.month else household.wedding
      carrier = stop.scene.to
      words =
        story.tell(if next is none { "{carrier.ride} {carrier.arrival}" } else { "{carrier.ride}" })
      for role in Role.all {
        if not words.contains(household.called(role)) { continue }
        expect not (household.life(role).died is some(died) and died <= month)
        expect not (role == :groom and household.sailed < month < household.returned)
      }
    }
  }
}

test "whoever says bless you is at the wedding" (seed: u32) {
  household = story_of(seed).family
  for words in blessings + [sneezes] {
    expect wording.are_true(wording.mentions(words), household, household.wedding)
  }
}

test "some stations are closed, after their last memory and before the wedding" (seed: u32) {
  story = story_of(seed)
  expect story.stations.any((_, station) => station.closure is not none)
  for stop in all_stops(story.journeys) {
    closure = story.stations[stop.scene.place].closure else continue
    expect stop.month < closure.month < story.family.wedding
  }
}

test "the check finds each kind of contradiction" {
  story = story_of(1)
  expect is_consistent(story)

  var demolished = copy story
  demolished.stations[:limes].closure = Closure { month: story.family.quarrel, successor: "a road" }
  expect not is_consistent(demolished)

  var immortal = copy story
  immortal.family.lives[Int(Role.father)].died = story.family.wedding
  expect not is_consistent(immortal)

  var repeated = copy story
  repeated.journeys.push(story.journeys[0])
  expect not is_consistent(repeated)

  var stranded = copy story
  first_stop = story.journeys_by_speck()[1].stops[0]
  stranded.journeys = [Journey.begin(:dust, first_stop) else panic("Dust starts there")]
  expect not is_consistent(stranded)
}

test "a glove that she wore in April hasn't wintered in an umbrella by May" {
  text = text_of(story_of(699))
  expect text.contains("The Glaciarium, April 2000") and text.contains("Lost Property, May 2000")
  expect not text.contains("wintered")
}

test "Tilly, who is three on map 67, isn't at a sports day" {
  text = text_of(story_of(67))
  expect text.contains("Tilly (b. 2003)") and text.contains("Inkwell Road School, July 2006")
  expect text.contains("Tilly won nothing at the fête, so Maeve cut a yard of blue ribbon and")
}
