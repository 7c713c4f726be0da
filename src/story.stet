// A town, its people, and the journeys of the specks through their past.
import random { Rng }
import ./calendar { Month, year }
import ./chance { one_of, shuffled }
import ./family { Births, Family }
import ./journey { Journey, Stop }
import ./people { Role }
import ./places { Place }
import ./routes
import ./scenes
import ./wording

pub data Closure { month: Month, successor: Text }
pub data Station { name: Text, closure: Closure? = none }

pub data Story {
  town: Text,
  family: Family,
  journeys: List<Journey>,  // In the order that `routes.find` gives.
  stations: Map<Place, Station>,
  sneeze: Text,    // The memory at Ah, with its tags.
  blessing: Text,  // The memory at Bless You, with its tags.
}

pub const sneezes = "[bride] breathed in, and went on breathing in.|[bride] stopped, and looked a long way up.|Everything that had ever happened to [bride] arrived at once."

const blessings: List<Text> = [
  "[groom] said it before the vicar could, and has been counting it as part of the vow ever since.",
  "The whole church said it, and [mother] would swear that she heard [late father] among them.",
  "[niece] said it first, loudly, and then explained about using a tissue.",
  "The vicar said it, and being a professional, made it last the rest of their lives.",
  "[gran] said it a moment early, having seen it coming for years.",
]

// The stop has a station, which hasn't been demolished by the month of its memory.
spec fn is_standing(stations: Map<Place, Station>, stop: Stop) -> Bool {
  stations.get(stop.scene.place) is some(station)
    and not (station.closure is some(closure) and closure.month <= stop.month)
}

// The lives never contradict each other.
pub spec fn Story.holds_together(self) -> Bool {
  @family.has_no_death_to_come() and routes.repeat_nothing(@journeys) and every line in @journeys {
    routes.are_true_of(line.stops, @family)
      and routes.is_at_wedding(line.carrier(), @family)
      and every stop in line.stops {
        stop.month < @family.wedding and is_standing(@stations, stop)
      }
  }
}

// Pollen sets out in the month of the quarrel, and Dust after her father has died.
pub spec fn Story.has_pollen_and_dust(self) -> Bool {
  father = @family.lives[Int(Role.father)]
  (any line in @journeys {
    line.speck == :pollen and line.stops[0].month == @family.quarrel
  })
    and any line in @journeys {
      line.speck == :dust and father.died is some(died) and died < line.stops[0].month
    }
}

// All that a story needs before it can be drawn.
pub spec fn Story.is_sound(self) -> Bool {
  @holds_together()
    and @has_pollen_and_dust()
    and routes.are_five_lines(@journeys)
    and @family.met_as_adults()
}

pub fn invent(edit rng: Rng) -> Story {
  claim is_consistent(result)
  claim result.holds_together() and result.has_pollen_and_dust()
  claim routes.are_five_lines(result.journeys) and result.family.met_as_adults()

  household = family.invent(edit rng)
  var found: List<Journey>? = none
  while found is none { found = routes.find(edit rng, household) }
  journeys = found else panic("the loop ends when they're found")

  story = Story {
    town: town_name(edit rng),
    stations: name_stations(edit rng, journeys, household.wedding),
    sneeze: one_of(edit rng, sneezes),
    blessing: blessings[rng.below(blessings.size)],
    family: household,
    journeys,
  }

  if not is_consistent(story) { panic("the story contradicts itself") }
  story
}

fn town_name(edit rng: Rng) -> Text {
  start = one_of(edit rng, "Tickle|Snuffle|Nettle|Catkin|Tissing|Rheum|Sniffer|Teasel|Nostle")
  end = one_of(edit rng, "ford|bridge|wick|mouth|by|ham|minster|thorpe")
  "{start}{end}{one_of(edit rng, "|| Magna| Spa| Regis| St Mary")}"
}

// Names each place that's visited, and demolishes a few of them once the stories are done with
// them.
fn name_stations(edit rng: Rng, journeys: [Journey], wedding: Month) -> Map<Place, Station> {
  claim every line in journeys {
    every stop in line.stops { is_standing(result, stop) }
  }

  claim every _, station in result {
    if station.closure is some(closure) { closure.month < wedding }
  }

  last_visits = last_visits_of(all_stops(journeys))
  var stations = Map<Place, Station>(), to_close = rng.between(3, 5)
  places = shuffled(edit rng, last_visits.keys())
  for done, place in places {
    invariant every named in places[..done] { stations.has(named) }
    invariant every named, station in stations {
      if station.closure is some(closure) {
        last_visits.get(named) is some(last) and last < closure.month < wedding
      }
    }

    var station = Station { name: one_of(edit rng, place.names).replace("'", "’") }
    soonest = last_visits[place] + 6
    if to_close > 0 and place.can_be_demolished() and soonest < wedding {
      successor = one_of(edit rng, place.successors).replace("'", "’")
      station.closure = Closure { month: rng.between(soonest, wedding - 1), successor }
      to_close -= 1
    }

    stations[place] = station
  }

  stations
}

fn last_visits_of(stops: [Stop]) -> Map<Place, Month> {
  claim every stop in stops {
    result.get(stop.scene.place) is some(last) and stop.month <= last
  }

  var last_visits = Map<Place, Month>()
  for stop in stops {
    edit last_visit = last_visits.get_or_insert(stop.scene.place, stop.month)
    last_visit = max(last_visit, stop.month)
  }

  last_visits
}

fn all_stops(journeys: [Journey]) -> List<Stop> {
  claim every line in journeys {
    every stop in line.stops { result.has(stop) }
  }

  journeys.flat_map(journey => journey.stops)
}

// Checks the whole story against the family's dates, the town's, and itself.
pub fn is_consistent(story: Story) -> Bool {
  stops = all_stops(story.journeys)
  for i, stop in stops {
    station = story.stations.get(stop.scene.place) else return false
    if station.closure is some(closure) and closure.month <= stop.month { return false }
    if stop.month >= story.family.wedding or not stop.scene.fits(story.family, stop.month) {
      return false
    }

    if stops[..i].any(other => routes.clash(other.scene, stop.scene)) { return false }
  }

  story.journeys.all(journey => routes.can_arrive(journey, story.family))
}

// This person has no part in any line until after this month.
pub spec fn Story.is_silent_until(self, role: Role, month: Month) -> Bool {
  every line in @journeys {
    (every stop in line.stops {
      if stop.scene.involves(role) { month < stop.month }
    }) and if routes.is_escort(role, line.carrier()) { month < @family.wedding }
  }
}

// The month of the earliest memory that has this person, or something of theirs.
pub fn Story.first_memory_of(self, role: Role) -> Month? {
  claim every month: Month {
    if not (result is some(first) and first <= month) { @is_silent_until(role, month) }
  }

  stops = all_stops(@journeys).filter(stop => stop.scene.involves(role))
  var months = stops.map(stop => stop.month)
  is_at_wedding = @journeys.any(journey => routes.is_escort(role, journey.carrier()))
    or wording.mentions("{@sneeze} {@blessing}").any(mention => mention.role == role)
  if is_at_wedding { months.push(@family.wedding) }
  months.min()
}

spec fn Station.repeats(self, other: Station, shift: Int) -> Bool {
  @name == other.name and match (@closure, other.closure) {
    (some(ours), some(theirs)) => {
      ours.successor == theirs.successor and ours.month == theirs.month + shift
    }
    (none, none) => true
    else => false
  }
}

// It has the same lives, lines, stops, memories, carriers and closures, each this many months
// later, except that these births are in their given years.
pub spec fn Story.repeats(self, other: Story, shift: Int, births: Births) -> Bool {
  @family.repeats(other.family, shift, births)
    and @sneeze == other.sneeze
    and @blessing == other.blessing
    and @journeys.size == other.journeys.size
    and (every i in 0..@journeys.size { @journeys[i].repeats(other.journeys[i], shift) })
    and every place, station in other.stations {
      @stations.get(place) is some(ours) and ours.repeats(station, shift)
    }
}

// Puts the wedding in this month. The past moves by whole years, so each memory keeps its season.
pub fn Story.redated(self, wedding: Month) -> Story {
  claim result.family.wedding == wedding and result.repeats(self, @family.shift_for(wedding), Map())
  claim if @is_sound() { result.is_sound() }

  shift = @family.shift_for(wedding)
  var stations = copy @stations
  for _, edit station in stations {
    if edit station.closure is some(closure) { closure.month += shift }
  }

  journeys = @journeys.map(journey => journey.shifted(shift))
  later = Story { ..self, family: @family.redated(wedding), journeys, stations }
  prove if @is_sound() { later.is_sound() } by { stays_sound(later, self, shift) }
  later
}

// The wedding may be put off by more than the past is, since nobody dies in the meantime.
proof fn stays_sound(later: Story, story: Story, shift: Int) {
  require story.is_sound() and later.repeats(story, shift, Map())
  require later.family.wedding >= story.family.wedding + shift and later.family.met_as_adults()
  claim later.is_sound()

  routes.still_repeat_nothing(later.journeys, story.journeys, shift)
  prove every i in 0..later.journeys.size {
    routes.are_true_of(later.journeys[i].stops, later.family)
      and routes.is_at_wedding(later.journeys[i].carrier(), later.family)
  } by {
    routes.stays_true(later.journeys[i], later.family, story.journeys[i], story.family, shift)
  }

  prove every i in 0..later.journeys.size {
    every j in 0..later.journeys[i].stops.size {
      stop = later.journeys[i].stops[j]
      stop.month < later.family.wedding and is_standing(later.stations, stop)
    }
  }
}

// A birth can move to any time before that person's first memory.
pub proof fn bears_births(real: Story, story: Story, births: Births) {
  require story.is_sound() and real.family.repeats(story.family, 0, births)
  require real.family.wedding == story.family.wedding and real.family.met_as_adults()
  require identical(real.journeys, story.journeys) and identical(real.stations, story.stations)
  require every role: Role {
    if births.has(role) {
      real.is_silent_until(role, real.family.lives[Int(role)].born)
    }
  }

  claim real.is_sound()

  prove every line in real.journeys { routes.are_true_of(line.stops, real.family) } by {
    prove every stop in line.stops { stop.scene.is_true_in(real.family, stop.month) } by {
      scenes.outlasts_births(stop.scene, stop.month, real.family, story.family, births)
    }
  }

  prove every line in real.journeys { routes.is_at_wedding(line.carrier(), real.family) }
}

// Fills in the names in a scene's or a carrier's words.
pub fn Story.tell(self, template: Str) -> Text { wording.fill(template, @family) }

// Pollen and Dust come first.
pub fn Story.journeys_by_speck(self) -> List<Journey> {
  @journeys.sorted_by(journey => Int(journey.speck))
}

pub fn Closure.notice(self) -> Text { "Demolished {year(@month)}, now {@successor}" }
