// Searches the scenes for a set of journeys that can all be true at once.
import random { Rng }
import ./calendar { Month }
import ./carriers { Carrier }
import ./chance { shuffled }
import ./family { Family }
import ./journey { Journey, Speck, Stop }
import ./people { Role }
import ./scenes { Scene }
import ./wording { Mention, are_true, mentions }

const line_count = 5
const min_interchanges = 3

// What's wanted of the line that's being added to `earlier`.
data Brief { family: read Family, earlier: [Journey], length: Int, must_meet: Bool }

// Every memory agrees with the family's dates.
pub spec fn are_true_of(stops: [Stop], family: Family) -> Bool {
  every stop in stops { stop.scene.is_true_in(family, stop.month) }
}

// The two don't use the same carrier, or tell the same milestone.
spec fn are_distinct(a: Scene, b: Scene) -> Bool {
  is_milestone =
    a.occasion is :quarrel | :sailing | :homecoming | :funeral | :moving_day | :adoption | :proposal
  a.to != b.to and not (is_milestone and a.occasion == b.occasion)
}

// The scene doesn't take its line back to a place, or repeat anything from that line or the earlier
// ones.
spec fn is_new(scene: Scene, stops: [Stop], earlier: [Journey]) -> Bool {
  (every stop in stops {
    stop.scene.place != scene.place and are_distinct(stop.scene, scene)
  })
    and every other in earlier {
      every stop in other.stops { are_distinct(stop.scene, scene) }
    }
}

spec fn are_new(stops: [Stop], earlier: [Journey]) -> Bool {
  every i in 0..stops.size { is_new(stops[i].scene, stops[..i], earlier) }
}

pub spec fn repeat_nothing(lines: [Journey]) -> Bool {
  every i in 0..lines.size { are_new(lines[i].stops, lines[..i]) }
}

// Each line has its own speck, and five or six stops.
pub spec fn are_five_lines(lines: [Journey]) -> Bool {
  lines.size == 5 and every i in 0..5 {
    5 <= lines[i].stops.size <= 6 and every j in 0..i { lines[j].speck != lines[i].speck }
  }
}

// Returns the journeys in an order in which each shares places only with those beside it, and at
// most one with each. That lets them fan out around the terminus, with no crossing but at a
// station. Returns none if the first lines leave nothing for the later ones.
pub fn find(edit rng: Rng, family: Family) -> List<Journey>? {
  claim if result is some(lines) { are_five_lines(lines) and repeat_nothing(lines) }
  claim if result is some(lines) {
    lines.any(line => line.speck == :pollen) and lines.any(line => line.speck == :dust)
  }

  claim if result is some(lines) {
    every line in lines {
      are_true_of(line.stops, family) and is_at_wedding(line.carrier(), family)
    }
  }

  specks = choose_specks(edit rng)
  var journeys = List<Journey>(), interchanges = 0
  for done, speck in specks {
    invariant journeys.size == done and every i in 0..done { journeys[i].speck == specks[i] }
    invariant every line in journeys {
      5 <= line.stops.size <= 6 and are_true_of(line.stops, family)
    }

    brief = Brief { family, earlier: journeys, length: rng.between(5, 6), must_meet: true }
    meeting = if journeys.is_empty() { none } else { search(edit rng, brief, speck, none) }
    if meeting is not none { interchanges += 1 }
    found = try (meeting else search(edit rng, Brief { ..brief, must_meet: false }, speck, none))
    journeys.push(found)
  }

  if interchanges < min_interchanges { return none }
  journeys
}

fn choose_specks(edit rng: Rng) -> List<Speck> {
  claim result.size == 5 and result.has(:pollen) and result.has(:dust)
  claim every i in 0..result.size {
    every j in 0..i { result[i] != result[j] }
  }

  others = Speck.all.filter(speck => speck is not :pollen | :dust)
  shuffled(edit rng, rng.sample(others, line_count - 2) + [Speck.pollen, Speck.dust])
}

// Tries every way of going on from `so_far`, in a random order.
fn search(edit rng: Rng, brief: Brief, speck: Speck, so_far: Journey?) -> Journey? {
  proved require if so_far is some(journey) {
    journey.speck == speck and are_true_of(journey.stops, brief.family)
  }

  proved require if so_far is some(journey) { are_new(journey.stops, brief.earlier) }
  claim if result is some(whole) { are_new(whole.stops, brief.earlier) }
  claim if result is some(whole) { is_at_wedding(whole.carrier(), brief.family) }
  claim if result is some(whole) { whole.speck == speck and whole.stops.size == brief.length }
  claim if result is some(whole) { are_true_of(whole.stops, brief.family) }

  stops: [Stop] = if so_far is some(journey) { journey.stops } else { [] }
  if so_far is some(journey) and stops.size == brief.length {
    is_wanted = can_arrive(journey, brief.family) and (brief.has_met(stops) or not brief.must_meet)
    return if is_wanted { journey } else { none }
  }

  carrier = so_far?.carrier()
  onward = Scene.all.filter(scene => {
    scene.from == carrier and (carrier is not none or scene.place == speck.source)
  })

  for scene in shuffled(edit rng, onward) {
    if not brief.allows(stops, scene) { continue }
    month = brief.choose_month(edit rng, stops, scene) else continue
    stop = Stop { scene, month }
    longer = if so_far is some(journey) { journey.then(stop) } else { Journey.begin(speck, stop) }
    if longer is none { panic("the scene and its month were chosen to follow on") }
    if search(edit rng, brief, speck, longer) is some(whole) { return whole }
  }

  none
}

// The people who have to be at the wedding for each carrier to arrive.
const escorts: List<List<Mention>> =
  Carrier.all.map(carrier => mentions("{carrier.ride} {carrier.arrival}"))

pub fn is_escort(role: Role, carrier: Carrier) -> Bool {
  escorts[Int(carrier)].any(mention => mention.role == role)
}

pub spec fn is_at_wedding(carrier: Carrier, family: Family) -> Bool {
  carrier.comes_to_wedding() and every mention in escorts[Int(carrier)] {
    family.bears_out(mention.role, mention.whereabouts, family.wedding)
  }
}

pub proof fn still_repeat_nothing(later: [Journey], lines: [Journey], shift: Int) {
  require repeat_nothing(lines) and later.size == lines.size
  require every i in 0..lines.size { later[i].repeats(lines[i], shift) }
  claim repeat_nothing(later)
}

pub proof fn stays_true(
  later: Journey,
  later_family: Family,
  line: Journey,
  family: Family,
  shift: Int,
) {
  require are_true_of(line.stops, family) and is_at_wedding(line.carrier(), family)
  require later.repeats(line, shift) and later_family.repeats(family, shift, Map())
  require family.has_no_death_to_come() and later_family.wedding >= family.wedding + shift
  claim are_true_of(later.stops, later_family) and is_at_wedding(later.carrier(), later_family)
}

// Whether the journey's last carrier can bring the speck to the wedding.
pub fn can_arrive(journey: Journey, family: Family) -> Bool {
  claim if result { is_at_wedding(journey.carrier(), family) }

  carrier = journey.carrier()
  carrier.comes_to_wedding() and are_true(escorts[Int(carrier)], family, family.wedding)
}

// Two scenes can't both be told if they'd give one thing two histories, or one event two versions.
pub fn clash(a: Scene, b: Scene) -> Bool {
  claim result == not are_distinct(a, b)

  a.to == b.to or (a.occasion == b.occasion and a.occasion.happens_once())
}

fn Brief.has_met(self, stops: [Stop]) -> Bool {
  stops.any(stop => @earlier.any(other => other.visits(stop.scene.place)))
}

fn Brief.allows(self, stops: [Stop], scene: Scene) -> Bool {
  claim if result { is_new(scene, stops, @earlier) }

  if stops.any(stop => stop.scene.place == scene.place or clash(stop.scene, scene)) { return false }
  if @earlier.any(other => other.stops.any(stop => clash(stop.scene, scene))) { return false }
  for index, other in @earlier {
    position = other.position_of(scene.place) else continue
    if index != @earlier.size - 1 or @has_met(stops) { return false }

    // The lines have to be about as far from Ah as each other, and not both about to arrive.
    theirs = other.stops.size - position
    ours = @length - stops.size
    if (theirs - ours).abs() > 1 or theirs + ours == 2 { return false }
  }

  true
}

// Picks a month after the last stop's, and early enough to leave time for the stops to come.
fn Brief.choose_month(self, edit rng: Rng, stops: [Stop], scene: Scene) -> Month? {
  claim if result is some(month) { scene.is_true_in(@family, month) }

  (first, last) = scene.occasion.span(@family)
  start = if stops.last() is some(stop) { max(first, stop.month + 1) } else { first }
  var months = List<Month>()
  for month in start..=last {
    if scene.fits(@family, month) { months.push(month) }
  }

  earliest = try months.first()
  latest = earliest + (@family.wedding - earliest) * 3 / (2 * (@length - stops.size) + 1)
  rng.choice(months.filter(month => month <= latest))
}
