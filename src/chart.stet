// A story with everything in its place, checked and ready to draw.
import random { Rng }
import ./geometry { Point }
import ./ground
import ./inspection { check, has_no_stray_name, is_faithful, is_legible, names_are_beside_rings }
import ./labels { Label, label, memory_style }
import ./layout { Layout, arrange, resume }
import ./network { Network, are_unique, sketch }
import ./particulars { Particulars }
import ./river { Terrain }
import ./routes { are_five_lines }
import ./scenery { Feature }
import ./story { Story }

pub type Chart {
  pub readonly story: Story,
  pub readonly network: Network,
  pub readonly labels: List<Label>,  // For each node.
  pub readonly layout: Layout,
  pub readonly river: List<Point>,
  pub readonly scenery: List<Feature>,  // The districts, and then the river's name and the limes.
  pub readonly memory_size: Int = memory_style.size,
  before_river: Rng,  // Gives the river the same valley and name, if it has to be laid again.
}
  // Only a Chart can be drawn, so these hold of every map.
  claim @story.holds_together() and @story.has_pollen_and_dust() and are_five_lines(@story.journeys)
  claim are_unique(@network.nodes) and @network.follows(@story.journeys)
  claim @story.family.met_as_adults()

// About half of all tries work out. A story that fails this often is given up for another.
const tries_per_story = 3

// Most stray names are mended in the first round or two.
const mending_rounds = 40

pub fn invent(edit rng: Rng) -> Chart {
  claim is_legible(result) and is_faithful(result)
  claim has_no_stray_name(result)

  loop {
    tale = story.invent(edit rng)
    for _ in 0..tries_per_story {
      chart = attempt(edit rng, tale) else continue
      check(chart)
      return chart
    }
  }
}

// The same town, for a real wedding.
pub fn Chart.retold(self, given: Particulars) -> Chart {
  claim if succeeds {
    shift = @story.family.shift_for(result.story.family.wedding)
    result.story.repeats(@story, shift, given.births)
  }

  claim if succeeds {
    is_legible(result) and is_faithful(result) and has_no_stray_name(result)
  }

  tale = given.retell(@story)
  var rng = copy @before_river, size = memory_style.size, rounds = refitting_rounds
  loop {
    if @refitted(edit rng, tale, size, rounds) is some(chart) {
      check(chart)
      return chart
    }

    if size > smallest_memory { size -= 1 } else { rounds *= 2 }
  }
}

// Every third round of mending is tried, as far as this one, before the memories are set smaller.
const refitting_rounds = 24

// Labels that cover more than a quarter of the map seldom fit, and it's slow to find that out.
const most_label_area = ground.half_width * ground.half_height

// At this size, even the widest names take about the room that invented ones do at full size.
const smallest_memory = 8

// Makes room for the labels of the retold story. What isn't in the way stays where it was.
fn Chart.refitted(self, edit rng: Rng, tale: Story, memory_size: Int, rounds: Int) -> Chart? {
  proved require tale.is_sound() and @network.follows(tale.journeys)
  claim if result is some(chart) { identical(chart.story, tale) }

  labels = @network.nodes.map(node => label(tale, node.site, memory_size))
  if labels.sum(each => each.block.width * each.block.height) > most_label_area { return none }

  draft = resume(@network, labels, @layout)
  districts = @scenery[..@scenery.size - 2]
  for round in 0..rounds by 3 {
    mended = (draft.mended(edit rng, round) else continue).finish()
    if leaves_the_zones(@layout, mended) { continue }
    var again = copy @before_river
    chart = furnish(edit again, tale, @network, labels, mended, districts) else continue
    return Chart { ..chart, memory_size }
  }

  none
}

// Whether a station has been moved to somewhere beyond the outermost zone.
fn leaves_the_zones(before: Layout, after: Layout) -> Bool {
  any node in 0..after.spots.size {
    at = after.spots[node].at
    at != before.spots[node].at and ground.reach(at) >= ground.half_height
  }
}

fn attempt(edit rng: Rng, story: Story) -> Chart? {
  proved require story.is_sound()

  network = sketch(edit rng, story.journeys)
  labels = network.nodes.map(node => label(story, node.site))
  draft = try arrange(edit rng, network, labels)
  chart = try furnish(edit rng, story, network, labels, draft.finish())
  if names_are_beside_rings(chart) { return chart }

  // Which try works out, and where it leaves `rng`, decide a seed's story and its built-in vow. So
  // mending comes after both, and draws from copies. The river and districts keep their names.
  var spare = copy rng
  for round in 0..mending_rounds {
    mended = draft.mended(edit spare, round) else continue
    var again = copy chart.before_river
    if furnish(edit again, story, network, labels, mended.finish()) is some(found) { return found }
  }

  none
}

// Adds the river and the scenery, or returns none if there's no room for them. It invents the
// districts, unless they're given.
fn furnish(
  edit rng: Rng,
  story: Story,
  network: Network,
  labels: [Label],
  layout: Layout,
  districts: [Feature]? = none,
) -> Chart? {
  proved require story.is_sound()
  proved require are_unique(network.nodes) and network.follows(story.journeys)

  terrain = Terrain {
    dry: layout.station_names() + layout.markers(network) + [ground.aisle],
    runs: layout.runs,
    landings: landings(network, layout),
  }

  before_river = copy rng
  course = try river.course(edit rng, terrain)
  features = try landscape(edit rng, network, layout, course, districts)
  Chart { story, network, labels, layout, river: course, scenery: features, before_river }
}

fn landscape(
  edit rng: Rng,
  network: Network,
  layout: Layout,
  course: [Point],
  districts: [Feature]?,
) -> List<Feature>? {
  var taken = layout.station_names() + layout.obstacles(network) + [ground.aisle]
  river_name = try scenery.river_name(edit rng, course, taken)
  taken.extend(river.reaches(course).map(reach => reach.grown(river.half_width)))

  limes =
    network.nodes.find_where(node => node.site == :stop(:limes)) else panic("Pollen starts there")
  trees = try scenery.lime_trees(layout.spots[limes].at, taken)
  taken.push(trees.box)
  placed = match districts {
    some(earlier) => try scenery.resettled(edit rng, earlier, taken)
    none => scenery.districts(edit rng, taken)
  }

  placed + [river_name, trees]
}

// Where the stations are that have to be beside the river.
fn landings(network: Network, layout: Layout) -> List<Point> {
  var found = List<Point>()
  for index, node in network.nodes {
    if node.site is :stop(place) and place.is_waterside() { found.push(layout.spots[index].at) }
  }

  found
}
