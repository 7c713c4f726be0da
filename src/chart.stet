// Searches for a place for everything in a story. `inspection` then checks what was found.
import random { Rng }
import ./geometry { Point }
import ./ground
import ./inspection { check, has_no_stray_name, is_faithful, is_legible, names_are_beside_rings }
import ./labels { Label, label, memory_style }
import ./layout { Draft, Layout, arrange, resume }
import ./network { Network, are_unique, sketch }
import ./particulars { Particulars }
import ./river { Terrain }
import ./routes { are_five_lines }
import ./scenery { Feature, Scenery }
import ./story { Story }

// A story with everything in its place, ready to draw.
pub type Chart {
  pub readonly story: Story,
  pub readonly network: Network,
  pub readonly labels: List<Label>,  // For each node.
  pub readonly layout: Layout,
  pub readonly river: List<Point>,
  pub readonly scenery: Scenery,
  pub readonly memory_size: Int,
  before_river: Rng,  // Gives the river the same valley and name, if it has to be laid again.
}
  // Only a Chart can be drawn, so these hold of every map.
  claim @story.holds_together() and @story.has_pollen_and_dust() and are_five_lines(@story.journeys)
  claim are_unique(@network.nodes) and @network.follows(@story.journeys)
  claim @story.family.met_as_adults()

// About half of all tries work out. A story that fails this often is given up for another.
const tries_per_story = 3

// Most stray names are mended in the first round or two.
const mending_rounds = 40

pub fn invent(edit rng: Rng) -> Chart {
  claim is_legible(result) and is_faithful(result)
  claim has_no_stray_name(result)

  loop {
    tale = story.invent(edit rng)
    for _ in 0..tries_per_story {
      chart = attempt(edit rng, tale) else continue
      check(chart)
      return chart
    }
  }
}

fn attempt(edit rng: Rng, story: Story) -> Chart? {
  proved require story.is_sound()

  network = sketch(edit rng, story.journeys)
  contents = Contents.new(story, network, memory_style.size)
  draft = try arrange(edit rng, network, contents.labels)
  chart = try contents.furnish(edit rng, draft.finish())
  if names_are_beside_rings(chart) { return chart }

  // Which try works out, and where it leaves `rng`, decide a seed's story and its built-in vow. So
  // mending comes after both, and draws from copies. The river and districts keep their names.
  var spare = copy rng
  contents.mend(
    edit spare,
    draft,
    List.filled_by(mending_rounds, round => round),
    chart.before_river,
  )
}

// The same town, for a real wedding.
pub fn Chart.retold(self, given: Particulars) -> Chart {
  claim if succeeds {
    shift = @story.family.shift_for(result.story.family.wedding)
    result.story.repeats(@story, shift, given.births)
  }

  claim if succeeds {
    is_legible(result) and is_faithful(result) and has_no_stray_name(result)
  }

  tale = given.retell(@story)
  var rng = copy @before_river, size = memory_style.size, rounds = refitting_rounds
  loop {
    if @refitted(edit rng, tale, size, rounds) is some(chart) {
      check(chart)
      return chart
    }

    if size > smallest_memory { size -= 1 } else { rounds *= 2 }
  }
}

// How far the mending goes before the memories are set smaller.
const refitting_rounds = 24

// Each round loosens only a little more of the town than the last, and long names may need most of
// it loosened. Skipping rounds gets that far in fewer tries, each of which is slow.
const refitting_stride = 3

// Labels that cover more than a quarter of the map seldom fit, and it's slow to find that out.
const most_label_area = ground.half_width * ground.half_height

// At this size, even the widest names take about the room that invented ones do at full size.
const smallest_memory = 8

// Makes room for the labels of the retold story. What isn't in the way stays where it was.
fn Chart.refitted(self, edit rng: Rng, tale: Story, memory_size: Int, rounds: Int) -> Chart? {
  proved require tale.is_sound() and @network.follows(tale.journeys)
  claim if result is some(chart) { identical(chart.story, tale) }

  contents = Contents.new(tale, @network, memory_size)
  area = contents.labels.sum(each => each.block.width * each.block.height)
  if area > most_label_area { return none }

  draft = resume(@network, contents.labels, @layout)
  tried = List.filled_by(rounds.ceil_div(refitting_stride), i => i * refitting_stride)
  contents.mend(edit rng, draft, tried, @before_river, earlier: self)
}

// All that the search has to find room for, apart from the river and the scenery.
data Contents { story: read Story, network: read Network, labels: List<Label>, memory_size: Int }

fn Contents.new(story: Story, network: Network, memory_size: Int) -> Contents {
  labels = network.nodes.map(node => label(story, node.site, memory_size))
  Contents { story, network, labels, memory_size }
}

spec fn Contents.is_sound(self) -> Bool {
  @story.is_sound() and are_unique(@network.nodes) and @network.follows(@story.journeys)
}

// Mends the draft afresh in each of these rounds, until one has room for the river and the scenery
// too. If it's from an `earlier` chart, that keeps its districts, and its stations in the zones.
fn Contents.mend(
  self,
  edit rng: Rng,
  draft: Draft,
  rounds: [Int],
  before_river: Rng,
  earlier: read Chart? = none,
) -> Chart? {
  proved require @is_sound()
  claim if result is some(chart) { identical(chart.story, @story) }

  for round in rounds {
    layout = (draft.mended(edit rng, round) else continue).finish()
    if earlier is some(before) and leaves_the_zones(before.layout, layout) { continue }
    var again = copy before_river
    if @furnish(edit again, layout, earlier?.scenery.districts) is some(chart) { return chart }
  }

  none
}

// Whether a station has been moved to somewhere beyond the outermost zone.
fn leaves_the_zones(before: Layout, after: Layout) -> Bool {
  any node in 0..after.spots.size {
    at = after.spots[node].at
    at != before.spots[node].at and ground.reach(at) >= ground.half_height
  }
}

// Adds the river and the scenery, or returns none if there's no room for them. It invents the
// districts, unless they're given.
fn Contents.furnish(self, edit rng: Rng, layout: Layout, districts: [Feature]? = none) -> Chart? {
  proved require @is_sound()

  terrain = Terrain {
    dry: layout.station_names() + layout.markers(@network) + [ground.aisle],
    runs: layout.runs,
    landings: landings(@network, layout),
  }

  before_river = copy rng
  course = try river.course(edit rng, terrain)
  found = try landscape(edit rng, @network, layout, course, districts)
  Chart {
    story: @story,
    network: @network,
    labels: @labels,
    layout,
    river: course,
    scenery: found,
    memory_size: @memory_size,
    before_river,
  }
}

fn landscape(
  edit rng: Rng,
  network: Network,
  layout: Layout,
  course: [Point],
  districts: [Feature]?,
) -> Scenery? {
  var taken = layout.station_names() + layout.obstacles(network) + [ground.aisle]
  river_name = try scenery.river_name(edit rng, course, taken)
  taken.extend(river.reaches(course).map(reach => reach.grown(river.half_width)))

  limes =
    network.nodes.find_where(node => node.site == :stop(:limes)) else panic("Pollen starts there")
  trees = try scenery.lime_trees(layout.spots[limes].at, taken)
  taken.push(trees.box)
  placed = match districts {
    some(earlier) => try scenery.resettled(edit rng, earlier, taken)
    none => scenery.districts(edit rng, taken)
  }

  Scenery { districts: placed, river_name, limes: trees }
}

// Where the stations are that have to be beside the river.
fn landings(network: Network, layout: Layout) -> List<Point> {
  var found = List<Point>()
  for index, node in network.nodes {
    if node.site is :stop(place) and place.is_waterside() { found.push(layout.spots[index].at) }
  }

  found
}
