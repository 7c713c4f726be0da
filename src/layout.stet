// Turns the sketch into a transit map by simulated annealing. It keeps nudging a station, moving a
// label or flipping a bend, and takes any change for the better and fewer and fewer for the worse.
import random { Rng }
import ./clearance { Ring, Run, name_lead }
import ./geometry { Point, Shape, bend, origin }
import ./ground
import ./labels { Label, name_style }
import ./network { Link, Network, terminus }

// Where a label is, from its station.
pub table Side | is_east: Bool {
  east         | true
  west         | false
  south_east   | true
  south_west   | false
  north_east   | true
  north_west   | false
}

// The name is at the top of a label, so one that's above its station has the name furthest from it.
fn Side.cost(self, label: Label) -> Int {
  match self {
    :east | :west => 0
    :south_east | :south_west => 10
    :north_east | :north_west => label.block.height * label.block.height / 130
  }
}

// Where a station and its label ended up.
pub data Spot { at: Point, label: Shape, side: Side }

// There's a spot for each node. `runs` are in the order of the links, and of travel along each.
pub data Layout { spots: List<Spot>, runs: List<Run> }

pub fn Layout.rings(self, network: Network) -> List<Ring> {
  List.filled_by(network.nodes.size, node => {
    Ring { centre: @spots[node].at, radius: network.nodes[node].radius() }
  })
}

// This leaves out Ah, whose name is inside its ring.
pub fn Layout.station_names(self) -> List<Shape> { @spots[1..].map(spot => spot.label) }

pub fn Layout.markers(self, network: Network) -> List<Shape> {
  @rings(network).map(ring => Shape.disc(ring.centre, ring.radius))
}

// All that a name has to keep off, apart from other names.
pub fn Layout.obstacles(self, network: Network) -> List<Shape> {
  @runs.map(run => run.shape()) + @markers(network)
}

// Stations stand on a grid of this pitch.
const pitch = 40
const moves = 40_000
const first_temperature = 900.0
const last_temperature = 8.0

// What it costs to break a rule at all, and for each pixel that it's broken by. This has to be well
// above the cost of anything that is only ugly, or a broken rule is the better bargain.
const breach_cost = 1200
const breach_cost_per_pixel = 20

// Returns none if it couldn't find room for everything. Another try often will. A name may still be
// too near to another station's ring, which is for `mended` to put right.
pub fn arrange(edit rng: Rng, network: Network, labels: [Label]) -> Draft? {
  var draft = Draft.new(network, labels)
  draft.anneal(edit rng, draft.movable(), moves)
  if draft.has_fault() { none } else { draft }
}

// Takes up a finished layout again, with labels that may no longer fit.
pub fn resume(network: Network, labels: [Label], layout: Layout) -> Draft {
  var draft = Draft.new(network, labels)
  draft.at = layout.spots.map(spot => spot.at)
  draft.sides = layout.spots.map(spot => spot.side)
  for run in layout.runs.filter(run => run.from == run.stations.0) {
    draft.slants_first[run.link] = run.from.x != run.to.x and run.from.y != run.to.y
  }

  for node in 0..network.nodes.size { draft.place(node) }
  draft
}

// Mending loosens the stations this near to one with a fault, and gives each this many moves.
const mending_reach = 300
const mending_moves = 300

// Each round of it reaches this much further than the last, and may leave the map this much uglier.
const reach_per_round = 40
const ugliness_per_round = 200

// Arranges the town again around each stray name or crowded label, and leaves the rest of it alone.
// Returns none if that breaks a rule or spoils the map. Rounds count from 0, and a later one is
// likelier to work.
pub fn Draft.mended(self, edit rng: Rng, round: Int) -> Draft? {
  var draft = Draft { ..self, minds_names: true }
  var faulty = @movable().filter(node => draft.faults(node) > 0)

  // A town with no fault only gets a later round if it left no room for the river or the scenery.
  if faulty.is_empty() and round > 0 { faulty = rng.sample(@movable(), 1) }
  reach = mending_reach + round * reach_per_round
  loose = @movable().filter(node => faulty.any(other => @at[other].distance(@at[node]) <= reach))

  draft.anneal(edit rng, loose, mending_moves * loose.size)
  spoiled = @movable().sum(node => draft.ugliness(node) - @ugliness(node))
  if draft.has_fault() or spoiled > (round + 1) * ugliness_per_round { none } else { draft }
}

fn Draft.anneal(edit self, edit rng: Rng, nodes: [Int], move_count: Int) {
  for move in 0..move_count {
    cooled = (last_temperature / first_temperature).pow(F64(move) / F64(move_count))
    tolerance = -first_temperature * cooled * (1.0 - rng.float()).ln()
    node = nodes[rng.below(nodes.size)]
    @try_move(edit rng, node, tolerance.to_int() else panic("a tolerance is a small number"))
  }
}

// Something that takes up room. A straight link has nothing in the slot for its second run.
type Kind = label(Size) | marker(Size) | run(Run) | aisle | nothing
data Footprint { kind: Kind, shape: Shape }

const no_footprint = Footprint { kind: :nothing, shape: Shape.between(origin, origin) }

pub type Draft {
  network: read Network,
  labels: [Label],
  at: List<Point>,            // For each node.
  sides: List<Side>,          // For each node.
  slants_first: List<Bool>,   // For each link.
  links_at: List<List<Int>>,  // For each node.
  // Two for each node, then two for each link, and then those that never move.
  footprints: List<Footprint>,
  slots: List<List<Int>>,     // For each node, the footprints that move with it.
  minds_names: Bool = false,  // Whether a stray name counts as a fault.
}

// Every node but Ah.
fn Draft.movable(self) -> List<Int> { List.filled_by(@at.size - 1, i => i + 1) }

fn label_slot(node: Int) -> Int { 2 * node }
fn run_slot(network: Network, link: Int) -> Int { 2 * (network.nodes.size + link) }

fn snapped(x: Int) -> Int { (x + pitch / 2).floor_div(pitch) * pitch }

fn Draft.new(network: Network, labels: [Label]) -> Draft {
  var links_at = List.filled(network.nodes.size, List<Int>())
  var slots =
    List.filled_by(network.nodes.size, node => List.filled_by(2, i => label_slot(node) + i))
  for index, link in network.links {
    for node in [link.from, link.to] {
      links_at[node].push(index)
      slots[node].extend([run_slot(network, index), run_slot(network, index) + 1])
    }
  }

  var draft = Draft {
    network,
    labels,
    at: network.nodes.map(node => Point { x: snapped(node.home.x), y: snapped(node.home.y) }),
    sides: network.nodes.map(node => if node.home.x > 0 {
      Side.south_east
    } else {
      Side.south_west
    }),
    slants_first: List.filled(network.links.size, true),
    links_at,
    footprints: List.filled(run_slot(network, network.links.size), no_footprint),
    slots,
  }

  draft.footprints.push(Footprint { kind: :aisle, shape: ground.aisle })
  for node in 0..network.nodes.size { draft.place(node) }
  draft
}

// Brings a node's footprints up to date.
fn Draft.place(edit self, node: Size) {
  if node != terminus {
    @footprints[label_slot(node)] = Footprint { kind: :label(node), shape: @label_box(node) }
  }

  marker = Shape.disc(@at[node], @network.nodes[node].radius())
  @footprints[label_slot(node) + 1] = Footprint { kind: :marker(node), shape: marker }
  for i in 0..@links_at[node].size {
    link = @links_at[node][i]
    (from, turn, to) = @route(link)
    for half, (start, end) in [(from, turn), (turn, to)] {
      run = Run { from: start, to: end, link, stations: (from, to) }
      footprint = if start == end {
        no_footprint
      } else {
        Footprint { kind: :run(run), shape: run.shape() }
      }

      @footprints[run_slot(@network, link) + half] = footprint
    }
  }
}

fn Draft.route(self, link: Int) -> (Point, Point, Point) {
  from = @at[@network.links[link].from]
  to = @at[@network.links[link].to]
  (from, bend(from, to, @slants_first[link]), to)
}

fn Draft.label_box(self, node: Int) -> Shape {
  label = @labels[node]
  side = @sides[node]
  radius = @network.nodes[node].radius()
  (across, down) = match side {
    :east | :west => (radius + 14, -label.name.top - name_style.height() / 2)
    :south_east | :south_west => (radius + 4, radius + 4)
    :north_east | :north_west => (radius + 4, -radius - 4 - label.block.height)
  }

  corner = @at[node].moved(if side.is_east { across } else { -across - label.block.width }, down)
  Shape.box(corner, label.block.width, label.block.height)
}

// Changes something about one node, and undoes that if it costs more than `tolerance`.
fn Draft.try_move(edit self, edit rng: Rng, node: Int, tolerance: Int) {
  link = @links_at[node][rng.below(@links_at[node].size)]
  saved = (@at[node], @sides[node], @slants_first[link])
  limit = @ugliness(node) + @faults(node) + tolerance

  shifts = rng.chance(0.7)
  if shifts {
    stride = if rng.chance(0.25) { 4 } else { 1 }
    dx = rng.between(-stride, stride)
    dy = rng.between(-stride, stride)
    @at[node] = @at[node].moved(dx * pitch, dy * pitch)
  }

  if rng.chance(if shifts { 0.3 } else { 0.8 }) {
    @sides[node] = Side.all[rng.below(Side.all.size)]
  }

  if rng.chance(if shifts { 0.2 } else { 0.5 }) { @slants_first[link] = not @slants_first[link] }
  @place(node)
  budget = limit - @ugliness(node)
  if @faults(node, budget) <= budget { return }

  (at, side, slants_first) = saved
  @at[node] = at
  @sides[node] = side
  @slants_first[link] = slants_first
  @place(node)
}

fn breach(pixels: Int) -> Int {
  if pixels > 0 { breach_cost + breach_cost_per_pixel * pixels } else { 0 }
}

fn Draft.has_fault(self) -> Bool { @movable().any(node => @faults(node) > 0) }

// The cost of the rules that a node breaks. It may stop counting once that's over `budget`.
fn Draft.faults(self, node: Int, budget: Int = Int.max_value()) -> Int {
  cost = @breaches(@slots[node], budget)
  if @minds_names and cost <= budget { cost + @straying(node) } else { cost }
}

// The cost of this node's name seeming to be another's, and of another's seeming to be its own.
fn Draft.straying(self, node: Int) -> Int {
  var cost = @mix_up(node, terminus)
  for other in 1..@at.size {
    if other != node { cost += @mix_up(node, other) + @mix_up(other, node) }
  }

  cost
}

// The cost of one node's name being too near to the other's ring.
fn Draft.mix_up(self, named: Int, other: Int) -> Int {
  name = @labels[named].name_box(@footprints[label_slot(named)].shape, @sides[named].is_east)
  breach(@ring(named).gap(name) + name_lead - @ring(other).gap(name))
}

fn Draft.ring(self, node: Int) -> Ring {
  Ring { centre: @at[node], radius: @network.nodes[node].radius() }
}

// The cost of the rules that these footprints break.
fn Draft.breaches(self, slots: [Int], budget: Int) -> Int {
  var cost = 0
  for slot in slots {
    if cost > budget { break }
    footprint = @footprints[slot]
    if footprint.kind is :nothing { continue }
    cost += breach(footprint.shape.overhang(ground.frame))
    for index, other in @footprints {
      if index == slot or footprint.shape.is_far_from(other.shape, most_room) { continue }

      // This pair has its turn the other way round.
      if index < slot and slots.has(index) { continue }
      cost += crowding(footprint, other)
    }
  }

  cost
}

// No two footprints need more room between them than this.
const most_room = 60

fn crowding(a: Footprint, b: Footprint) -> Int {
  room = match (a.kind, b.kind) {
    (:nothing, _) | (_, :nothing) => return 0
    (:run(ours), :run(theirs)) => {
      return if ours.link == theirs.link or ours.keeps_off(theirs) { 0 } else { 4 * breach_cost }
    }
    (:run(run), :marker(_)) => if ends_in(run, b.shape) { return 0 } else { 22 }
    (:marker(_), :run(run)) => if ends_in(run, a.shape) { return 0 } else { 22 }
    (:marker(_), :marker(_)) => most_room

    // A label stands well off other stations, so that it's plain whose it is.
    (:label(ours), :marker(theirs)) | (:marker(ours), :label(theirs)) => {
      if ours == theirs { return 0 } else { 54 }
    }
    (:label(_), :label(_)) => 26
    else => 16
  }

  breach(room - a.shape.gap(b.shape))
}

// Whether this marker is the station at which the run starts or ends.
fn ends_in(run: Run, marker: Shape) -> Bool {
  centre = marker.centre()
  (centre == run.from and centre == run.stations.0)
    or (centre == run.to and centre == run.stations.1)
}

// The cost of everything that's allowed but ugly, in the parts of the map that a node affects.
fn Draft.ugliness(self, node: Int) -> Int {
  astray = @at[node].distance(@network.nodes[node].home)
  var cost = @sides[node].cost(@labels[node]) + astray * astray / 500
  cost += 20 * max(ground.reach(@at[node]) - (ground.half_height - 30), 0)
  for index, link in @network.links {
    is_ours = link.from == node or link.to == node
    if is_ours { cost += @link_cost(index, link) }
    if link.next is some(next) and (is_ours or @network.links[next].to == node) {
      cost += turn_cost(@last_heading(index), @first_heading(next))
    }
  }

  cost
}

fn Draft.link_cost(self, index: Int, link: Link) -> Int {
  (from, turn, to) = @route(index)
  var cost = 3 * max(160 - from.distance(to), 0)
  if turn != from and turn != to {
    cost += if min(from.distance(turn), turn.distance(to)) < 2 * pitch { 130 } else { 70 }
  }

  if link.speck is not none { cost += breach(ground.reach(to) + 20 - ground.reach(from)) }
  cost
}

fn Draft.first_heading(self, link: Int) -> Point {
  (from, turn, to) = @route(link)
  from.heading(if turn == from { to } else { turn })
}

fn Draft.last_heading(self, link: Int) -> Point {
  (from, turn, to) = @route(link)
  (if turn == to { from } else { turn }).heading(to)
}

// A line looks best going straight through a station, and worst doubling back.
fn turn_cost(arriving: Point, leaving: Point) -> Int {
  agreement = arriving.x * leaving.x + arriving.y * leaving.y
  if arriving == leaving {
    0
  } else if agreement > 0 {
    90
  } else if agreement == 0 {
    260
  } else {
    1200
  }
}

pub fn Draft.finish(self) -> Layout {
  Layout {
    spots: List.filled_by(@at.size, node => {
      Spot { at: @at[node], label: @label_box(node), side: @sides[node] }
    }),
    runs: @footprints.filter_map(footprint => if footprint.kind is :run(run) { run } else { none }),
  }
}
