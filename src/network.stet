// The story as a graph of stations and links, with a rough sketch of where each station belongs.
import math { pi }
import random { Rng }
import ./geometry { Point, origin }
import ./ground
import ./journey { Journey, Speck, Stop }
import ./places { Place }

pub type Site = terminus | bless_you | stop(Place)

// `home` is where the sketch puts the station.
pub data Node { site: Site, is_interchange: Bool = false, home: Point = origin }

// A speck goes from one node to the next. The thin line out has no speck. `next` is the link that
// the same line takes after this one.
pub data Link { from: Size, to: Size, speck: Speck?, next: Size? = none }

pub data Network { nodes: List<Node>, links: List<Link> }

pub const terminus = 0
const bless_you = 1

pub fn Node.radius(self) -> Int {
  if @site is :terminus { ground.terminus_radius } else if @is_interchange { 19 } else { 13 }
}

// No two nodes stand for the same site, so lines that share a place have to share its node.
pub spec fn are_unique(nodes: [Node]) -> Bool {
  every i in 0..nodes.size {
    every j in 0..i { nodes[i].site != nodes[j].site }
  }
}

spec fn stands_for(nodes: [Node], node: Int, site: Site) -> Bool {
  0 <= node < nodes.size and nodes[node].site == site
}

// The link takes the line's speck from that stop to the next, or from its last stop to Ah.
spec fn is_leg(nodes: [Node], link: Link, line: Journey, stop: Int) -> Bool {
  0 <= stop < line.stops.size
    and link.speck == some(line.speck)
    and stands_for(nodes, link.from, :stop(line.stops[stop].scene.place))
    and stands_for(
      nodes,
      link.to,
      if stop + 1 < line.stops.size { :stop(line.stops[stop + 1].scene.place) } else { :terminus },
    )
}

// The first link is the thin line out. The rest are the legs of the journeys, with none left out.
pub spec fn Network.follows(self, lines: [Journey]) -> Bool {
  @links.size > 0
    and @links[0].speck is none
    and stands_for(@nodes, @links[0].from, :terminus)
    and stands_for(@nodes, @links[0].to, :bless_you)
    and (every i in 1..@links.size {
      any line in lines {
        any stop in 0..line.stops.size { is_leg(@nodes, @links[i], line, stop) }
      }
    })
    and every line in lines {
      every stop in 0..line.stops.size {
        any link in @links { is_leg(@nodes, link, line, stop) }
      }
    }
}

// `journeys` have to be in the order that `routes.find` gives.
pub fn sketch(edit rng: Rng, journeys: [Journey]) -> Network {
  claim are_unique(result.nodes) and result.follows(journeys)

  var network = connect(journeys)
  network.fan_out(edit rng, journeys)
  network
}

// A place gets one node, however many lines visit it, and that's the only way for lines to share
// one.
fn connect(journeys: [Journey]) -> Network {
  claim are_unique(result.nodes) and result.follows(journeys)

  var network = Network {
    nodes: [Node { site: :terminus }, Node { site: :bless_you }],
    links: [Link { from: terminus, to: bless_you, speck: none }],
  }

  for done, journey in journeys {
    invariant network.follows(journeys[..done])

    network.add_line(journey)
  }

  network
}

spec fn keeps_sites(before: [Node], after: [Node]) -> Bool {
  before.size <= after.size and every i in 0..before.size { after[i].site == before[i].site }
}

fn Network.add_line(edit self, journey: Journey) {
  proved require are_unique(@nodes) and stands_for(@nodes, terminus, :terminus)
  claim are_unique(@nodes) and keeps_sites(old @nodes, @nodes)
  claim @links.size == (old @links).size + journey.stops.size
  claim every i in 0..(old @links).size { @links[i] == (old @links)[i] }
  claim every i in 0..journey.stops.size {
    is_leg(@nodes, @links[(old @links).size + i], journey, i)
  }

  path = call_at(edit @nodes, journey.stops)
  for i, from in path {
    @links.push(
      if path.get(i + 1) is some(to) {
        Link { from, to, speck: journey.speck, next: @links.size + 1 }
      } else {
        Link { from, to: terminus, speck: journey.speck }
      }
    )
  }
}

// Returns the node for each stop, and adds those that are new.
fn call_at(edit nodes: List<Node>, stops: [Stop]) -> List<Size> {
  proved require are_unique(nodes)
  claim are_unique(nodes) and keeps_sites(old nodes, nodes)
  claim result.size == stops.size
  claim every i in 0..stops.size { stands_for(nodes, result[i], :stop(stops[i].scene.place)) }

  var path = List<Size>()
  for stop in stops {
    site = Site.stop(stop.scene.place)
    if nodes.find_where(node => node.site == site) is some(index) {
      nodes[index].is_interchange = true
      path.push(index)
    } else {
      path.push(nodes.size)
      nodes.push(Node { site })
    }
  }

  path
}

// The most links that lie between a node and Ah, or between it and the start of a line.
fn Network.links_after(self, node: Int) -> Int {
  onward = @links.filter(link => link.from == node and link.speck is not none)
  onward.map(link => 1 + @links_after(link.to)).max() else 0
}

fn Network.links_before(self, node: Int) -> Int {
  @links.filter(link => link.to == node).map(link => 1 + @links_before(link.from)).max() else 0
}

// How far out a station belongs, from 0 at Ah to 1 at the edge. It falls along every line.
fn Network.remoteness(self, node: Int) -> F64 {
  F64(@links_after(node)) / F64(@links_after(node) + @links_before(node))
}

fn Network.lines_at(self, node: Int) -> List<Speck?> {
  @links.filter(link => link.from == node).map(link => link.speck)
}

// Gives each line a lane, which is a wedge of the town, and each station a place in its lane. An
// interchange is between two lanes, and its lines trade lanes there if no later one needs them.
fn Network.fan_out(edit self, edit rng: Rng, journeys: [Journey]) {
  claim @links == old @links
  claim @nodes.size == (old @nodes).size and keeps_sites(old @nodes, @nodes)

  var lanes: List<Speck?> = journeys.map(journey => some(journey.speck))
  var gaps: List<Int> = [0, lanes.size]
  for i in 1..journeys.size {
    if not journeys[i].stops.any(stop => journeys[i - 1].visits(stop.scene.place)) { gaps.push(i) }
  }

  lanes.insert(gaps[rng.below(gaps.size)], none)
  if rng.chance(0.5) { lanes.reverse() }
  @nodes[bless_you].home = point_at(bearing(lanes, none), 0.9)

  var outward = List<Int>()
  for index, node in @nodes {
    if node.site is :stop(_) { outward.push(index) }
  }

  outward.sort_by(node => @remoteness(node))
  for position, node in outward {
    lines = @lines_at(node)
    mean = lines.sum(line => bearing(lanes, line)) / F64(lines.size)
    @nodes[node].home = point_at(mean, @remoteness(node))
    [first, second] = lines else continue
    meet_again = outward[position + 1..].any(later => {
      @nodes[later].is_interchange and @lines_at(later).any(line => lines.has(line))
    })

    if not meet_again { lanes.swap(lane_of(lanes, first), lane_of(lanes, second)) }
  }
}

fn lane_of(lanes: [Speck?], line: Speck?) -> Int {
  lanes.find(line) else panic("every line has a lane")
}

// The middle of a line's lane, clockwise from the aisle. The thin line's lane is narrow.
fn bearing(lanes: [Speck?], line: Speck?) -> F64 {
  widths = lanes.map(lane => if lane is none { 0.4 } else { 1.0 })
  lane = lane_of(lanes, line)
  share = (widths[..lane].sum() + widths[lane] / 2.0) / widths.sum()
  pi * (0.1 + 1.8 * share)
}

fn point_at(bearing: F64, remoteness: F64) -> Point {
  far = Point { x: whole(1300.0 * bearing.sin()), y: whole(-1000.0 * bearing.cos()) }
  reach = whole(200.0 + 680.0 * remoteness)
  Point { x: far.x * reach / ground.reach(far), y: far.y * reach / ground.reach(far) }
}

fn whole(x: F64) -> Int {
  x.round().to_int() else panic("a coordinate is a small number")
}
