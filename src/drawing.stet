// Draws the map itself: zones, tracks, stations and their labels.
import markup
import ./blocks { Block, Keep }
import ./chart { Chart }
import ./clearance { Run }
import ./geometry { Point, origin }
import ./ground
import ./labels { ink, memory_style }
import ./lettering { Style }
import ./network { Link }
import ./river
import ./scenery { Feature, Glyph, glyph_height, glyph_width }
import ./svg { paper }
import ./zones { Zone }

pub const zone_tint = "#f3ebd8"
const water_colour = "#c3e1ef"

pub const track_width = 12
pub const thin_track_width = 3

// How much the zones' lettering has to shrink, against the rest of the map, to fit down the aisle.
pub fn zone_scale(plan: [Zone]) -> F64 { F64(zones.usual_depth) / F64(plan[plan.size - 1].outer) }

pub fn map(chart: Chart, plan: [Zone]) -> Html {
  tracks = List.filled_by(chart.network.links.size, link => track(chart, link))
  stations = List.filled_by(chart.network.nodes.size, node => station(chart, node))
  water = svg.stroke(svg.rounded(chart.river, 60), water_colour, 2 * river.half_width)
  features = chart.scenery.features().map(each => feature(each))
  "{zone_rings(plan)}{svg.group("river", [water])}{features}{zone_captions(plan)}{tracks}{stations}"
}

fn zone_rings(plan: [Zone]) -> Html {
  var rings = List<Html>()
  for index, zone in reverse plan {
    unit = (F64(ground.aisle_end) + F64(zone.outer) * zone_scale(plan)) / 6.0
    corners = ground.zone_corners.map(((x, y)) => {
      "{(F64(x) * unit).to_fixed(2)},{(F64(y) * unit).to_fixed(2)}"
    })

    fill = if (plan.size - index) % 2 == 1 { zone_tint } else { "#fbf7ec" }
    rings.push("<polygon points='{corners.join(" ")}' fill='{fill}' />\n")
  }

  svg.group("zones", rings)
}

fn zone_captions(plan: [Zone]) -> Html {
  captions = plan.reversed().map(zone => {
    top = Point { x: 0, y: -(zone.inner + zone.outer + zone.caption.height) / 2 }
    svg.group("zone", [svg.block(zone.caption, top, :centre)])
  })

  "<g transform='translate(0 {-ground.aisle_end}) scale({zone_scale(plan)})'>\n{captions}</g>\n"
}

// Each outline stands on its box's bottom left corner.
table outline(glyph: Glyph) -> Str {
  :house   => "m4 0 v-18 l13 -13 l13 13 v18 h-10 v-11 h-6 v11 z"
  :terrace => "m1 0 v-24 l8 -8 l8 8 l8 -8 l8 8 v24 h-5 v-10 h-6 v10 h-10 v-10 h-6 v10 z"
  :spire   => "m2 0 v-24 l7 -21 l7 21 v6 h10 l6 7 v11 h-20 v-9 l-3 -4 l-3 4 v9 z"
  :chimney => "m2 0 v-16 l10 -8 v8 l10 -8 v8 h2 l1 -26 h5 l2 26 v16 z"
  :tree    => "m15 0 v-10 a12 12 0 1 1 4 0 v10 z"
  :lime    => "m15 0 v-9 c-18 0 -18 -24 2 -36 c20 12 20 36 2 36 v9 z"
}

fn feature(feature: Feature) -> Html {
  middle = feature.box.centre().x
  var parts = List<Html>()
  for index, glyph in feature.glyphs {
    left = middle + (2 * index - feature.glyphs.size) * glyph_width / 2
    fill = match glyph {
      :lime => "#9cc24d"
      :tree => "#c5d3a3"
      else => "#d9ccae"
    }

    parts.push(
      "<path d='M{left} {feature.box.y.low + glyph_height - 4} {outline(glyph)}' fill='{fill}'/>"
    )
  }

  top = Point { x: middle, y: feature.box.y.high - feature.name.height }
  svg.group("scenery", parts + [svg.block(feature.name, top, :centre)])
}

fn link_colour(link: Link) -> Str { link.speck?.colour else ink }

fn track(chart: Chart, index: Int) -> Html {
  link = chart.network.links[index]
  runs = chart.layout.runs.filter(run => run.link == index)
  path = svg.rounded(runs.map(run => run.from) + [runs[0].stations.1], 28)
  if link.speck is none {
    return svg.group("track", [svg.stroke(path, ink, thin_track_width)])
  }

  longest = runs.max_by(run => visible_length(run)) else panic("a link has a run")
  arrow = chevron(visible_middle(longest), longest.from.heading(longest.to))
  svg.group("track", [svg.stroke(path, link_colour(link), track_width), arrow])
}

// The length of a run, less any part that's under Ah.
fn visible_length(run: Run) -> Int {
  run.from.distance(run.to) - if run.to == origin { ground.terminus_radius } else { 0 }
}

fn visible_middle(run: Run) -> Point {
  length = run.from.distance(run.to)
  along = visible_length(run) / 2
  run.from.moved((run.to.x - run.from.x) * along / length, (run.to.y - run.from.y) * along / length)
}

// Shows which way the speck went.
pub fn chevron(at: Point, heading: Point) -> Html {
  angle = F64(heading.y).atan2(F64(heading.x)).to_degrees().round()
  "<polyline points='-3,-4 2,0 -3,4' transform='translate({at.x} {at.y}) rotate({angle})' fill='none' stroke='{paper}' stroke-width='2.5'/>\n"
}

fn station(chart: Chart, index: Int) -> Html {
  node = chart.network.nodes[index]
  spot = chart.layout.spots[index]
  marker = match node.site {
    :terminus => return terminus(chart)
    :bless_you => svg.ring(spot.at, node.radius(), thin_track_width, ink)
    :stop(place) => {
      link = chart.network.links.first_where(link => link.from == index) else panic("it has a line")
      colour = if node.is_interchange { ink } else { link_colour(link) }
      stop_marker(spot.at, node.radius(), colour, chart.story.stations[place].closure is not none)
    }
  }

  box = spot.label
  top = Point { x: if spot.side.is_east { box.x.low } else { box.x.high }, y: box.y.low }
  words = svg.block(chart.labels[index].block, top, if spot.side.is_east { :left } else { :right })
  svg.group("station", [marker, words])
}

pub fn stop_marker(at: Point, radius: Int, colour: Str, is_closed: Bool) -> Html {
  ring = svg.ring(at, radius, if is_closed { 3 } else { 5 }, colour)
  if not is_closed { return ring }
  arm = radius * 6 / 10
  cross = "M{at.x - arm} {at.y - arm} l{2 * arm} {2 * arm} m0 {-2 * arm} l{-2 * arm} {2 * arm}"
  "{ring}{svg.stroke(cross, "#c2261d", 4)}"
}

// The dark disc inside Ah's ring.
const terminus_face = ground.terminus_radius - 11

fn terminus(chart: Chart) -> Html {
  words = terminus_words(chart.story.tell(chart.story.sneeze), chart.story.family.proper_names())
  svg.group("terminus", [
    svg.ring(origin, ground.terminus_radius, 6, ink),
    svg.circle(origin, terminus_face, ink),
    svg.block(words, Point { x: 0, y: -words.height / 2 }, :centre),
  ])
}

// A memory with a long name is set wider, and then smaller, until it fits.
fn terminus_words(sneeze: Str, names: [Text]) -> Block {
  for size in reverse 1..=16 {
    for width in 150..=210 by 10 {
      words = terminus_block(sneeze, names, size, width)
      if is_within(words, terminus_face) { return words }
    }
  }

  panic("a name is short enough to fit in Ah")
}

fn terminus_block(sneeze: Str, names: [Text], size: Int, width: Int) -> Block {
  var words =
    Block.of("GRAND TERMINUS", Style { face: :bold, size: 11, colour: "#e9c979", tracking: 160 })
  words.add_row("Ah", Style { face: :bold, size: 84, colour: paper })
  words.add_space(-12)
  words.add_wrapped(sneeze, Style { ..memory_style, size, colour: paper }, width, Keep.names(names))
  words
}

// Whether the block is clear of the edge of a circle that it's centred in.
fn is_within(block: Block, radius: Int) -> Bool {
  block.rows.all(row => {
    top = row.top - block.height / 2
    corner = Point { x: row.width.ceil_div(2), y: max(-top, top + row.style.height()) }
    corner.distance(origin) < radius - 1
  })
}
