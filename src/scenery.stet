// Fills the quiet parts of the map: the river's name, the districts, and the lime trees.
import random { Rng }
import unicode
import ./blocks { Block }
import ./chance { one_of, shuffled }
import ./clearance { is_clear }
import ./geometry { Point, Shape }
import ./ground
import ./lettering { Style }

pub type Glyph = house | terrace | spire | chimney | tree | lime

// Every glyph fits in a box of this size.
pub const glyph_width = 34
pub const glyph_height = 50

// A row of glyphs over a name, either of which may be empty.
pub data Feature { glyphs: List<Glyph>, name: Block, box: Shape }

pub data Scenery { districts: List<Feature>, river_name: Feature, limes: Feature }

pub fn Scenery.features(self) -> List<Feature> { @districts + [@river_name, @limes] }

const district_names: List<Text> = [
  "Old Tickle", "Upper Sniffing", "Nether Twitch", "Catkin Fields", "Hanky Park", "Little Wrinkle",
  "Great Itching", "Eyewater", "Mothball Heath", "Bated Breath", "Gesundheit", "Dander Green",
  "Long Pause", "Septum Cross", "Fluff End", "Draught Side", "Prickle Hill", "Motes",
]

const district_count = 7
const district_style = Style { face: :bold, size: 21, colour: "#9c8d70", tracking: 280 }
const river_style = Style { face: :italic, size: 19, colour: "#2c6a8c", tracking: 120 }

// The room that scenery leaves around itself, so that it isn't taken for part of a label.
const elbow_room = 26

// Writes the name in the water, along a level reach. `taken` is everything else on the map.
pub fn river_name(edit rng: Rng, course: [Point], taken: [Shape]) -> Feature? {
  name =
    Block.of("River {one_of(edit rng, "Tishoo|Rheum|Sniffle|Trickle|Snuff|Wheeze")}", river_style)
  var boxes = List<Shape>()
  for i in 1..course.size {
    (from, to) = (course[i - 1], course[i])
    if from.y != to.y { continue }
    for x in from.x + 50..to.x - 50 - name.width by 20 {
      box = Shape.box(Point { x, y: from.y - name.height / 2 }, name.width, name.height)
      if box.is_inside(ground.frame) and is_clear(box, taken) { boxes.push(box) }
    }
  }

  box = try boxes.max_by(box => room_around(box, taken))
  Feature { glyphs: [], name, box }
}

// Plants a few limes as near to their station as there's room for.
pub fn lime_trees(station: Point, taken: [Shape]) -> Feature? {
  glyphs = List.filled(3, Glyph.lime)
  var boxes = List<Shape>()
  for dx in -260..=160 by 10 {
    for dy in -200..=150 by 10 {
      box = Shape.box(station.moved(dx, dy), glyphs.size * glyph_width, glyph_height)
      if box.is_inside(ground.frame) and is_clear(box, taken) { boxes.push(box) }
    }
  }

  box = try boxes.min_by(box => box.centre().distance(station))
  Feature { glyphs, name: Block.new(), box }
}

// Puts each district in a roomy place that's far from the others. A crowded town gets fewer.
pub fn districts(edit rng: Rng, taken: [Shape]) -> List<Feature> {
  var found = List<Feature>()
  for title in shuffled(edit rng, district_names).first_items(district_count) {
    name = Block.of(unicode.upper(title), district_style)
    kinds: List<Glyph> = [:house, :house, :terrace, :terrace, :spire, :chimney, :tree, :tree]
    glyphs = rng.sample(kinds, rng.between(3, 5))
    (width, height) = (max(name.width, glyphs.size * glyph_width), glyph_height + name.height)
    boxes = List.filled_by(300, _ => anywhere(edit rng, width, height))
    if roomiest(boxes, taken, found) is some(box) { found.push(Feature { glyphs, name, box }) }
  }

  found
}

// Moves any district that's now in the way. Returns none if there's nowhere for one to go.
pub fn resettled(edit rng: Rng, earlier: [Feature], taken: [Shape]) -> List<Feature>? {
  var found = earlier.filter(district => room_around(district.box, taken) >= elbow_room)
  for district in earlier.filter(district => room_around(district.box, taken) < elbow_room) {
    Shape { x, y, .. } = district.box
    boxes = List.filled_by(3000, _ => anywhere(edit rng, x.high - x.low, y.high - y.low))
    found.push(Feature { ..district, box: try roomiest(boxes, taken, found) })
  }

  found
}

fn roomiest(boxes: [Shape], taken: [Shape], neighbours: [Feature]) -> Shape? {
  others = neighbours.map(district => district.box)
  roomy = boxes.filter(box => {
    is_in_town(box) and room_around(box, taken) >= elbow_room and room_around(box, others) > 160
  })

  roomy.max_by(box => min(room_around(box, taken), 90) * 6 + room_around(box, others))
}

fn anywhere(edit rng: Rng, width: Int, height: Int) -> Shape {
  x = rng.between(-ground.half_width, ground.half_width - width)
  y = rng.between(-ground.half_height, ground.half_height - height)
  Shape.box(Point { x, y }, width, height)
}

fn is_in_town(box: Shape) -> Bool {
  furthest = Point { x: max(-box.x.low, box.x.high), y: max(-box.y.low, box.y.high) }
  ground.reach(furthest) <= ground.half_height - elbow_room
}

// The gap to the nearest shape. With none, it's as good as the width of the map.
fn room_around(box: Shape, shapes: [Shape]) -> Int {
  shapes.map(shape => box.gap(shape)).min() else (2 * ground.half_width)
}
