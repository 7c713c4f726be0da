// The parts of the map that are the same in every town.
import ./geometry { Point, Range, Shape }

// The outermost zone reaches this far from the middle of Ah.
pub const half_width = 1320
pub const half_height = 990

pub const frame =
  Shape.box(Point { x: -half_width, y: -half_height }, 2 * half_width, 2 * half_height)

// The sheet goes this far beyond the map, on each side.
pub const margin = 80

pub const terminus_radius = 124

// The vow is written down the aisle, which runs from the top of the map to Ah and has no tracks. It
// ends this far from the middle of Ah, and narrows as it gets there to leave the diagonals free.
pub const aisle_end = 140
const aisle_half_width = 250
const aisle_taper = 44

pub const aisle = Shape {
  x: Range { low: -aisle_half_width, high: aisle_half_width },
  y: Range { low: -half_height, high: -aisle_end },
  sum: Range { low: -aisle_half_width - half_height, high: -aisle_taper },
  difference: Range { low: aisle_taper, high: aisle_half_width + half_height },
}

// The aisle's width at this distance from its end.
pub fn aisle_width(distance: Int) -> Int {
  2 * min(aisle_end + distance - aisle_taper, aisle_half_width)
}

// Every zone's edge is the same octagon, at its own size. These are its corners, clockwise from the
// top, for a zone that reaches 6 above the middle of Ah.
pub const zone_corners: List<(Int, Int)> = [
  (-5, -6),
  (5, -6),
  (8, -3),
  (8, 3),
  (5, 6),
  (-5, 6),
  (-8, 3),
  (-8, -3),
]

// How far out a point is: the half height of the octagon that passes through it.
pub fn reach(point: Point) -> Int {
  x = point.x.abs()
  y = point.y.abs()
  max(max(x * 6 / 8, y), (x + y) * 6 / 11)
}

test "a zone's corners are all equally far out" {
  for (x, y) in zone_corners { expect reach(Point { x: x * 100, y: y * 100 }) == 600 }
  expect reach(Point { x: half_width, y: 0 }) == half_height
}
