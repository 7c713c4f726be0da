// The geometry of a transit map, where everything is level, upright or at 45 degrees. The origin is
// the middle of Ah, and y grows downward.

pub data Point { x: Int, y: Int }

pub const origin = Point { x: 0, y: 0 }

pub fn Point.moved(self, dx: Int, dy: Int) -> Point { Point { x: @x + dx, y: @y + dy } }

pub fn Point.distance(self, other: Point) -> Int {
  dx = other.x - @x
  dy = other.y - @y
  (dx * dx + dy * dy).isqrt()
}

// One step toward `other`, in one of the eight directions.
pub fn Point.heading(self, other: Point) -> Point {
  Point { x: (other.x - @x).sign(), y: (other.y - @y).sign() }
}

// Where a track from `from` to `to` changes direction. It's one of them if the track is straight.
pub fn bend(from: Point, to: Point, slants_first: Bool) -> Point {
  claim is_straight(from, result) and is_straight(result, to)

  step = from.heading(to)
  slant = min((to.x - from.x).abs(), (to.y - from.y).abs())
  if slants_first {
    from.moved(step.x * slant, step.y * slant)
  } else {
    to.moved(-step.x * slant, -step.y * slant)
  }
}

pub fn is_straight(a: Point, b: Point) -> Bool {
  a.x == b.x or a.y == b.y or a.x + a.y == b.x + b.y or a.x - a.y == b.x - b.y
}

pub data Range { low: Int, high: Int }

fn range(a: Int, b: Int) -> Range { Range { low: min(a, b), high: max(a, b) } }

fn Range.grown(self, margin: Int) -> Range { Range { low: @low - margin, high: @high + margin } }

fn Range.gap(self, other: Range) -> Int { max(other.low - @high, @low - other.high) }

// A convex shape with up to eight sides, given by its ranges of x, y, x + y and x - y. A box, a
// straight run of track and a station's ring all have one, so a single test keeps them apart.
pub data Shape { x: Range, y: Range, sum: Range, difference: Range }

pub spec fn Shape.has(self, point: Point) -> Bool {
  @x.low <= point.x <= @x.high
    and @y.low <= point.y <= @y.high
    and @sum.low <= point.x + point.y <= @sum.high
    and @difference.low <= point.x - point.y <= @difference.high
}

pub fn Shape.box(corner: Point, width: Int, height: Int) -> Shape {
  claim every point: Point {
    result.has(point)
      == (corner.x <= point.x <= corner.x + width and corner.y <= point.y <= corner.y + height)
  }

  Point { x, y } = corner
  Shape {
    x: Range { low: x, high: x + width },
    y: Range { low: y, high: y + height },
    sum: Range { low: x + y, high: x + y + width + height },
    difference: Range { low: x - y - height, high: x - y + width },
  }
}

// The smallest shape that has both points. If they're in line, that's the line between them.
pub fn Shape.between(a: Point, b: Point) -> Shape {
  claim result.has(a) and result.has(b)

  Shape {
    x: range(a.x, b.x),
    y: range(a.y, b.y),
    sum: range(a.x + a.y, b.x + b.y),
    difference: range(a.x - a.y, b.x - b.y),
  }
}

// An octagon around a circle.
pub fn Shape.disc(centre: Point, radius: Int) -> Shape {
  Shape.between(centre, centre).grown(radius)
}

pub fn Shape.grown(self, margin: Int) -> Shape {
  slant = (margin * 142).ceil_div(100)
  Shape {
    x: @x.grown(margin),
    y: @y.grown(margin),
    sum: @sum.grown(slant),
    difference: @difference.grown(slant),
  }
}

// How far apart two shapes are, at least. If it's negative, it says how deeply they overlap.
pub fn Shape.gap(self, other: Shape) -> Int {
  claim if result > 0 { are_apart(self, other) }

  square = max(@x.gap(other.x), @y.gap(other.y))
  slanted = max(@sum.gap(other.sum), @difference.gap(other.difference))
  max(square, slanted * 7 / 10)
}

pub spec fn are_apart(a: Shape, b: Shape) -> Bool {
  every point: Point { not (a.has(point) and b.has(point)) }
}

pub fn Shape.is_inside(self, frame: Shape) -> Bool { @overhang(frame) == 0 }

// How far this sticks out of a box.
pub fn Shape.overhang(self, frame: Shape) -> Int {
  across = max(frame.x.low - @x.low, @x.high - frame.x.high)
  down = max(frame.y.low - @y.low, @y.high - frame.y.high)
  max(across, 0) + max(down, 0)
}

// A quick test that rules most pairs of shapes out.
pub fn Shape.is_far_from(self, other: Shape, distance: Int) -> Bool {
  @x.gap(other.x) >= distance or @y.gap(other.y) >= distance
}

// The point is in the upright box around the shape.
pub spec fn Shape.spans(self, point: Point) -> Bool {
  @x.low <= point.x <= @x.high and @y.low <= point.y <= @y.high
}

// The two are less than this far apart, exactly.
pub spec fn are_within(a: Point, b: Point, reach: Int) -> Bool {
  reach > 0 and (b.x - a.x) * (b.x - a.x) + (b.y - a.y) * (b.y - a.y) < reach * reach
}

// From the nearest part of a box, rounded down.
pub fn Shape.distance_to(self, to: Point) -> Int {
  claim any point: Point { @spans(point) and are_within(point, to, result + 1) }
  claim every point: Point {
    every reach: Int {
      if @spans(point) and are_within(point, to, reach) { result < reach }
    }
  }

  Point { x: to.x.clamp(@x.low, @x.high), y: to.y.clamp(@y.low, @y.high) }.distance(to)
}

pub fn Shape.centre(self) -> Point {
  Point { x: (@x.low + @x.high) / 2, y: (@y.low + @y.high) / 2 }
}
