// Finds a course for the river, from west to east, once the stations have their places. It passes
// every waterside station, keeps off the names, and crosses tracks without running along them.
import random { Rng }
import ./clearance { Run, name_room }
import ./geometry { Point, Shape }
import ./ground

pub const half_width = 17

// A station this near to the middle of the river is on its bank.
pub const bank = 85

// What the river has to go around, across and past.
pub data Terrain { dry: List<Shape>, runs: List<Run>, landings: List<Point> }

// It flows over a grid, which goes beyond the map to the edges of the sheet.
const pitch = 40
const last_column = (ground.half_width + ground.margin) / pitch
const last_row = ground.half_height / pitch - 1

// It turns by one of these at a time, and never west, so it can't cross itself.
const headings: List<(Int, Int)> = [(0, -1), (1, -1), (1, 0), (1, 1), (0, 1)]
const east = 2

const turn_cost = 70
const crossing_cost = 60

// `passed` counts the landings that are behind it.
data Flow { at: Point, heading: Int, passed: Int }
data Lead { flow: Flow, cost: Int, from: Flow? }

// Returns the river's ends and corners, or none if there's no way through.
pub fn course(edit rng: Rng, terrain: Terrain) -> List<Point>? {
  landings = terrain.landings.sorted_by(landing => landing.x)
  valley = Valley {
    depth: rng.between(250, 600),
    phase: rng.float() * 6.3,
    bends: rng.between(3, 6),
  }

  var leads = Heap<Lead>(), came_from = Map<Flow, Flow?>(), tolls = Map<(Point, Int), Int?>()
  for row in -last_row..=last_row {
    flow = Flow { at: Point { x: -last_column * pitch, y: row * pitch }, heading: east, passed: 0 }
    leads.push(Lead { flow, cost: 0, from: none }, is_cheaper)
  }

  while leads.pop(is_cheaper) is some(lead) {
    flow = lead.flow
    if came_from.has(flow) { continue }
    came_from[flow] = lead.from
    if flow.at.x == last_column * pitch {
      if flow.passed == landings.size and flow.heading == east { return corners(flow, came_from) }
      continue
    }

    next_landing = landings.get(flow.passed)
    if next_landing is some(landing) and flow.at.x > landing.x + bank { continue }
    for heading in max(flow.heading - 1, 0)..=min(flow.heading + 1, headings.size - 1) {
      (dx, dy) = headings[heading]
      to = flow.at.moved(dx * pitch, dy * pitch)
      toll = tolls.get_or_insert_by((to, heading), () => terrain.toll(flow.at, to)) else continue
      passes = next_landing is some(landing) and to.distance(landing) <= bank
      next = Flow { at: to, heading, passed: flow.passed + if passes { 1 } else { 0 } }
      if came_from.has(next) { continue }
      cost = lead.cost
        + toll
        + valley.climb(to)
        + if heading == flow.heading { 0 } else { turn_cost }
      leads.push(Lead { flow: next, cost, from: flow }, is_cheaper)
    }
  }

  none
}

fn is_cheaper(a: Lead, b: Lead) -> Bool { a.cost < b.cost }

// The winding line that the river would follow if nothing were in its way.
data Valley { depth: Int, phase: F64, bends: Int }

fn Valley.climb(self, at: Point) -> Int {
  wave = (@phase + F64(at.x * @bends) / 800.0).sin()
  floor = @depth + ((260.0 * wave).to_int() else panic("a sine is small"))
  (at.y - floor).abs() / 12
}

// The cost of one step, or none if the river can't take it.
fn Terrain.toll(self, from: Point, to: Point) -> Int? {
  step = Shape.between(from, to)
  room = half_width + name_room
  if to.y.abs() > last_row * pitch or @dry.any(shape => step.gap(shape) < room) { return none }

  var cost = from.distance(to)
  for run in @runs {
    if step.gap(run.shape()) >= room { continue }
    along = run.from.heading(run.to)
    if along == from.heading(to) or along == to.heading(from) { return none }
    cost += crossing_cost
  }

  cost
}

fn corners(mouth: Flow, came_from: Map<Flow, Flow?>) -> List<Point> {
  var points: List<Point> = [mouth.at], flow = mouth
  while came_from[flow] is some(before) {
    if before.heading != flow.heading or came_from[before] is none { points.push(before.at) }
    flow = before
  }

  points.reversed()
}

// The middle line of each straight reach.
pub fn reaches(course: [Point]) -> List<Shape> {
  List.filled_by(course.size - 1, i => Shape.between(course[i], course[i + 1]))
}
