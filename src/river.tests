import random
import ./geometry

fn flow_through(terrain: Terrain) -> List<Point>? {
  var rng = random.new(1)
  course(edit rng, terrain)
}

test "the river crosses the sheet, past the landings and around what has to stay dry" {
  landings: List<Point> = [Point { x: 600, y: -400 }, Point { x: -700, y: 800 }]
  name = Shape.box(Point { x: -200, y: -1000 }, 400, 1500)
  points = flow_through(Terrain { dry: [name], runs: [], landings }) else panic("there's a way")
  expect points[0].x == -1400 and points[points.size - 1].x == 1400
  for i in 1..points.size { expect geometry.is_straight(points[i - 1], points[i]) }
  expect reaches(points).all(reach => reach.gap(name) > half_width)
  for landing in landings {
    expect reaches(points).any(reach => reach.gap(Shape.disc(landing, 0)) <= bank)
  }
}

test "there's no course through a wall" {
  wall = Shape.box(Point { x: -1000, y: -1000 }, 1, 2000)
  expect flow_through(Terrain { dry: [wall], runs: [], landings: [] }) is none
}
