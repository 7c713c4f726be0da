data Nearby { x: i8, y: i8 }

fn Nearby.point(self) -> Point { Point { x: @x, y: @y } }

fn points_along(from: Point, to: Point) -> List<Point> {
  var points: List<Point> = [from], at = from
  while at != to {
    step = at.heading(to)
    at = at.moved(step.x, step.y)
    points.push(at)
  }

  points
}

test "the gap is never more than the distance from a track to a box" (
  from: Nearby,
  to: Nearby,
  corner: Nearby,
  slants_first: Bool,
) {
  turn = bend(from.point(), to.point(), slants_first)
  box = Shape.box(corner.point(), 30, 12)
  nearest = points_along(from.point(), turn).map(point => {
    point.distance(Point {
      x: point.x.clamp(box.x.low, box.x.high),
      y: point.y.clamp(box.y.low, box.y.high),
    })
  })

  distance = nearest.min() else panic("a track has a point")
  gap = Shape.between(from.point(), turn).gap(box)
  expect gap <= distance
  expect distance <= max(gap, 0) * 12 / 10 + 2
}

test "diagonal tracks that cross have no gap, and parallel ones do" {
  rising = Shape.between(Point { x: 0, y: 100 }, Point { x: 100, y: 0 })
  expect rising.gap(Shape.between(origin, Point { x: 100, y: 100 })) < 0
  expect rising.gap(Shape.between(Point { x: 0, y: 120 }, Point { x: 120, y: 0 })) == 14
}

expect bend(origin, Point { x: 50, y: -20 }, true) == Point { x: 20, y: -20 }
expect bend(origin, Point { x: 50, y: -20 }, false) == Point { x: 30, y: 0 }
expect Shape.disc(origin, 10).overhang(Shape.box(Point { x: -20, y: -7 }, 40, 40)) == 3
