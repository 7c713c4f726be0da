fn at(x: Int, y: Int) -> Point { Point { x, y } }

fn straight(link: Size, from: Point, to: Point) -> Run {
  Run { from, to, link, stations: (from, to) }
}

test "a name has to be clear of tracks and of other names" {
  name = Shape.box(at(0, 0), 100, 20)
  expect names_are_clear([name], [Shape.between(at(0, 30), at(200, 30))])
  expect not names_are_clear([name], [Shape.between(at(0, 29), at(200, 29))])
  expect not names_are_clear([name], [Shape.between(at(-100, 150), at(150, -100))])
  expect names_are_clear([name], [Shape.between(at(-50, 200), at(200, -50))])
  expect not names_are_clear([name, Shape.box(at(105, 0), 100, 20)], [])
}

test "tracks can share a station, but can't cross, overlap or touch anywhere else" {
  level = straight(0, at(0, 0), at(200, 0))
  expect tracks_meet_only_at_stations([level, straight(1, at(100, 100), at(200, 0))])
  expect tracks_meet_only_at_stations([level, straight(1, at(0, 40), at(200, 40))])
  expect not tracks_meet_only_at_stations([level, straight(1, at(100, -50), at(100, 50))])
  expect not tracks_meet_only_at_stations([level, straight(1, at(100, 0), at(200, 0))])
  expect not tracks_meet_only_at_stations([level, straight(1, at(100, 0), at(100, 50))])

  // This one only bends at the other's station.
  passing = Run { from: at(200, 0), to: at(300, 0), link: 1, stations: (at(100, 100), at(300, 0)) }
  expect not tracks_meet_only_at_stations([level, passing])
}

test "a track has to run unbroken from one of its stations to the other" {
  (from, turn, to) = (at(0, 0), at(100, 0), at(200, 100))
  first = Run { from, to: turn, link: 0, stations: (from, to) }
  second = Run { ..first, from: turn, to }
  expect joins([first, second], from, to)
  expect not joins([first], from, to) and not joins([second], from, to)
  expect not joins([second, first], from, to) and not joins([], from, from)
  expect not joins([first, Run { ..second, stations: (turn, to) }], from, to)
  expect not joins([Run { ..first, to }], from, to)
}

test "a name has to be nearer to its own ring's edge than to any other's" {
  name = Shape.box(at(0, 0), 100, 20)
  own = Ring { centre: at(-30, 60), radius: 13 }
  expect own.gap(name) == 50 - 13
  expect is_beside(name, 0, [own, Ring { centre: at(50, -66), radius: 13 }])
  expect not is_beside(name, 0, [own, Ring { centre: at(50, -65), radius: 13 }])
  expect not is_beside(name, 1, [Ring { centre: at(140, 10), radius: 13 }, own])

  // This one's middle is far off, but it's as large as Ah.
  expect not is_beside(name, 0, [own, Ring { centre: at(250, 10), radius: 124 }])
}
