import random

const west_half = Shape.box(Point { x: -1400, y: -1000 }, 1400, 2000)

test "districts keep to the free ground, and each has its own name" (seed: u32) {
  var rng = random.new(seed)
  found = districts(edit rng, [west_half])
  expect found.size >= 3 and found.all(district => district.box.x.low > 0)
  expect Set.of(found.map(district => district.name.rows[0].text)).size == found.size
  expect districts(edit rng, [ground.frame]).is_empty()
}

test "the river's name is in the water, where nothing crosses it" {
  var rng = random.new(1)
  course: List<Point> = [Point { x: -1400, y: 400 }, Point { x: 1400, y: 400 }]
  name = river_name(edit rng, course, [west_half]) else panic("the east is free")
  expect name.box.x.low > 0 and name.box.y.low < 400 < name.box.y.high
  expect river_name(edit rng, course, [ground.frame]) is none
}

test "the limes grow beside their station" {
  trees = lime_trees(Point { x: 0, y: 0 }, [west_half]) else panic("the east is free")
  expect trees.box.x.low == 10 and trees.box.centre().y.abs() <= 5
}
