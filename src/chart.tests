import random
import ./clearance { Run, joins }
import ./geometry { Shape, origin }
import ./long_names { everyone_called, longest }
import ./seeded { chart_of }

fn Chart.with_track(self, from: Point, to: Point) -> Chart {
  var changed = copy self
  changed.layout.runs.push(Run { from, to, link: @network.links.size, stations: (from, to) })
  changed
}

test "the last check refuses a track through a label, the vow, a district or another track" {
  set_time_limit(120s)
  chart = chart_of(1)
  corner = Point { x: -1390, y: -980 }
  expect is_legible(chart.with_track(corner, corner.moved(1, 0)))

  in_label = chart.layout.spots[2].label.centre()
  on_track = chart.layout.runs[0].shape().centre()
  for at in [in_label, origin.moved(0, -500), chart.scenery.districts[0].box.centre(), on_track] {
    expect not is_legible(chart.with_track(at, at.moved(1, 0)))
  }
}

test "the last check refuses a missing track, a stray station or a box that's too small" {
  set_time_limit(120s)
  chart = chart_of(1)
  expect is_faithful(chart)

  var unlaid = copy chart
  unlaid.layout.runs.retain(run => run.link != 3)
  expect not is_faithful(unlaid)

  var missed = copy chart
  missed.layout.spots[2].at.x += 40
  expect not is_faithful(missed)

  var cramped = copy chart
  cramped.layout.spots[2].label.y.high -= 1
  expect not is_faithful(cramped)

  // The thin line still ends at Bless You, but goes by way of another line's station.
  (stray, end) = (chart.layout.spots[2].at, chart.layout.spots[1].at)
  way = [origin, geometry.bend(origin, stray, true), stray, geometry.bend(stray, end, true), end]
  var diverted = copy chart
  diverted.layout.runs.retain(run => run.link != 0)
  for i in 1..way.size {
    diverted.layout.runs.push(Run {
      from: way[i - 1],
      to: way[i],
      link: 0,
      stations: (origin, end),
    })
  }

  expect joins(diverted.layout.runs.filter(run => run.link == 0), origin, end)
  expect not is_faithful(diverted)
}

test "the last check refuses a name that's nearer to another ring, or to Ah's" {
  set_time_limit(120s)
  chart = chart_of(1)
  expect names_are_beside_rings(chart)

  for other in [0, 1, 3] {
    var stray = copy chart
    ring = chart.layout.rings(chart.network)[other]
    block = chart.labels[2].block
    corner = ring.centre.moved(ring.radius + 14, -13)
    stray.layout.spots[2].label = Shape.box(corner, block.width, block.height)
    stray.layout.spots[2].side = :east
    expect is_faithful(stray) and not names_are_beside_rings(stray)
  }
}

test "a town and a date move nothing" {
  set_time_limit(120s)
  chart = chart_of(21)
  retold = chart.retold(Particulars { town: "Ely", wedding: 2099 * 12 })
  expect retold.layout == chart.layout and retold.river == chart.river
  expect retold.scenery == chart.scenery and retold.memory_size == chart.memory_size
}

fn Chart.scenery_names(self) -> List<Text> {
  @scenery.features().flat_map(feature => feature.name.rows.map(row => row.text)).sorted()
}

test "room is made for the longest names, and the river and districts keep theirs" {
  set_time_limit(120s)
  chart = chart_of(1)
  retold = chart.retold(everyone_called(longest[0]))
  expect retold.labels != chart.labels and retold.scenery_names() == chart.scenery_names()
}

// Otherwise a town that has no room for its river would be tried unchanged for ever.
test "the first round of mending leaves a sound town alone, and a later one stirs it" {
  set_time_limit(120s)
  var rng = random.new(1)
  chart = invent(edit rng)
  draft = resume(chart.network, chart.labels, chart.layout)
  expect draft.mended(edit rng, 0)?.finish() == chart.layout

  var is_stirred = false
  for round in 1..8 {
    mended = draft.mended(edit rng, round) else continue
    is_stirred = is_stirred or mended.finish() != chart.layout
  }

  expect is_stirred
}
