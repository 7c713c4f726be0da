import random
import ./clearance { Run }
import ./geometry { origin }

fn Chart.with_track(self, from: Point, to: Point) -> Chart {
  var changed = copy self
  changed.layout.runs.push(Run { from, to, link: @network.links.size, stations: (from, to) })
  changed
}

test "the last check refuses a track through a label, the vow, a district or another track" {
  set_time_limit(120s)
  var rng = random.new(1)
  chart = invent(edit rng)
  corner = Point { x: -1390, y: -980 }
  expect is_legible(chart.with_track(corner, corner.moved(1, 0)))

  in_label = chart.layout.spots[2].label.centre()
  on_track = chart.layout.runs[0].shape().centre()
  for at in [in_label, origin.moved(0, -500), chart.scenery[0].box.centre(), on_track] {
    expect not is_legible(chart.with_track(at, at.moved(1, 0)))
  }
}
