// The last checks on a chart, which hold whatever way it was found. One that fails is never drawn.
import ./chart { Chart }
import ./clearance {
  is_beside, is_clear, is_nearest_to, joins, names_are_clear, tracks_meet_only_at_stations,
}
import ./geometry { Shape }
import ./ground
import ./labels { Label }
import ./layout { Layout }

pub fn check(chart: Chart) {
  claim is_legible(chart) and is_faithful(chart) and has_no_stray_name(chart)

  if not is_legible(chart) { panic("the layout broke a rule of the drawing") }
  if not is_faithful(chart) { panic("the layout isn't of this network") }
  if not names_are_beside_rings(chart) { panic("a name is beside the wrong station") }
}

// The aisle counts as one large name, since the vow is written in it.
pub fn is_legible(chart: Chart) -> Bool {
  names = chart.layout.station_names() + chart.scenery.features().map(feature => feature.box)
  names.all(name => name.is_inside(ground.frame))
    and names_are_clear(names + [ground.aisle], chart.layout.obstacles(chart.network))
    and tracks_meet_only_at_stations(chart.layout.runs)
}

// Checks what `is_legible` takes on trust: that the layout's tracks and boxes are those of the
// network's links and the stations' labels.
pub fn is_faithful(chart: Chart) -> Bool {
  Layout { spots, runs } = chart.layout
  discs = chart.layout.markers(chart.network)
  for index, link in chart.network.links {
    track = runs.filter(run => run.link == index)
    if not joins(track, spots[link.from].at, spots[link.to].at) { return false }
    for node, ring in discs {
      if node == link.from or node == link.to { continue }
      if not is_clear(ring, track.map(run => run.shape())) { return false }
    }
  }

  for node, Label { block, .. } in chart.labels {
    box = spots[node].label
    if box.x.high - box.x.low < block.width or box.y.high - box.y.low < block.height {
      return false
    }
  }

  names_are_clear(discs, [])
}

// Every name is nearer to its own ring than to any other. Ah's is left out, as it's inside its
// ring.
pub spec fn has_no_stray_name(chart: Chart) -> Bool {
  every node in 1..chart.network.nodes.size {
    is_nearest_to(name_box(chart, node), node, chart.layout.rings(chart.network))
  }
}

pub fn names_are_beside_rings(chart: Chart) -> Bool {
  claim if result { has_no_stray_name(chart) }

  all_rings = chart.layout.rings(chart.network)
  every node in 1..all_rings.size { is_beside(name_box(chart, node), node, all_rings) }
}

fn name_box(chart: Chart, node: Int) -> Shape {
  spot = chart.layout.spots[node]
  chart.labels[node].name_box(spot.label, spot.side.is_east)
}
