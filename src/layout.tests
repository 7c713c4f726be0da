import random
import ./labels { label }
import ./network { sketch }
import ./story

test "most sketches can be arranged, with names clear and no stray crossings" {
  set_time_limit(120s)
  var arranged = 0
  for seed in 0..8 {
    var rng = random.new(seed)
    tale = story.invent(edit rng)
    network = sketch(edit rng, tale.journeys)
    labels = network.nodes.map(node => label(tale, node.site))
    layout = (arrange(edit rng, network, labels) else continue).finish()
    arranged += 1
    names = layout.spots[1..].map(spot => spot.label)
    expect clearance.names_are_clear(names, layout.runs.map(run => run.shape()) + [ground.aisle])
    expect clearance.tracks_meet_only_at_stations(layout.runs)
  }

  expect arranged >= 5
}
