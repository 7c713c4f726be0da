import random
import ./story

test "the links follow each journey to Ah, and one more leads out" (seed: u32) {
  var rng = random.new(seed)
  journeys = story.invent(edit rng).journeys
  network = sketch(edit rng, journeys)
  for journey in journeys {
    links = network.links.filter(link => link.speck == journey.speck)
    expect links.map(link => network.nodes[link.from].site)
      == journey.stops.map(stop => Site.stop(stop.scene.place))
    for i in 1..links.size { expect links[i - 1].to == links[i].from }
    expect links[links.size - 1].to == terminus
  }

  [out] = network.links.filter(link => link.from == terminus) else panic("one line leads out")
  expect network.nodes[out.to].site is :bless_you
  for node in network.nodes {
    :stop(place) = node.site else continue
    expect network.nodes.count(other => other.site == node.site) == 1
    expect node.is_interchange == (journeys.count(journey => journey.visits(place)) > 1)
  }
}

test "the sketch brings every speck closer at each stop" (seed: u32) {
  var rng = random.new(seed)
  network = sketch(edit rng, story.invent(edit rng).journeys)
  for link in network.links {
    if link.speck is none { continue }
    expect ground.reach(network.nodes[link.to].home) < ground.reach(network.nodes[link.from].home)
  }
}
