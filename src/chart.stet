// A story with everything in its place, checked and ready to draw.
import random { Rng }
import ./clearance { names_are_clear, tracks_meet_only_at_stations }
import ./geometry { Shape }
import ./ground
import ./labels { Label, label }
import ./layout { Layout, arrange }
import ./network { Network, sketch }
import ./story { Story }

pub type Chart {
  pub readonly story: Story,
  pub readonly network: Network,
  pub readonly labels: List<Label>,  // For each node.
  pub readonly layout: Layout,
}

// Most stories are arranged at the first try. One that fails this often is given up for another.
const tries_per_story = 6

pub fn invent(edit rng: Rng) -> Chart {
  claim is_legible(result)

  loop {
    tale = story.invent(edit rng)
    for _ in 0..tries_per_story {
      chart = attempt(edit rng, tale) else continue
      if not is_legible(chart) { panic("the layout broke a rule of the drawing") }
      return chart
    }
  }
}

fn attempt(edit rng: Rng, story: Story) -> Chart? {
  network = sketch(edit rng, story.journeys)
  labels = network.nodes.map(node => label(story, node.site))
  layout = try arrange(edit rng, network, labels)
  Chart { story, network, labels, layout }
}

pub fn is_legible(chart: Chart) -> Bool {
  names = chart.layout.spots[1..].map(spot => spot.label)  // Ah's name is inside its ring.
  names.all(name => name.is_inside(ground.frame))
    and names_are_clear(names, chart.obstacles())
    and tracks_meet_only_at_stations(chart.layout.runs)
}

// All that a name has to keep off, apart from other names.
fn Chart.obstacles(self) -> List<Shape> {
  markers = List.filled_by(@network.nodes.size, node => {
    Shape.disc(@layout.spots[node].at, @network.nodes[node].radius())
  })

  @layout.runs.map(run => run.shape()) + markers + [ground.aisle]
}
