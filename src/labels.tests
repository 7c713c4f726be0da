import ./long_names { longest, spell_out, story_with }
import ./seeded { story_of }

test "a label has the name, any closure, and each line's memory and carrier" (seed: u32) {
  check_labels(seed)
}

test "Dust can call at the start of the Sawdust Line" { check_labels(1803772710) }

fn check_labels(seed: u32) {
  tale = story_of(seed)
  for journey in tale.journeys {
    for index, stop in journey.stops {
      Label { block, name } = label(tale, :stop(stop.scene.place))
      words = block.rows.map(row => row.text).join(" ")
      station = tale.stations[stop.scene.place]
      expect words.contains(station.name) and words.contains(tale.tell(stop.scene.memory))
      expect words.contains("Onward {tale.tell(stop.scene.to.ride)}")
      expect words.contains("CLOSED") == (station.closure is not none)
      plate = "{unicode.upper(journey.speck.title)} LINE"
      expect block.rows.any(row => row.text == plate) == (index == 0)
      expect block.width <= label_width

      name_rows = block.rows.filter(row => name.top <= row.top < name.top + name.height)
      expect name_rows.map(row => row.text).join(" ") == station.name
      expect name_rows.map(row => row.width).max() == name.width
    }
  }
}

test "a name is set against its station's side of the label" {
  short = Label { block: Block.new(), name: Name { top: 25, width: 80, height: 26 } }
  box = Shape.box(Point { x: 100, y: 500 }, 200, 150)
  expect short.name_box(box, true) == Shape.box(Point { x: 100, y: 525 }, 80, 26)
  expect short.name_box(box, false) == Shape.box(Point { x: 220, y: 525 }, 80, 26)
}

test "a label has the whole of each long name, with no short word broken" (seed: u32) {
  name = longest[Int(seed) % longest.size]
  tale = story_with(seed, name)
  for place, _ in tale.stations {
    stops = tale.journeys.flat_map(line => line.stops.filter(stop => stop.scene.place == place))
    memories = stops.sorted_by(stop => stop.month).map(stop => tale.tell(stop.scene.memory))
    rows = label(tale, :stop(place)).block.rows.filter(row => row.style == memory_style)
    expect spell_out(rows.map(row => row.text), memories.join(" "), name)
  }
}
