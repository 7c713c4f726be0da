import random
import ./story

test "a label has the name, any closure, and each line's memory and carrier" (seed: u32) {
  check_labels(seed)
}

test "Dust can call at the start of the Sawdust Line" { check_labels(1803772710) }

fn check_labels(seed: u32) {
  var rng = random.new(seed)
  tale = story.invent(edit rng)
  for journey in tale.journeys {
    for index, stop in journey.stops {
      block = label(tale, :stop(stop.scene.place)).block
      words = block.rows.map(row => row.text).join(" ")
      station = tale.stations[stop.scene.place]
      expect words.contains(station.name) and words.contains(tale.tell(stop.scene.memory))
      expect words.contains("Onward {tale.tell(stop.scene.to.ride)}")
      expect words.contains("CLOSED") == (station.closure is not none)
      plate = "{unicode.upper(journey.speck.title)} LINE"
      expect block.rows.any(row => row.text == plate) == (index == 0)
      expect block.width <= label_width
    }
  }
}
