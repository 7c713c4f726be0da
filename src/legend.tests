import random
import ./story

test "the planner lists each line's stops in order, and then how it arrives" (seed: u32) {
  var rng = random.new(seed)
  tale = story.invent(edit rng)
  for journey in tale.journeys {
    drawn = strip(tale, journey, Point { x: 0, y: 0 }, 2000).drawn
    names = journey.stops.map(stop => tale.stations[stop.scene.place].name.replace("&", "&amp;"))
    found = (names + ["Ah", tale.tell(journey.carrier().arrival)]).map(words => {
      drawn.text().find_bytes(">{words}<") else panic("it's in the strip")
    })

    expect found.is_sorted()
  }
}

test "the banner gives the seed, so that the map can be drawn again" {
  var rng = random.new(1)
  expect banner(story.invent(edit rng), 4321, 0).text().contains(">Map No. 4321<")
}

test "a long town is set smaller, and only Latin letters are spaced out" {
  expect town_heading("King’s Lynn", 1600).rows[0].style == Style { ..plate_style, size: 44 }
  expect town_heading("Москва", 1600).rows[0].style.tracking == 0
  expect 1500 < town_heading(each("W", "町", "ß").repeat(40), 1600).width <= 1600
}
