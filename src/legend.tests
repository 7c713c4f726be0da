import ./long_names { longest, story_with }
import ./seeded { story_of }

test "the planner lists each line's stops in order, and then how it arrives" (seed: u32) {
  tale = story_of(seed)
  for journey in tale.journeys {
    drawn = strip(tale, journey, Point { x: 0, y: 0 }, 2000).drawn
    names = journey.stops.map(stop => tale.stations[stop.scene.place].name.replace("&", "&amp;"))
    found = (names + ["Ah", tale.tell(journey.carrier().arrival)]).map(words => {
      drawn.text().find_bytes(">{words}<") else panic("it's in the strip")
    })

    expect found.is_sorted()
  }
}

test "the banner gives the seed, so that the map can be drawn again" {
  expect banner(story_of(1), 4321, 0).text().contains(">Map No. 4321<")
}

test "a long town is set smaller, and only Latin letters are spaced out" {
  expect town_heading("King’s Lynn", 1600).rows[0].style == Style { ..plate_style, size: 44 }
  expect town_heading("Москва", 1600).rows[0].style.tracking == 0
  expect 1500 < town_heading(each("W", "町", "ß").repeat(40), 1600).width <= 1600
}

fn attribute(element: Str, name: Str) -> Int {
  (_, some(rest)) = element.cut_text(" {name}='") else panic("it has the attribute")
  rest.cut('\'').0.to_int() else panic("it's a number")
}

// Where each row of text ends.
fn right_ends(drawn: Html) -> List<Int> {
  source = drawn.text()
  rows = source.split_text("<text").map(row => "{row}")
  rows[1..].map(row => attribute(row, "x") + attribute(row, "textLength"))
}

test "long names keep to their strip of the planner, and clear of the map's number" (seed: u32) {
  tale = story_with(seed, longest[Int(seed) % longest.size])
  for journey in tale.journeys {
    expect right_ends(strip(tale, journey, Point { x: 0, y: 0 }, 489).drawn).all(x => x <= 489)
  }

  drawn = banner(tale, u64.max_value(), 0)
  number = drawn.text().split_text("<text").map(row => "{row}")[5]
  expect right_ends(drawn)[1] + gutter < attribute(number, "x")
}

test "brackets in a surname aren't taken for a tag in the banner" {
  expect banner(story_with(1, "[x]"), 1, 0).text().contains(" of [x] [x] and [x] [x], ")
}
