// What's written beside each station.
import unicode
import ./calendar { date }
import ./lettering { Block, Style }
import ./network { Site }
import ./places { Place }
import ./story { Story }

pub const ink = "#1d2433"
pub const faded = "#6a6f7a"
pub const name_style = Style { face: :bold, size: 22, colour: ink }
pub const memory_style = Style { face: :italic, size: 19, colour: "#2b2f3a" }
pub const plate_style = Style { face: :bold, size: 13, colour: "#ffffff", tracking: 120 }

const label_width = 280

// `name_top` is how far down the block the station's name is.
pub data Label { block: Block, name_top: Int = 0 }

pub fn label(story: Story, site: Site) -> Label {
  match site {
    :stop(place) => stop_label(story, place)
    :terminus => Label { block: Block.new() }  // Its name is written inside it.
    :bless_you => {
      var block = Block.of("Bless You", name_style)
      block.add_wrapped(story.blessing, memory_style, label_width)
      Label { block }
    }
  }
}

fn stop_label(story: Story, place: Place) -> Label {
  var block = Block.new()
  for journey in story.journeys {
    if journey.position_of(place) != 0 { continue }
    block.add_plate("{unicode.upper(journey.speck.title)} LINE", plate_style, journey.speck.colour)
    block.add_space(4)
  }

  name_top = block.height
  station = story.stations[place]
  if station.closure is some(closure) {
    block.add_wrapped(station.name, Style { ..name_style, colour: faded }, label_width)
    closed = Style { face: :sans, size: 13, colour: "#a3231c" }
    block.add_wrapped("CLOSED · {closure.notice()}", closed, label_width)
  } else {
    block.add_wrapped(station.name, name_style, label_width)
  }

  calls = story.journeys.filter_map(journey => {
    journey.position_of(place).map(position => (journey.speck, journey.stops[position]))
  })

  for index, (speck, stop) in calls.sorted_by(((_, stop)) => stop.month) {
    block.add_space(if index == 0 { 2 } else { 8 })
    when = unicode.upper(
      if calls.size > 1 { "{date(stop.month)} · {speck.title}" } else { date(stop.month) }
    )
    block.add_row(when, Style { face: :bold, size: 12, colour: speck.colour, tracking: 80 })
    block.add_wrapped(story.tell(stop.scene.memory), memory_style, label_width)
    onward = Style { face: :bold, size: 14, colour: speck.colour }
    block.add_wrapped("Onward {story.tell(stop.scene.to.ride)}", onward, label_width)
  }

  Label { block, name_top }
}
