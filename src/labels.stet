// What's written beside each station.
import unicode
import ./blocks { Block, Keep }
import ./calendar { date }
import ./geometry { Point, Shape }
import ./lettering { Style }
import ./network { Site }
import ./places { Place }
import ./story { Story }

pub const ink = "#1d2433"
pub const faded = "#6a6f7a"
pub const name_style = Style { face: :bold, size: 22, colour: ink }
pub const memory_style = Style { face: :italic, size: 19, colour: "#2b2f3a" }
pub const plate_style = Style { face: :bold, size: 13, colour: "#ffffff", tracking: 120 }

const label_width = 280

// How far down its block a station's name is, and how much room it takes.
pub data Name { top: Int = 0, width: Size = 0, height: Size = 0 }

pub data Label { block: Block, name: Name = Name {} }

// Where the name itself is, if the label fills this box. Its rows are set against the station's
// side.
pub fn Label.name_box(self, box: Shape, is_east: Bool) -> Shape {
  left = if is_east { box.x.low } else { box.x.high - @name.width }
  Shape.box(Point { x: left, y: box.y.low + @name.top }, @name.width, @name.height)
}

// `size` is that of the memories, which their carriers shrink with.
pub fn label(story: Story, site: Site, size: Int = memory_style.size) -> Label {
  match site {
    :stop(place) => stop_label(story, place, size)
    :terminus => Label { block: Block.new() }  // Its name is written inside it.
    :bless_you => {
      var block = Block.new()
      name = add_name(edit block, "Bless You", name_style)
      add_told(edit block, story, story.blessing, Style { ..memory_style, size })
      Label { block, name }
    }
  }
}

fn stop_label(story: Story, place: Place, size: Int) -> Label {
  var block = Block.new()
  for journey in story.journeys {
    if journey.position_of(place) != 0 { continue }
    block.add_plate("{unicode.upper(journey.speck.title)} LINE", plate_style, journey.speck.colour)
    block.add_space(4)
  }

  station = story.stations[place]
  colour = if station.closure is none { ink } else { faded }
  name = add_name(edit block, station.name, Style { ..name_style, colour })
  if station.closure is some(closure) {
    closed = Style { face: :sans, size: 13, colour: "#a3231c" }
    block.add_wrapped("CLOSED · {closure.notice()}", closed, label_width)
  }

  calls = story.journeys.filter_map(journey => {
    journey.position_of(place).map(position => (journey.speck, journey.stops[position]))
  })

  for index, (speck, stop) in calls.sorted_by(((_, stop)) => stop.month) {
    block.add_space(if index == 0 { 2 } else { 8 })
    when = unicode.upper(
      if calls.size > 1 { "{date(stop.month)} · {speck.title}" } else { date(stop.month) }
    )
    block.add_row(when, Style { face: :bold, size: 12, colour: speck.colour, tracking: 80 })
    add_told(edit block, story, stop.scene.memory, Style { ..memory_style, size })
    onward = Style {
      face: :bold,
      size: (14 * size).ceil_div(memory_style.size),
      colour: speck.colour,
    }

    add_told(edit block, story, "Onward {stop.scene.to.ride}", onward)
  }

  Label { block, name }
}

fn add_told(edit block: Block, story: Story, template: Str, style: Style) {
  keep = Keep.names(story.family.proper_names())
  block.add_wrapped(story.tell(template), style, label_width, keep)
}

fn add_name(edit block: Block, name: Str, style: Style) -> Name {
  (first, top) = (block.rows.size, block.height)
  block.add_wrapped(name, style, label_width)
  width = block.rows[first..].map(row => row.width).max() else panic("a name has a row")
  Name { top, width, height: block.height - top }
}
