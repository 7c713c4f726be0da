// The title above the map, and the panels below it.
import markup
import unicode
import ./blocks { Block, Keep }
import ./calendar { date }
import ./drawing { stop_marker, thin_track_width, track_width }
import ./geometry { Point }
import ./ground
import ./journey { Journey }
import ./labels { faded, ink, memory_style, name_style, plate_style }
import ./lettering { Style }
import ./story { Story }
import ./svg

const left = -ground.half_width
const gutter = 48
const heading_style = Style { face: :bold, size: 16, colour: faded, tracking: 200 }
const plain_style = Style { face: :sans, size: 17, colour: ink }

pub const banner_height = 210

// This leaves room beside it for the longest map number.
const subtitle_width = 2200

// `top` is the top of the sheet.
pub fn banner(story: Story, seed: u64, top: Int) -> Html {
  var title =
    Block.of("All Lines to the Sneeze", Style { face: :bold, size: 84, colour: svg.paper })
  var issuer = town_heading(story.town, -2 * left - title.width - gutter)
  issuer.add_row("CORPORATION TRANSPORT", Style { ..plate_style, size: 20, tracking: 260 })
  issuer.add_space(8)
  issuer.add_row("Map No. {seed}", Style { face: :italic, size: 24, colour: "#e9c979" })

  family = story.family
  bride = "{family.called(:bride)} {family.names[:her_family]}"
  groom = "{family.called(:groom)} {family.names[:his_family]}"
  subtitle = "How every speck got to the wedding of {bride} and {groom}, {date(family.wedding)}"
  subtitle_style = Style { face: :italic, size: 32, colour: "#e9c979" }
  fitted = subtitle_style.fitting(subtitle, subtitle_width)
  title.add_row(subtitle, fitted, in_own_direction: family.proper_names())

  edge = ground.half_width + ground.margin
  var parts: List<Html> = [svg.rectangle(Point { x: -edge, y: top }, 2 * edge, banner_height, ink)]
  stripe = 2 * edge / story.journeys.size
  for index, journey in story.journeys_by_speck() {
    corner = Point { x: index * stripe - edge, y: top + banner_height - 12 }
    parts.push(svg.rectangle(corner, stripe, 12, journey.speck.colour))
  }

  parts.push(svg.block(title, Point { x: left, y: top + 30 }, :left))
  parts.push(svg.block(issuer, Point { x: -left, y: top + 48 }, :right))
  svg.group("banner", parts)
}

fn town_heading(town: Str, max_width: Int) -> Block {
  capitals = unicode.upper(town)

  // Spaced letters aren't squeezed to fit, so they'd collide if they were wider than was guessed.
  tracking = if lettering.is_estimated(capitals) { 0 } else { plate_style.tracking }
  style = Style { ..plate_style, size: 44, tracking }
  Block.of(capitals, style.fitting(capitals, max_width), in_own_direction: [capitals])
}

// Something that's been drawn, and how far down the sheet it goes.
pub data Panel { drawn: Html, bottom: Int }

pub fn panels(story: Story, top: Int) -> Panel {
  journeys = story.journeys_by_speck()
  width = (2 * ground.half_width + gutter) / journeys.size - gutter
  strips = List.filled_by(journeys.size, column => {
    strip(
      story,
      journeys[column],
      Point { x: left + column * (width + gutter), y: top + 60 },
      width,
    )
  })

  lower = bottom_of(strips) + 50
  keep = Keep.names(story.family.proper_names())
  var notes = List<Panel>()
  for column, history in story.family.histories() {
    var block = Block.new()
    block.add_wrapped(history.title, name_style, width, keep)
    block.add_space(6)
    block.add_wrapped(history.text, Style { ..memory_style, size: 20 }, width, keep)
    corner = Point { x: left + column * (width + gutter), y: lower + 56 }
    notes.push(Panel { drawn: svg.block(block, corner, :left), bottom: corner.y + block.height })
  }

  key_left = left + notes.size * (width + gutter)
  notes.push(key(Point { x: key_left, y: lower + 56 }, width + gutter))
  headings: List<Html> = [
    heading("JOURNEY PLANNER", Point { x: left, y: top }, -left),
    heading("WHO’S WHO", Point { x: left, y: lower }, key_left - gutter),
    heading("KEY", Point { x: key_left, y: lower }, -left),
  ]

  drawn = svg.group("legend", headings + (strips + notes).map(panel => panel.drawn))
  Panel { drawn, bottom: bottom_of(notes) }
}

fn bottom_of(panels: [Panel]) -> Int {
  panels.map(panel => panel.bottom).max() else panic("a row has a panel")
}

fn heading(title: Str, corner: Point, right: Int) -> Html {
  rule = svg.rectangle(corner.moved(0, 30), right - corner.x, 2, "#d9cdb0")
  "{svg.block(Block.of(title, heading_style), corner, :left)}{rule}"
}

// One line from top to bottom, as it's shown inside a carriage. It ends with how the speck arrived.
fn strip(story: Story, journey: Journey, corner: Point, width: Int) -> Panel {
  colour = journey.speck.colour
  title = Block.of("{journey.speck.title} Line", Style { face: :bold, size: 28, colour })
  var parts: List<Html> = [svg.block(title, corner, :left)]
  (keep, text_width) = (Keep.names(story.family.proper_names()), width - 42)
  first = corner.moved(14, 62)
  var at = first
  for stop in journey.stops {
    station = story.stations[stop.scene.place]
    is_shared = story.journeys.count(other => other.visits(stop.scene.place)) > 1
    parts.push(
      stop_marker(at, 12, if is_shared { ink } else { colour }, station.closure is not none)
    )

    var words = Block.of(station.name, Style { ..name_style, size: 19 })
    ride = story.tell(stop.scene.to.ride)
    words.add_wrapped(ride, Style { ..plain_style, size: 16, colour }, text_width, keep)
    parts.push(svg.block(words, at.moved(28, -11), :left))
    when = Block.of(date(stop.month), Style { ..plain_style, size: 15, colour: faded })
    parts.push(svg.block(when, Point { x: corner.x + width - 70, y: at.y - 8 }, :right))
    at = at.moved(0, words.height + 10)
  }

  var arrival = Block.of("Ah", Style { ..name_style, size: 19 })
  arrival.add_wrapped(
    story.tell(journey.carrier().arrival),
    Style { ..memory_style, size: 20 },
    text_width,
    keep,
  )
  parts.extend([svg.circle(at, 14, ink), svg.block(arrival, at.moved(28, -11), :left)])
  line = svg.stroke(svg.rounded([first, at], 0), colour, 8)
  Panel { drawn: "{line}{parts}", bottom: at.y + arrival.height }
}

fn key(corner: Point, column_width: Int) -> Panel {
  var parts = List<Html>()
  for index, symbol in Symbol.all {
    at = corner.moved(24 + index / 3 * column_width, 16 + index % 3 * 52)
    parts.push(symbol.drawn(at))
    parts.push(svg.block(Block.of(symbol.meaning, plain_style), at.moved(44, -10), :left))
  }

  Panel { drawn: "{parts}", bottom: corner.y + 140 }
}

table Symbol  | meaning: Str {
  station     | "A place, and what happened there"
  interchange | "Two stories share this place"
  closed      | "Closed: since demolished, but memories still call"
  track       | "The way a speck went, always forward in time"
  way_out     | "The only way out"
  zone        | "Fare zone: one phrase of the vow"
}

fn Symbol.drawn(self, at: Point) -> Html {
  (from, to) = (at.moved(-20, 0), at.moved(20, 0))
  level = svg.rounded([from, to], 0)
  match self {
    :station => stop_marker(at, 13, faded, false)
    :interchange => stop_marker(at, 19, ink, false)
    :closed => stop_marker(at, 13, faded, true)
    :track => "{svg.stroke(level, faded, track_width)}{drawing.chevron(at, from.heading(to))}"
    :way_out => svg.stroke(level, ink, thin_track_width)
    :zone => svg.rectangle(at.moved(-24, -14), 48, 28, drawing.zone_tint)
  }
}
