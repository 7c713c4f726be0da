// Tells a map's story in plain words, for --text.
import ./calendar { date }
import ./journey { Journey }
import ./story { Story }
import ./vow { Phrases }

// `phrases` still have their tags.
pub fn render(tale: Story, phrases: Phrases, seed: u64) -> Text {
  var text = "All Lines to the Sneeze: {tale.town}, {date(tale.family.wedding)} (Map No. {seed})\n"
  for journey in tale.journeys_by_speck() { text.add(line(tale, journey)) }
  text.add("\nAh\n  {tale.tell(tale.sneeze)}\nBless You\n  {tale.tell(tale.blessing)}\n")
  for history in tale.family.histories() { text.add("\n{history.title}\n  {history.text}\n") }
  text + listing(vow.spoken(phrases, tale.family))
}

fn line(tale: Story, journey: Journey) -> Text {
  var text = "\n{journey.speck.title} Line\n"
  for stop in journey.stops {
    station = tale.stations[stop.scene.place]
    closed = if station.closure is some(closure) { " ({closure.notice()})" } else { "" }
    text.add("  {station.name}, {date(stop.month)}{closed}\n")
    text.add("    {tale.tell(stop.scene.memory)}\n    Onward {tale.tell(stop.scene.to.ride)}.\n")
  }

  text + "  Ah\n    {tale.tell(journey.carrier().arrival)}\n"
}

// A row for each zone.
fn listing(phrases: Phrases) -> Text {
  var text = "\nThe vow\n"
  for phrase in phrases {
    text.add("  ")
    for char in phrase.chars { text.push_char(as_drawn(char)) }
    text.push('\n')
  }

  text
}

// The map shows a replacement for each character that XML forbids.
fn as_drawn(char: Char) -> Char {
  if char < ' ' or char is '\u{fffe}' | '\u{ffff}' { '\u{fffd}' } else { char }
}
