// One speck's way through the past. The claims on Journey are what make it a journey.
import ./calendar { Month }
import ./carriers { Carrier }
import ./places { Place }
import ./scenes { Scene }

pub table Speck | title: Str | source: Place | colour: Str {
  pollen        | "Pollen"   | :limes        | "#5e8f12"
  dust          | "Dust"     | :wardrobe     | "#8a5a36"
  pepper        | "Pepper"   | :trattoria    | "#d1342b"
  flour         | "Flour"    | :bakery       | "#1d6fc0"
  feather       | "Feather"  | :hotel        | "#d63d8b"
  chalk         | "Chalk"    | :school       | "#008f8c"
  sawdust       | "Sawdust"  | :boathouse    | "#d97800"
  soot          | "Soot"     | :railway      | "#2f3340"
  glitter       | "Glitter"  | :theatre      | "#7b45bd"
}

pub data Stop { scene: Scene, month: Month }

pub type Journey { pub readonly speck: Speck, pub readonly stops: List<Stop> }
  // It starts where its speck comes from, and nothing has to carry the speck there.
  claim @stops.size > 0 and @stops[0].scene.place == @speck.source and @stops[0].scene.from is none
  // Pollen starts under the limes, at the first quarrel.
  claim if @speck == :pollen {
    @stops[0].scene.place == :limes and @stops[0].scene.occasion == :quarrel
  }
  // Dust starts in her late father's wardrobe, and leaves by the borrowed jacket.
  claim if @speck == :dust {
    @stops[0].scene.place == :wardrobe
      and @stops[0].scene.occasion == :mourning
      and @stops[0].scene.to == :jacket
  }
  // The memories are in order.
  claim every i in 1..@stops.size { @stops[i - 1].month < @stops[i].month }
  // What carries the speck away from one stop is what brings it to the next.
  claim every i in 1..@stops.size { @stops[i].scene.from == some(@stops[i - 1].scene.to) }

// Returns none unless the speck can start at this stop.
pub fn Journey.begin(speck: Speck, stop: Stop) -> Journey? {
  claim (result is not none) == (stop.scene.place == speck.source and stop.scene.from is none)
  claim if result is some(begun) { begun.stops == [stop] and begun.speck == speck }

  if stop.scene.place != speck.source or stop.scene.from is not none { return none }
  Journey { speck, stops: [stop] }
}

// Returns the journey with one more stop, or none if the speck can't get there.
pub fn Journey.then(self, stop: Stop) -> Journey? {
  claim (result is not none)
    == (@last_stop().month < stop.month and stop.scene.from == some(@carrier()))
  claim if result is some(longer) { longer.stops == @stops + [stop] and longer.speck == @speck }

  if stop.month <= @last_stop().month or stop.scene.from != some(@carrier()) { return none }
  Journey { speck: @speck, stops: @stops + [stop] }
}

// The same speck has the same memories, each this many months later.
pub spec fn Journey.repeats(self, other: Journey, shift: Int) -> Bool {
  @speck == other.speck and @stops.size == other.stops.size and every i in 0..@stops.size {
    @stops[i].scene == other.stops[i].scene and @stops[i].month == other.stops[i].month + shift
  }
}

pub fn Journey.shifted(self, shift: Int) -> Journey {
  claim result.repeats(self, shift)

  Journey { speck: @speck, stops: @stops.map(stop => Stop { ..stop, month: stop.month + shift }) }
}

pub fn Journey.last_stop(self) -> Stop { @stops[@stops.size - 1] }

// What the speck is on, after the last stop so far.
pub fn Journey.carrier(self) -> Carrier { @last_stop().scene.to }

pub fn Journey.position_of(self, place: Place) -> Int? {
  @stops.find_where(stop => stop.scene.place == place)
}

pub fn Journey.visits(self, place: Place) -> Bool { @position_of(place) is not none }
