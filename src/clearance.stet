// The rules of the drawing, as checks on bare shapes. The layout can be as clever as it likes,
// since nothing is drawn until these have passed it.
import ./geometry { Point, Shape, are_apart, are_within, is_straight }

// The least room between a name and anything else. A track's shape is its middle line, so this has
// to be more than half of a track's width.
pub const name_room = 10

// The least room between the middles of two tracks that don't share a station.
const track_room = 20

pub fn names_are_clear(names: [Shape], obstacles: [Shape]) -> Bool {
  claim if result {
    every name in names {
      every obstacle in obstacles { are_apart(name, obstacle) }
    }
  }

  claim if result {
    every i in 0..names.size {
      every j in 0..i { are_apart(names[i], names[j]) }
    }
  }

  for i, name in names {
    if not is_clear(name, obstacles) or not is_clear(name, names[..i]) { return false }
  }

  true
}

pub fn is_clear(name: Shape, obstacles: [Shape]) -> Bool {
  claim if result {
    every obstacle in obstacles { are_apart(name, obstacle) }
  }

  obstacles.all(obstacle => name.gap(obstacle) >= name_room)
}

// A name is nearer to its own ring than to any other by at least this much. It has to be more than
// the blank between a row's letters and the edge of its box.
pub const name_lead = 16

pub data Ring { centre: Point, radius: Int }

// From the nearest part of a box to the ring's edge.
pub fn Ring.gap(self, box: Shape) -> Int { box.distance_to(@centre) - @radius }

// Some part of the name is less than this far outside the ring.
spec fn Ring.reaches(self, name: Shape, reach: Int) -> Bool {
  any point: Point {
    name.spans(point) and are_within(point, @centre, @radius + reach)
  }
}

// At some distance, the edge of `rings[own]` has reached the name, and no other ring's has.
pub spec fn is_nearest_to(name: Shape, own: Int, rings: [Ring]) -> Bool {
  0 <= own < rings.size and any reach: Int {
    rings[own].reaches(name, reach)
      and every other in 0..rings.size { other == own or not rings[other].reaches(name, reach) }
  }
}

// Whether the name is plainly that of `rings[own]`.
pub fn is_beside(name: Shape, own: Size, rings: [Ring]) -> Bool {
  claim if result { is_nearest_to(name, own, rings) }

  least = rings[own].gap(name) + name_lead
  every other in 0..rings.size { other == own or rings[other].gap(name) >= least }
}

// A straight stretch of the track between two stations. `link` says which track.
pub data Run { from: Point, to: Point, link: Size, stations: (Point, Point) }

pub fn Run.shape(self) -> Shape { Shape.between(@from, @to) }

// Whether these runs make one unbroken track, from the first station to the second.
pub fn joins(track: [Run], from: Point, to: Point) -> Bool {
  var at = from
  for run in track {
    if run.from != at or run.stations != (from, to) or not is_straight(run.from, run.to) {
      return false
    }

    at = run.to
  }

  at == to and not track.is_empty()
}

spec fn Run.serves(self, point: Point) -> Bool { point == @stations.0 or point == @stations.1 }

// Any point that's on both runs is a station of both.
pub spec fn meet_properly(a: Run, b: Run) -> Bool {
  every point: Point {
    if a.shape().has(point) and b.shape().has(point) { a.serves(point) and b.serves(point) }
  }
}

pub fn tracks_meet_only_at_stations(runs: [Run]) -> Bool {
  claim if result {
    every i in 0..runs.size {
      every j in 0..i {
        runs[i].link == runs[j].link or meet_properly(runs[i], runs[j])
      }
    }
  }

  for i, run in runs {
    if not runs[..i].all(other => run.link == other.link or run.keeps_off(other)) { return false }
  }

  true
}

pub fn Run.keeps_off(self, other: Run) -> Bool {
  claim if result { meet_properly(self, other) }

  @shape().gap(other.shape()) >= track_room
    or @parts_at(@stations.0, other)
    or @parts_at(@stations.1, other)
}

// Whether both runs serve this station, and leave it in different directions.
fn Run.parts_at(self, station: Point, other: Run) -> Bool {
  claim if result {
    every point: Point {
      if @shape().has(point) and other.shape().has(point) {
        point == station and other.serves(point)
      }
    }
  }

  if station != other.stations.0 and station != other.stations.1 { return false }
  ours = @far_end(station) else return false
  theirs = other.far_end(station) else return false
  is_straight(station, ours)
    and is_straight(station, theirs)
    and station.heading(ours) != station.heading(theirs)
}

fn Run.far_end(self, end: Point) -> Point? {
  if end == @from { @to } else if end == @to { @from } else { none }
}
