// The fare zones: one ring for each phrase of the vow, with the last phrase around Ah.
import ./blocks { Block, Keep }
import ./direction { Direction }
import ./ground
import ./lettering { Style }
import ./vow { Phrases }

// `inner` and `outer` are measured up the aisle from its end. `caption` is written between them.
pub data Zone { caption: Block, inner: Int, outer: Int }

// The length of the aisle. A long vow needs more, and then the rest of the map is enlarged to
// match.
pub const usual_depth = ground.half_height - ground.aisle_end

const number_style = Style { face: :bold, size: 12, colour: "#8a7d66", tracking: 220 }

// How the captions are set. They grow from `size` at Ah by up to `growth`, and the outermost zone
// is at least `spread` deeper than its caption needs.
table Setting | is_numbered: Bool | size: Int | growth: Int | margin: Int | spread: Size {
  roomy       | true              | 24        | 16          | 7           | 30
  compact     | false             | 22        | 0           | 2           | 12
}

spec fn Zone.depth(self) -> Int { @outer - @inner }

// The zones run outward from Ah with no gap or overlap, and each is deeper than its caption is
// tall. None is deeper than the one outside it, and the last is deeper than the first.
pub spec fn tighten_toward_ah(zones: [Zone]) -> Bool {
  zones.size > 0
    and zones[0].inner == 0
    and (every zone in zones { zone.caption.height < zone.depth() })
    and (every i in 1..zones.size {
      zones[i].inner == zones[i - 1].outer and zones[i - 1].depth() <= zones[i].depth()
    })
    and (zones.size == 1 or zones[0].depth() < zones[zones.size - 1].depth())
}

// Returns the zones from Ah outward. `usual_direction` is that of the whole vow, and `proper_names`
// are those of the people and the town, which it may mention.
pub fn plan(phrases: Phrases, usual_direction: Direction, proper_names: [Text]) -> List<Zone> {
  claim result.size == phrases.size and tighten_toward_ah(result)

  roomy = plan_with(phrases, usual_direction, proper_names, :roomy)
  is_too_deep = roomy[roomy.size - 1].outer > usual_depth * 5 / 4
  if is_too_deep { plan_with(phrases, usual_direction, proper_names, :compact) } else { roomy }
}

fn plan_with(
  phrases: Phrases,
  usual_direction: Direction,
  proper_names: [Text],
  setting: Setting,
) -> List<Zone> {
  claim result.size == phrases.size and tighten_toward_ah(result)

  keep = Keep.names(proper_names)
  var captions = List<Block>(), distance = 0
  for index, phrase in phrases.reversed() {
    var caption = Block.new()
    if setting.is_numbered { caption.add_row("ZONE {index + 1}", number_style) }
    size = setting.size + min(2 * index, setting.growth * index / phrases.size)
    style = Style {
      face: :italic,
      size,
      colour: "#5b4a33",
      direction: direction.of_phrase(phrase, usual_direction, proper_names),
    }

    caption.add_phrase(phrase, style, ground.aisle_width(distance), keep)
    distance += caption.height
    captions.push(caption)
  }

  depths = tightening(captions.map(caption => caption.height + 2 * setting.margin), setting.spread)
  var zones = List<Zone>(), inner = 0
  for index, caption in captions {
    invariant zones.size == index and inner == if index == 0 { 0 } else { zones[index - 1].outer }
    invariant every i in 0..index {
      zones[i].caption.height == captions[i].height
        and zones[i].depth() == depths[i]
        and zones[i].inner == if i == 0 { 0 } else { zones[i - 1].outer }
    }

    zones.push(Zone { caption, inner, outer: inner + depths[index] })
    inner += depths[index]
  }

  zones
}

// Returns a depth for each zone from Ah outward, given what each needs. They fill the aisle.
fn tightening(needs: [Int], least_spread: Size) -> List<Int> {
  claim result.size == needs.size
  claim every i in 0..needs.size { result[i] >= needs[i] }
  claim every i in 1..needs.size { result[i - 1] <= result[i] }
  claim if needs.size > 1 and least_spread > 0 { result[0] < result[needs.size - 1] }

  slack = usual_depth - widening(needs, 0).sum()
  widening(needs, max(least_spread, (2 * (slack + needs.size)).ceil_div(needs.size + 1)))
}

// Gives each zone the most that it or any inside it needs, and a share of `spread` that grows
// outward.
fn widening(needs: [Int], spread: Size) -> List<Int> {
  claim result.size == needs.size
  claim every i in 0..needs.size { result[i] >= needs[i] }
  claim every i in 1..needs.size { result[i - 1] <= result[i] }
  claim if needs.size > 1 and spread > 0 { result[0] < result[needs.size - 1] }

  var depths = List<Int>(), most = 0
  for index, need in needs {
    invariant if index > 0 {
      depths[0] <= most + spread / needs.size
        and depths[index - 1] == most + spread * index / needs.size
    }

    most = max(most, need)
    depths.push(most + spread * (index + 1) / needs.size)
  }

  depths
}
