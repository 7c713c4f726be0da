// The few SVG elements that the map is made of.
import markup
import ./blocks { Block, Row, plate_margin_x, plate_margin_y }
import ./geometry { Point }
import ./lettering { Face }

pub const paper = "#fffdf7"

pub type Align = left | centre | right

table font_family(face: Face) -> Str {
  :sans or :bold => "Helvetica, Arial, 'Liberation Sans', sans-serif"
  :italic        => "'Times New Roman', Times, 'Liberation Serif', serif"
}

// Writes a block from `top` down. Its x is the block's left edge, middle or right edge.
pub fn block(block: Block, top: Point, align: Align) -> Html {
  rows = block.rows.map(each => {
    indent = match align {
      :left => 0
      :centre => each.width / 2
      :right => each.width
    }

    row(each, top.moved(-indent, each.top))
  })

  "{rows}"
}

fn row(row: Row, corner: Point) -> Html {
  colour = row.plate else return text(row, corner, row.width)
  height = row.style.height() + 2 * plate_margin_y
  words = text(row, corner.moved(plate_margin_x, 0), row.width - 2 * plate_margin_x)
  "<rect x='{corner.x}' y='{corner.y - plate_margin_y}' width='{row.width}' height='{height}' rx='4' fill='{colour}'/>{words}"
}

fn text(row: Row, corner: Point, width: Int) -> Html {
  style = row.style
  weight = if style.face == :bold { "bold" } else { "normal" }
  slant = if style.face == :italic { "italic" } else { "normal" }

  // Tracking is left to textLength, which then has to widen the gaps and not the letters.
  adjust = if style.tracking > 0 { "spacing" } else { "spacingAndGlyphs" }

  // A row that's read from the right ends at its left edge, which is where x is.
  is_turned = style.direction == :from_right
  direction: Str? = if is_turned { "rtl" } else { none }
  anchor: Str? = if is_turned { "end" } else { none }
  "<text x='{corner.x}' y='{corner.y + style.ascent()}' textLength='{width}' lengthAdjust='{adjust}' font-family='{font_family(style.face)}' font-size='{style.size}' font-weight='{weight}' font-style='{slant}' fill='{style.colour}' direction='{direction}' text-anchor='{anchor}'>{row.text}</text>\n"
}

pub fn rectangle(corner: Point, width: Int, height: Int, fill: Str) -> Html {
  "<rect x='{corner.x}' y='{corner.y}' width='{width}' height='{height}' fill='{fill}'/>\n"
}

pub fn circle(centre: Point, radius: Int, fill: Str) -> Html {
  "<circle cx='{centre.x}' cy='{centre.y}' r='{radius}' fill='{fill}'/>"
}

// A paper-coloured disc with a rim, which goes no further out than `radius`.
pub fn ring(centre: Point, radius: Int, rim: Int, colour: Str) -> Html {
  "{circle(centre, radius, colour)}{circle(centre, radius - rim, paper)}"
}

pub fn stroke(path: Str, colour: Str, width: Int) -> Html {
  "<path d='{path}' fill='none' stroke='{colour}' stroke-width='{width}' stroke-linecap='round' stroke-linejoin='round'/>\n"
}

pub fn group(class: Str, parts: [Html]) -> Html { "<g class='{class}'>\n{parts}</g>\n" }

// The path through these points, with each corner cut back by up to `rounding` and curved.
pub fn rounded(points: [Point], rounding: Int) -> Text {
  var path = "M{points[0].x} {points[0].y}"
  for i in 1..points.size - 1 {
    corner = points[i]
    enter = toward(corner, points[i - 1], rounding)
    leave = toward(corner, points[i + 1], rounding)
    path.add(" L{enter.x} {enter.y} Q{corner.x} {corner.y} {leave.x} {leave.y}")
  }

  last = points[points.size - 1]
  path + " L{last.x} {last.y}"
}

fn toward(from: Point, to: Point, most: Int) -> Point {
  length = from.distance(to)
  cut = min(most, length / 2)
  from.moved((to.x - from.x) * cut / length, (to.y - from.y) * cut / length)
}

expect rounded([Point { x: 0, y: 0 }, Point { x: 100, y: 0 }, Point { x: 100, y: 10 }], 20)
  == "M0 0 L80 0 Q100 0 100 5 L100 10"
