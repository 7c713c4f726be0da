// Stacks rows of text into blocks, which are what's placed on the map and drawn.
import ./columns { Column }
import ./direction
import ./lettering { Style }

// A row's `top` is measured from the top of its block. A `plate` is a colour to put behind it. Its
// text may have codes from `direction.marked`, which take no room.
pub data Row { text: Text, style: Style, top: Int, width: Int, plate: Text? = none }

// The two things that wrapped text can do for a name: not break it across rows, and set it the way
// that its own letters go.
pub data Keep { whole: List<Text> = [], in_own_direction: List<Text> = [] }

// The name of a person or a town needs both.
pub fn Keep.names(names: [Text]) -> Keep { Keep { whole: names, in_own_direction: names } }

// Rows of text, one under another.
pub type Block {
  pub readonly rows: List<Row> = [],
  pub readonly width: Int = 0,
  pub readonly height: Int = 0,
}

pub fn Block.new() -> Block { Block {} }

pub fn Block.of(text: Str, style: Style, in_own_direction: [Text] = []) -> Block {
  var block = Block {}
  block.add_row(text, style, in_own_direction)
  block
}

pub fn Block.add_row(edit self, text: Str, style: Style, in_own_direction: [Text] = []) {
  @add_rows([text], text, style, in_own_direction)
}

// The rows are cut from `text`.
fn Block.add_rows(edit self, rows: [Text], text: Str, style: Style, in_own_direction: [Text]) {
  for i, marked in direction.marked(rows, text, style.direction, in_own_direction) {
    width = style.width(rows[i])
    @rows.push(Row { text: marked, style, top: @height, width })
    @width = max(@width, width)
    @height += style.height()
  }
}

pub fn Block.add_wrapped(edit self, text: Str, style: Style, max_width: Int, keep: Keep = Keep {}) {
  rows = Column { style, max_width, kept_whole: keep.whole }.wrap_prose(text)
  @add_rows(rows, text, style, keep.in_own_direction)
}

// Like `add_wrapped`, for a phrase of the vow. It's set smaller, if a name or a piece of a word
// would otherwise make a row too wide.
pub fn Block.add_phrase(edit self, phrase: Str, style: Style, max_width: Int, keep: Keep) {
  (rows, fitted) = Column { style, max_width, kept_whole: keep.whole }.wrap_phrase(phrase)
  @add_rows(rows, phrase, fitted, keep.in_own_direction)
}

pub fn Block.add_space(edit self, height: Int) { @height += height }

// How far a plate goes beyond its text, on each side.
pub const plate_margin_x = 9
pub const plate_margin_y = 3

pub fn Block.add_plate(edit self, text: Str, style: Style, colour: Str) {
  width = style.width(text) + 2 * plate_margin_x
  @rows.push(Row { text, style, top: @height + plate_margin_y, width, plate: colour })
  @width = max(@width, width)
  @height += style.height() + 2 * plate_margin_y
}
