// Measures text. The SVG pins each row to the width that's worked out here, so a name keeps to its
// place even in a viewer that has none of these fonts.
import unicode
import ./direction { Direction }

pub type Face = sans | bold | italic

// The widths of ' ' to '~' in Helvetica, Helvetica Bold and Times Italic, in thousandths of the
// size.
const sans_widths: [Int; 95] = [
  278, 278, 355, 556, 556, 889, 667, 191, 333, 333, 389, 584, 278, 333, 278, 278, 556, 556, 556,
  556, 556, 556, 556, 556, 556, 556, 278, 278, 584, 584, 584, 556, 1015, 667, 667, 722, 722, 667,
  611, 778, 722, 278, 500, 667, 556, 833, 722, 778, 667, 778, 722, 667, 611, 722, 667, 944, 667,
  667, 611, 278, 278, 278, 469, 556, 333, 556, 556, 500, 556, 556, 278, 556, 556, 222, 222, 500,
  222, 833, 556, 556, 556, 556, 333, 500, 278, 556, 500, 722, 500, 500, 500, 334, 260, 334, 584,
]

const bold_widths: [Int; 95] = [
  278, 333, 474, 556, 556, 889, 722, 238, 333, 333, 389, 584, 278, 333, 278, 278, 556, 556, 556,
  556, 556, 556, 556, 556, 556, 556, 333, 333, 584, 584, 584, 611, 975, 722, 722, 722, 722, 667,
  611, 778, 722, 278, 556, 722, 611, 833, 722, 778, 667, 778, 722, 667, 611, 722, 667, 944, 667,
  667, 611, 333, 278, 333, 584, 556, 333, 556, 611, 556, 611, 556, 333, 611, 611, 278, 278, 556,
  278, 889, 611, 611, 611, 611, 389, 556, 333, 611, 556, 778, 556, 556, 500, 389, 280, 389, 584,
]

const italic_widths: [Int; 95] = [
  250, 333, 420, 500, 500, 833, 778, 214, 333, 333, 500, 675, 250, 333, 250, 278, 500, 500, 500,
  500, 500, 500, 500, 500, 500, 500, 333, 333, 675, 675, 675, 500, 920, 611, 611, 667, 722, 611,
  611, 722, 722, 333, 444, 667, 556, 833, 667, 722, 611, 722, 611, 500, 556, 722, 611, 833, 611,
  556, 556, 389, 278, 389, 422, 500, 333, 500, 500, 444, 500, 444, 278, 500, 500, 278, 278, 444,
  278, 722, 500, 500, 500, 500, 389, 389, 278, 500, 444, 667, 444, 444, 389, 400, 275, 400, 541,
]

fn Face.grapheme_width(self, grapheme: Str) -> Int {
  base = if grapheme.size == 1 { grapheme[0] } else { look_alike(grapheme) }
  if base < ' ' or base > '~' {
    if grapheme == "—" or unicode.display_width(grapheme) > 1 { return 1000 }
    return if self == :bold and grapheme.chars.any(unicode.is_upper) { 780 } else { 580 }
  }

  index = Int(base - ' ')
  match self {
    :sans => sans_widths[index]
    :bold => bold_widths[index]
    :italic => italic_widths[index]
  }
}

// The first byte of something that's just as wide, which for an accented letter is the bare letter.
fn look_alike(grapheme: Str) -> u8 {
  match grapheme {
    "’" => '\''
    "·" => '.'
    "–" => '0'
    else => unicode.nfd(grapheme)[0]
  }
}

// Whether any of its widths is only a guess.
pub fn is_estimated(text: Str) -> Bool {
  unicode.graphemes(text).any(grapheme => look_alike(grapheme) is not ' '..='~')
}

// `tracking` is extra room after each letter, in thousandths of the size.
pub data Style {
  face: Face,
  size: Int,
  colour: Text,
  tracking: Int = 0,
  direction: Direction = :from_left,
}

// In thousandths of a pixel.
pub fn Style.exact_width(self, text: Str) -> Int {
  var total = 0
  for grapheme in unicode.graphemes(text) { total += @face.grapheme_width(grapheme) + @tracking }
  total * @size
}

pub fn Style.width(self, text: Str) -> Int { @exact_width(text).ceil_div(1000) }

// This style, made smaller if the text wouldn't otherwise fit in one row.
pub fn Style.fitting(self, text: Str, max_width: Int) -> Style {
  var style = copy self
  while style.width(text) > max_width { style.size -= 1 }
  style
}

// The height of a row, which has room for accents and descenders.
pub fn Style.height(self) -> Int { (@size * 118).ceil_div(100) }

// How far the baseline is below the top of a row.
pub fn Style.ascent(self) -> Int { @size * 93 / 100 }
