// Wraps text into rows. It's `breaks` that says where a row may end.
import ./breaks { Line }
import ./lettering { Style }

// What `breaks` won't have cut may make a row wider than `max_width`.
pub data Column { style: Style, max_width: Int, kept_whole: List<Text> = [] }

// The rows are as few as they can be, and then as narrow, so that no word is left on its own.
pub fn Column.wrap_prose(self, text: Str) -> List<Text> {
  words = breaks.words(text)
  @evened(words, @fill_by_characters(words))
}

// Like `wrap_prose`, for a phrase of the vow. Also returns the style to set it in, which is smaller
// if a name or a piece would otherwise make a row too wide.
pub fn Column.wrap_phrase(self, phrase: Str) -> (List<Text>, Style) {
  words = breaks.vow_words(phrase)
  var column = copy self
  loop {
    filled = column.fill_by_pieces(words)
    if filled.rows.all(row => column.fits(row)) {
      // A very long piece may have been cut at the space before a loose mark.
      return (column.evened(words, filled).map(row => "{row.trim()}"), column.style)
    }

    column.style.size -= 1
  }
}

fn Column.fits(self, row: Str) -> Bool { @style.width(row) <= @max_width }

// `cuts` are the places in the text where a line was cut for being too wide.
data Filled { rows: List<Text> = [], cuts: List<Int> = [] }

fn Column.fill_by_characters(self, words: [Text]) -> Filled {
  @fill(words, line => line.characters(@kept_whole, row => @fits(row)))
}

fn Column.fill_by_pieces(self, words: [Text]) -> Filled {
  @fill(words, line => line.pieces(@kept_whole, row => @fits(row)))
}

// A word that's too wide has rows of its own, which are filled with its parts.
fn Column.fill(self, words: [Text], parts_of: fn(Line) -> List<Text>) -> Filled {
  var filled = Filled {}, start = 0
  for group in @grouped(words, " ") {
    line = Line.of(group)
    parts: List<Text> = if @fits(line.text) { [line.text] } else { parts_of(line) }
    var at = 0
    for row in @grouped(parts, "").map(row => row.join("")) {
      // It's the same cut on either side of the space between two words.
      if at > 0 {
        filled.cuts.push(start + if line.is_between_words(at - 1) { at - 1 } else { at })
      }

      at += row.size
      filled.rows.push(row)
    }

    start += at + " ".size
  }

  filled
}

// Puts as many parts in each row as will fit, and at least one.
fn Column.grouped(self, parts: [Text], separator: Str) -> List<[Text]> {
  gap = @style.exact_width(separator)
  var rows = List<[Text]>(), first = 0, width = -gap
  for i, part in parts {
    extra = @style.exact_width(part)
    width += gap + extra
    if width > @max_width * 1000 and i > first {
      rows.push(parts[first..i])
      first = i
      width = extra
    }
  }

  if first < parts.size { rows.push(parts[first..]) }
  rows
}

// Narrows the rows as far as it can without adding one, or changing where a word is cut.
fn Column.evened(self, words: [Text], take filled: Filled) -> List<Text> {
  var best = filled, narrower = copy self, too_narrow = @max_width / 2, enough = @max_width
  while best.rows.size > 1 and enough - too_narrow > 4 {
    narrower.max_width = (too_narrow + enough) / 2

    // Even a piece is cut here, so that a width that it doesn't fit is found to be too narrow.
    tried = narrower.fill_by_characters(words)
    if tried.rows.size == best.rows.size and tried.cuts == best.cuts {
      best = tried
      enough = narrower.max_width
    } else {
      too_narrow = narrower.max_width
    }
  }

  best.rows
}
