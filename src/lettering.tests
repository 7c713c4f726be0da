const plain = Style { face: :sans, size: 10, colour: "#000" }

expect plain.width("Will") == 17
expect plain.width("café") == plain.width("cafe")
expect plain.width("誓う") == 20
expect plain.wrap("to have and to hold", 55) == ["to have and", "to hold"]
expect plain.wrap_evenly("to have and to hold it", 90) == ["to have and", "to hold it"]
expect plain.wrap("mmmmm", 20) == ["mm", "mm", "m"]

test "wrapping loses nothing, and no row is too wide" (words: List<Text>, extra: u8) {
  text = unicode.words(words.join(" ")).join(" ")
  max_width = 10 + Int(extra) + 1
  rows = plain.wrap(text, max_width)
  expect rows.join("").replace(" ", "") == text.replace(" ", "")
  expect rows.all(row => plain.width(row) <= max_width)
}

test "a block is big enough for its rows" {
  var block = Block.of("Lime Walk", plain)
  block.add_plate("POLLEN LINE", plain, "#0f0")
  block.add_wrapped("They first quarrelled under the limes.", plain, 60)
  for row in block.rows {
    expect row.width <= block.width and row.top + row.style.height() <= block.height
  }

  for i in 1..block.rows.size {
    expect block.rows[i].top >= block.rows[i - 1].top + plain.height()
  }
}
