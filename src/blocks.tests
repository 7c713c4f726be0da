const plain = Style { face: :sans, size: 10, colour: "#000" }

test "a block is big enough for its rows" {
  var block = Block.of("Lime Walk", plain)
  block.add_plate("POLLEN LINE", plain, "#0f0")
  block.add_wrapped("They first quarrelled under the limes.", plain, 60)
  for row in block.rows {
    expect row.width <= block.width and row.top + row.style.height() <= block.height
  }

  for i in 1..block.rows.size {
    expect block.rows[i].top >= block.rows[i - 1].top + plain.height()
  }
}
