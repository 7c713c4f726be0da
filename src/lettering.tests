const plain = Style { face: :sans, size: 10, colour: "#000" }

expect plain.width("Will") == 17
expect plain.width("café") == plain.width("cafe")
expect plain.width("誓う") == 20
