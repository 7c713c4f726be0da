test "a speck starts only at its source" {
  expect Journey.begin(:pollen, Stop { scene: :poem_quarrel, month: 10 }) is not none
  expect Journey.begin(:dust, Stop { scene: :poem_quarrel, month: 10 }) is none
  expect Journey.begin(:flour, Stop { scene: :shop_cake, month: 10 }) is none
}

test "the next stop has to be later, and to take the speck off its carrier" {
  dust = Journey.begin(:dust, Stop { scene: :airing, month: 10 }) else panic("it can start")
  expect dust.then(Stop { scene: :button, month: 11 })?.carrier() == :handbag
  expect dust.then(Stop { scene: :button, month: 10 }) is none
  expect dust.then(Stop { scene: :scones, month: 11 }) is none
}

test "the limes are only for the first quarrel, and the wardrobe only lends the jacket" {
  for scene in Scene.all {
    expect (scene.place == :limes) == (scene.occasion == :quarrel)
    expect (scene.place == :wardrobe) == (scene.to == :jacket)
    if scene.place == :wardrobe { expect scene.memory.contains("[late father]") }
  }
}
