// The first family, story and chart that a seed invents, which many modules' tests share.
import random
import ./chart { Chart }
import ./family { Family }
import ./story { Story }

pub fn family_of(seed: u32) -> Family {
  var rng = random.new(seed)
  family.invent(edit rng)
}

pub fn story_of(seed: u32) -> Story {
  var rng = random.new(seed)
  story.invent(edit rng)
}

pub fn chart_of(seed: u32) -> Chart {
  var rng = random.new(seed)
  chart.invent(edit rng)
}
