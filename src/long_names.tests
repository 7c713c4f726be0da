// Names at their limit, which several modules' tests share.
import ./particulars { Particulars }
import ./people { nameable }
import ./seeded { story_of }
import ./story { Story }

pub const longest: List<Text> = [
  "Oluwafunmilayo Anastasia Marie",
  "Cholmondeley-Featherstonehaugh",
  "{"誓".repeat(15)} {"愛".repeat(14)}",
  "{"誓".repeat(10)} {"愛".repeat(9)} {"花".repeat(9)}",
  "誓".repeat(30),
  "W".repeat(30),
]

pub fn everyone_called(name: Str) -> Particulars {
  Particulars { names: Map.of(nameable, bearer => (bearer, "{name}")) }
}

pub fn story_with(seed: u32, name: Str) -> Story { everyone_called(name).retell(story_of(seed)) }

// Whether the rows have the whole text, with no break in a short word of the name.
pub fn spell_out(rows: [Text], text: Str, name: Str) -> Bool {
  short_words = name.split(' ').filter(word => word.char_count() <= 15)
  rows.join("").replace(" ", "") == text.replace(" ", "")
    and short_words.all(word => rows.join(" ").count(word) == text.count(word))
}
