import random
import ./calendar { date }

fn story_of(seed: u32) -> Story {
  var rng = random.new(seed)
  story.invent(edit rng)
}

type WeddingMonth = Int where 1950 * 12 <= it < 2100 * 12

test "every month from 1950 to 2099 can be given" {
  for month in 1950 * 12..2100 * 12 {
    expect parse_month("{month / 12}-{(month % 12 + 1).zero_pad(2)}") == month
  }
}

test "a month that's out of range or in another form can't" {
  wrong =
    "1949-12|2100-01|2027-00|2027-13|2027-6|27-06|02027-06|2027-+6|2027/06|2027-06-01| 2027-06|"
  for typed in wrong.split('|') { expect parse_month(typed) is none }
}

// Adds to every number of four digits.
fn years_later(text: Str, years: Int) -> Text {
  runs = text.bytes.chunks_by(byte => byte.is_digit()).map(run => {
    if run.size == 4 and run.to_int() is some(year) { "{year + years}" } else { run.utf8_lossy() }
  })

  runs.join("")
}

test "a date changes nothing but the years, and all by as much" (seed: u32, wedding: WeddingMonth) {
  invented = story_of(seed)
  var years = 200
  while invented.family.wedding + 12 * years > wedding { years -= 1 }

  before = invented.text(0)
  after = Particulars { wedding }.retell(invented).text(0)
  expect after.lines()[0].ends_with(", {date(wedding)} (Map No. 0)")
  expect after.lines()[1..].join("\n") == years_later(before.lines()[1..].join("\n"), years)
}
