// Memories are dated to the month, which is as well as anyone remembers them.

// The number of months since January of the year 0.
pub type Month = Int

const month_names: List<Text> = [
  "January", "February", "March", "April", "May", "June",
  "July", "August", "September", "October", "November", "December",
]

// `number` is 1 for January.
pub fn month_of(year: Int, number: Int) -> Month { year * 12 + number - 1 }

pub fn year(month: Month) -> Int { month.floor_div(12) }

pub fn date(month: Month) -> Text { "{month_names[month.floor_mod(12)]} {year(month)}" }

pub type Season = all_year | spring | summer | winter | december

pub fn Season.includes(self, month: Month) -> Bool {
  number = month.floor_mod(12) + 1
  match self {
    :all_year => true
    :spring => 3 <= number <= 5
    :summer => 6 <= number <= 8
    :winter => number >= 11 or number <= 2
    :december => number == 12
  }
}

expect date(month_of(1999, 12)) == "December 1999"
expect date(month_of(1999, 12) + 1) == "January 2000"
expect Season.winter.includes(month_of(2000, 1)) and not Season.summer.includes(month_of(2000, 1))
