// What's been given of a real wedding, to go in place of what was invented.
import ./calendar { Month, month_of }
import ./story { Story, is_consistent }

pub data Particulars { wedding: Month? = none }

pub type Refusal { pub message: LogLine }

// Takes the options as they were typed.
pub fn parse(wedding: Str?) -> Particulars {
  var given = Particulars {}
  if wedding is some(typed) {
    given.wedding = parse_month(typed)
      else fail Refusal { message: "--wedding has to be YYYY-MM, from 1950-01 to 2099-12" }
  }

  given
}

fn parse_month(typed: Str) -> Month? {
  (year_digits, some(month_digits)) = typed.cut('-') else return none
  if year_digits.size != 4 or month_digits.size != 2 { return none }
  year = try year_digits.parse_digits(10)
  number = try month_digits.parse_digits(10)
  if 1950 <= year <= 2099 and 1 <= number <= 12 { month_of(Int(year), Int(number)) } else { none }
}

pub fn Particulars.retell(self, invented: Story) -> Story {
  // It's the same story, and the lives still don't contradict each other.
  claim result.repeats(invented, invented.family.shift_for(result.family.wedding))
  claim if invented.is_sound() { result.is_sound() }
  claim result.family.wedding == (@wedding else invented.family.wedding)

  tale = invented.redated(@wedding else invented.family.wedding)
  if not is_consistent(tale) { panic("the retold story contradicts itself") }
  tale
}
