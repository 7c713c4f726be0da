// What's been given of a real wedding, to go in place of what was invented.
import system
import unicode
import ./births { Contradiction, Event, are_possible, contradiction }
import ./calendar { Month, month_of, year }
import ./family { Births, Family, dated_roles }
import ./naming
import ./people { Names, nameable }
import ./story { Story, bears_births, is_consistent }

pub data Particulars {
  names: Names = Map(),
  town: Text? = none,
  wedding: Month? = none,
  births: Births = Map(),
}

pub type Refusal { pub message: LogLine }

const longest_name = 30
const longest_town = 40

// Takes the options as they were typed.
pub fn parse(names: [Text], town: Str?, wedding: Str?, born: [Text] = []) -> Particulars {
  var given = Particulars {}
  for pair in names {
    (word, some(typed)) = pair.cut('=') else fail Refusal { message: "--name takes ROLE=NAME" }
    bearer = nameable.first_where(bearer => bearer.word() == word)
      else fail Refusal { message: "--name has an unknown role" }
    given.names[bearer] = tidied(typed, "--name {word}", longest_name)
  }

  if town is some(typed) { given.town = tidied(typed, "--town", longest_town) }
  if wedding is some(typed) {
    given.wedding = parse_month(typed)
      else fail Refusal { message: "--wedding has to be YYYY-MM, from 1950-01 to 2099-12" }
  }

  for pair in born {
    (word, some(typed)) = pair.cut('=') else fail Refusal { message: "--born takes ROLE=YYYY" }
    role = dated_roles.first_where(role => role.word == word)
      else fail Refusal { message: "--born takes only the roles that --help lists for it" }
    given.births[role] = parse_birth_year(typed)
      else fail Refusal { message: "--born {word} has to be four digits, from 1850 to 2099" }
  }

  given
}

fn tidied(typed: Str, option: LogLine, longest: Int) -> Text {
  bytes = system.raw_name_bytes(typed)
  text = bytes.utf8() else fail Refusal { message: "{option} isn't UTF-8" }
  if text.chars.any(is_control) { fail Refusal { message: "{option} has a control character" } }

  name = unicode.words(text).join(" ").replace("'", "’")
  if not name.chars.any(is_visible_letter) { fail Refusal { message: "{option} has no letter" } }
  if name.char_count() > longest {
    fail Refusal { message: "{option} has more than {longest} characters" }
  }

  name
}

// The codes that set a direction count, since one could turn round the words after the name.
fn is_control(char: Char) -> Bool {
  unicode.category(char) is :control or Int(char) is 0x202a..=0x202e | 0x2066..=0x2069
}

fn is_visible_letter(char: Char) -> Bool {
  unicode.is_letter(char) and not unicode.is_default_ignorable(char)
}

fn parse_month(typed: Str) -> Month? {
  (year_digits, some(month_digits)) = typed.cut('-') else return none
  if year_digits.size != 4 or month_digits.size != 2 { return none }
  year = try year_digits.parse_digits(10)
  number = try month_digits.parse_digits(10)
  if 1950 <= year <= 2099 and 1 <= number <= 12 { month_of(Int(year), Int(number)) } else { none }
}

fn parse_birth_year(typed: Str) -> Int? {
  if typed.size != 4 { return none }
  year = try typed.parse_digits(10)
  if 1850 <= year <= 2099 { Int(year) } else { none }
}

// Fails if the story can't have the given years of birth.
pub fn Particulars.retell(self, invented: Story) -> Story {
  // It's the same story, and the lives still don't contradict each other.
  claim if succeeds {
    result.repeats(invented, invented.family.shift_for(result.family.wedding), @births)
  }

  claim if succeeds and invented.is_sound() { result.is_sound() }
  claim if succeeds {
    result.family.wedding == (@wedding else invented.family.wedding)
  }

  claim if succeeds { are_possible(@births, result.family) }
  claim if @births.is_empty() { succeeds }

  var tale = invented.redated(@wedding else invented.family.wedding)
  tale.family.names = naming.settle(tale.family.names, @names)
  if @town is some(town) { tale.town = town }

  // The births come after the past has moved, so that they don't move with it.
  spec usual = tale
  tale.family = tale.family.with_births(@births)
  if contradiction(tale, @births) is some(found) {
    fail Refusal { message: "--born doesn't fit the story: {explained(found)}" }
  }

  // This comes first, so that the proof doesn't rest on the check below.
  prove if invented.is_sound() { tale.is_sound() } by { bears_births(tale, usual, @births) }
  if not is_consistent(tale) { panic("the retold story contradicts itself") }
  tale
}

// A quick way to pass over most of the towns that a young couple don't fit.
pub fn Particulars.are_too_young_for(self, invented: Family) -> Bool {
  met = invented.met + invented.shift_for(@wedding else invented.wedding)
  @births.any((role, born) => role is :bride | :groom and year(met) - born < Event.meeting.age)
}

fn explained(found: Contradiction) -> LogLine {
  match found {
    :too_late(role, event, year) => {
      "the {role.word} has to be born by {year - event.age}, {event.words} in {year}"
    }
    :too_close(kin) => {
      (elder, younger) = (kin.elder.word, kin.younger.word)
      "the {elder} has to be at least {kin.least_gap()} years older than the {younger}"
    }
  }
}
