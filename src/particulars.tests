import ./calendar { date }
import ./carriers { Carrier }
import ./people { Bearer, Role }
import ./scenes { Scene }
import ./seeded { story_of }
import ./transcript { text_of }
import ./vow
import ./wording

type WeddingMonth = Int where 1950 * 12 <= it < 2100 * 12

test "every month from 1950 to 2099 can be given" {
  for month in 1950 * 12..2100 * 12 {
    expect parse_month("{month / 12}-{(month % 12 + 1).zero_pad(2)}") == month
  }
}

test "a month that's out of range or in another form can't" {
  wrong =
    "1949-12|2100-01|2027-00|2027-13|2027-6|27-06|02027-06|2027-+6|2027/06|2027-06-01| 2027-06|"
  for typed in wrong.split('|') { expect parse_month(typed) is none }
}

// Adds to every number of four digits.
fn years_later(text: Str, years: Int) -> Text {
  runs = text.bytes.chunks_by(byte => byte.is_digit()).map(run => {
    if run.size == 4 and run.to_int() is some(year) { "{year + years}" } else { run.utf8_lossy() }
  })

  runs.join("")
}

test "a date changes nothing but the years, and all by as much" (seed: u32, wedding: WeddingMonth) {
  invented = story_of(seed)
  var years = 200
  while invented.family.wedding + 12 * years > wedding { years -= 1 }

  before = text_of(invented)
  after = text_of(Particulars { wedding }.retell(invented))
  expect after.lines()[0].ends_with(", {date(wedding)} (Map No. 0)")
  expect after.lines()[1..].join("\n") == years_later(before.lines()[1..].join("\n"), years)
}

fn town(typed: Str) -> Text? { parse([], typed, none).town }

test "spaces and apostrophes are tidied, and the rest is kept as typed" {
  expect town("  King's   Lynn\u{a0}") == "King’s Lynn"
  kept = each("[bride] & <co>|=", "東京", "e\u{301}\u{200c}x", "ash 2")
  expect town(kept) == kept
}

test "a town's limit is in code points, once it's tidied" {
  expect town("  {"é'".repeat(20)}  ") == "é’".repeat(20)
  expect town("{"e\u{301}".repeat(20)}e") fails Refusal { .. }
}

test "a town needs a letter, and can't have a control character or a stray byte" {
  expect town(each("", "  ", "12 ’ ♥", "\u{3164}")) fails Refusal { .. }
  expect town(each("a\tb", "a\n", "a\u{7f}", "a\u{85}", "a\u{202e}")) fails Refusal { .. }
  expect town(system.decode_file_name([0x5a, 0x6f, 0xeb])) fails Refusal { .. }
}

test "a town changes nothing but its own name" (seed: u32) {
  invented = story_of(seed)
  expect text_of(Particulars { town: "Ely" }.retell(invented))
    == text_of(invented).replace(invented.town, "Ely")
}

test "a name replaces the invented one everywhere, and changes nothing else" (seed: u32) {
  bearer = each(nameable)
  invented = story_of(seed)
  name = "[groom] [bride] [, Jr. | & <"
  tale = Particulars { names: Map.of_pairs([(bearer, name)]) }.retell(invented)
  phrases = vow.phrases("I, [bride], take you, [groom], always") else panic("it has words")
  before = transcript.render(invented, phrases, 0)
  after = transcript.render(tale, phrases, 0)

  replaced = invented.family.names[bearer]
  expect after.replace(name, replaced) == before
  expect not after.replace("’", " ").split_in(ascii_set(" ,.\n")).has(replaced)
}

fn names(pairs: [Text]) -> Names { parse(pairs, none, none).names }

test "a name is all that follows the first =, and the last for a role wins" {
  expect names(["bride=Anne", "nana=a=b", "bride=  Mary   O'Hara "])
    == Map.of_pairs([(Bearer.person(:bride), "Mary O’Hara"), (Bearer.person(:gran), "a=b")])
  expect names(["dog= {"é".repeat(30)}"]).size == 1
}

test "a name needs a role that's spelt just so, and at most 30 characters" {
  wrong = each(
    "bride",
    "=Bob",
    "uncle=Bob",
    "gran=Ivy",
    "cat=Tom",
    "Bride=Ann",
    "dog=",
    "dog={"é".repeat(31)}",
  )
  expect names([wrong, "dog=Rex"]) fails Refusal { .. }
}

fn born(pairs: [Text]) -> Births { parse([], none, none, pairs).births }

test "every year from 1850 to 2099 can be given, and the last for a role wins" {
  for year in 1850..=2099 {
    expect born(["nana=1900", "bride=1994", "nana={year}"])
      == Map.of_pairs([(Role.gran, year), (Role.bride, 1994)])
  }
}

test "a birth needs four digits and a role with years, even if it's given again" {
  years = "1849|2100|70|01970|+970|+1970|-1970| 1970|1970 |1_970|1970-01|1970=|١٩٧٠|"
  for year in years.split('|') {
    expect born(["bride={year}", "bride=1970"]) fails Refusal { .. }
  }

  for role in "sister|aunt|best-man|neighbour|dog|bride-surname|gran|Bride|".split('|') {
    expect born(["{role}=1970"]) fails Refusal { .. }
  }

  expect born([each("bride", "1970", ""), "bride=1970"]) fails Refusal { .. }
}

type DatedIndex = Int where 0 <= it < 7

test "a birth changes its own year, which the wedding doesn't move, and nothing else" (
  seed: u32,
  wedding: WeddingMonth,
  index: DatedIndex,
) {
  invented = story_of(seed)
  role = dated_roles[index]
  usual = Particulars { wedding }.retell(invented)
  life = usual.family.life(role)
  surname = if role == :father { " {usual.family.names[:her_family]}" } else { "" }
  name = usual.family.name(role) + surname
  lead = if life.died is none { "{name} (b. " } else { "{name} (" }
  real = life.born / 12 - 3

  tale = Particulars { wedding, births: Map.of_pairs([(role, real)]) }.retell(invented)
  expect text_of(tale).count("{lead}{real}") == 1
  expect text_of(tale) == text_of(usual).replace("{lead}{life.born / 12}", "{lead}{real}")
}

test "nobody who marries before 25 fits any map" (seed: u32, wedding: WeddingMonth) {
  births = Map.of_pairs([(each(Role.bride, Role.groom), wedding / 12 - 24)])
  expect Particulars { wedding, births }.retell(story_of(seed)) fails Refusal { .. }
}

test "a town is passed over quickly just if the couple are too young for it" (
  seed: u32,
  wedding: WeddingMonth,
) {
  invented = story_of(seed)
  for age in 24..=29 {
    given = Particulars { wedding, births: Map.of_pairs([(Role.groom, wedding / 12 - age)]) }
    if given.are_too_young_for(invented.family) {
      expect given.retell(invented) fails Refusal { .. }
    } else {
      expect given.retell(invented).family.wedding == wedding
    }
  }
}

// Words that have a capital in the middle of a sentence, and are nobody's name.
const not_names = "Aunt Father Grandad Mother Mrs Nana Australia Egypt Lisbon Venice Italian X-ray F Beginners Best Casualty Class Dame Fairy Good Hat Lot Row"

// Every sentence that any story might have about this family.
fn all_sentences(family: Family) -> List<Text> {
  templates = Scene.all.map(scene => "{scene.memory}")
    + Carrier.all.flat_map(carrier => ["{carrier.ride}", "{carrier.arrival}"])
  templates.map(template => wording.fill(template, family))
}

fn words_of(sentence: Str) -> List<Text> {
  sentence.replace("’", " ").split_in(ascii_set(" ,.")).map(word => "{word}")
}

// The names are found in the finished words, so it doesn't matter where they come from.
test "any name that a memory can have, once it's given to someone, is theirs alone" {
  bearer = each(nameable)
  invented = story_of(4)
  found = all_sentences(invented.family).flat_map(sentence => {
    words_of(sentence)[1..].filter(word => word.chars.any(unicode.is_upper))
  })

  for name in Set.of(found) {
    if not_names.split(' ').has(name) { continue }
    real = Particulars { names: Map.of_pairs([(bearer, name.upper_ascii())]) }.retell(invented)
    theirs = all_sentences(real.family).filter(sentence => words_of(sentence).has(name))
    expect theirs == []
  }
}
