// Compares Who's Who with the memories, as a reader would. The dates come from the printed
// histories, and what a memory is about comes from its words, and not from its occasion.
import ./calendar { Month, date }
import ./family { Family }
import ./people { Role }
import ./scenes { Scene }
import ./seeded { family_of, story_of }
import ./transcript { text_of }

fn whos_who(family: Family) -> Text { family.histories().map(history => history.text).join(" ") }

// Reads the date that follows these words, as in "met in July 1988".
fn date_after(text: Str, words: Str) -> Month {
  (_, some(rest)) = text.cut_text("{words} ") else panic("the histories say it")
  parts = rest.words().list()
  names = "JanFebMarAprMayJunJulAugSepOctNovDec"
  number = (names.find_bytes(parts[0].first_bytes(3)) else panic("it's a month")) / 3
  (parts[1].trim_chars(ascii_set(",.")).to_int() else panic("it's a year")) * 12 + number
}

table Milestone | words: Str {
  met           | "met in"
  quarrel       | "first quarrelled in"
  sailed        | "at sea from"
  returned      | "to"
  moved_in      | "set up home in"
  adopted       | "the dog in"
  proposal      | "became engaged in"
  father_died   | "who died in"
}

fn Milestone.printed_in(self, text: Str) -> Month { date_after(text, " {@words}") }

test "the histories print the family's own dates" (seed: u32) {
  family = family_of(seed)
  text = whos_who(family)
  expect Milestone.all.map(milestone => milestone.printed_in(text)) == [
    family.met,
    family.quarrel,
    family.sailed,
    family.returned,
    family.moved_in,
    family.adopted,
    family.proposal,
    family.father_died(),
  ]

  for role in [Role.bride, :groom, :father, :mother, :niece, :gran, :grandad] {
    life = family.life(role)
    surname = if role == :father { " {family.names[:her_family]}" } else { "" }
    name = family.name(role) + surname
    born = life.born / 12
    years = if life.died is some(died) { "{born}–{died / 12}" } else { "b. {born}" }
    expect text.contains("{name} ({years})")
  }

  for role in Role.all { expect text.contains(family.name(role)) }
}

type Timing = earlier | then | no_earlier | later

// Words that tie a memory to a milestone.
table Cue       | words: Str                   | timing: Timing | milestone: Milestone {
  unseen        | "did not see each other"     | :earlier       | :met
  inspected     | "came to inspect [bride]"    | :later         | :met
  quarrel       | "first quarrel"              | :then          | :quarrel
  boat_train    | "boat train"                 | :then          | :sailed
  gone          | "[absent groom]"             | :later         | :sailed
  not_back      | "[absent groom]"             | :earlier       | :returned
  home_from_sea | "came home from sea"         | :then          | :returned
  welcome       | "[groom]'s return"           | :then          | :returned
  moving_day    | "moving day"                 | :then          | :moved_in
  moved_in      | "moved them in"              | :then          | :moved_in
  sofa          | "sofa"                       | :no_earlier    | :moved_in
  piano_home    | "wheeled the piano home"     | :later         | :moved_in
  adoption      | "only come to look"          | :then          | :adopted
  dog           | "[dog]"                      | :no_earlier    | :adopted
  unasked       | "before anyone had proposed" | :earlier       | :proposal
  intentions    | "his intentions"             | :earlier       | :proposal
  hidden_ring   | "hid the ring"               | :earlier       | :proposal
  grans_ring    | "her own ring"               | :earlier       | :proposal
  proposal      | "[groom] proposed"           | :then          | :proposal
  veil          | "veil"                       | :later         | :proposal
  wedding_cake  | "wedding cake"               | :later         | :proposal
  invitations   | "invitations"                | :later         | :proposal
  hymns         | "chose their hymns"          | :later         | :proposal
  father        | "[father]"                   | :earlier       | :father_died
  ward          | "[ailing father]"            | :earlier       | :father_died
  funeral       | "funeral"                    | :then          | :father_died
  mourning      | "[late father]"              | :no_earlier    | :father_died
}

fn Timing.holds(self, month: Month, milestone: Month) -> Bool {
  match self {
    :earlier => month < milestone
    :then => month == milestone
    :no_earlier => month >= milestone
    :later => month > milestone
  }
}

test "no memory can be given a date that the histories contradict" (seed: u32) {
  family = family_of(seed)
  text = whos_who(family)
  met = Milestone.met.printed_in(text)
  for scene in Scene.all {
    cues = Cue.all.filter(cue => scene.memory.contains(cue.words))
    dates = cues.map(cue => cue.milestone.printed_in(text))
    has_both = scene.memory.contains("[bride]") and scene.memory.contains("[groom]")
    for month in met - 48..family.wedding + 12 {
      if not scene.fits(family, month) { continue }
      for i, cue in cues { expect cue.timing.holds(month, dates[i]) }
      if has_both and not cues.has(:unseen) { expect month > met }
      if scene.place == :flat { expect month >= Milestone.moved_in.printed_in(text) }
    }
  }
}

test "every cue is in some memory, and every milestone's memory has a cue" {
  for cue in Cue.all {
    expect Scene.all.any(scene => scene.memory.contains(cue.words))
  }

  for scene in Scene.all {
    is_milestone = Cue.all.any(cue => cue.timing == :then and scene.memory.contains(cue.words))
    expect is_milestone == scene.occasion.happens_once()
  }
}

test "the text gives each memory its own date, and ends with the histories" (seed: u32) {
  tale = story_of(seed)
  text = text_of(tale)
  expect date_after(text, "{tale.town},") == tale.family.wedding
  for journey in tale.journeys {
    for stop in journey.stops {
      station = tale.stations[stop.scene.place]
      var heading = "{station.name}, {date(stop.month)}"
      if station.closure is some(closure) {
        heading.add(" (Demolished {closure.month / 12}, now {closure.successor})")
      }

      expect text.contains("\n  {heading}\n    {tale.tell(stop.scene.memory)}\n")
    }
  }

  for history in tale.family.histories() { expect text.contains("\n  {history.text}\n") }
}

// Words for how long a carrier stayed somewhere, and the whole months that this needs. A memory's
// own month has room for a week or a fortnight.
table Stretch | months: Int | words: Str {
  one_month   | 1           | "a month|all month"
  some_months | 2           | " months"
  one_season  | 3           | "wintered|summered|all winter|all spring|all summer|all autumn"
  one_year    | 12          | "a year|all year"
  some_years  | 24          | " years"
}

fn Stretch.is_in(self, memory: Str) -> Bool {
  @words.split('|').any(words => memory.contains(words))
}

fn months_spanned(memory: Str) -> Int {
  Stretch.all.filter(stretch => stretch.is_in(memory)).map(stretch => stretch.months).max() else 0
}

fn can_follow_within(months: Int, earlier: Scene, later: Scene, family: Family) -> Bool {
  any gap in 1..=months {
    any month in family.met - 48..family.wedding {
      earlier.fits(family, month) and later.fits(family, month + gap)
    }
  }
}

// The search may put a scene after any that brings its carrier, in any later month that it fits.
test "no memory keeps a carrier for longer than there is between its stops" (seed: u32) {
  family = family_of(seed)
  spans = Scene.all.map(scene => months_spanned(scene.memory))
  for earlier in Scene.all {
    for later in Scene.all.filter(scene => scene.from == some(earlier.to)) {
      needed = max(spans[Int(earlier)], spans[Int(later)])
      expect not can_follow_within(needed, earlier, later, family)
    }
  }
}

// Words for what only someone of this age can do. Everyone that the memory tags has to be that old.
table Pursuit | age: Int | words: Str {
  schooling   | 5        | "sports day|Class |lesson|homework|spelling|prize day|playground"
  cycling     | 5        | "cycled|rode "
  adult_life  | 18       | " bet |drove|hired|interview|proposed|bottle"
}

test "nobody in a memory is too young for what it has them do" (seed: u32) {
  family = family_of(seed)
  for scene in Scene.all {
    people = Role.all.filter(role => role != :dog and scene.memory.contains("[{role.name}]"))
    for pursuit in Pursuit.all {
      if not pursuit.words.split('|').any(words => scene.memory.contains(words)) { continue }
      for month in family.met - 48..family.wedding {
        if not scene.fits(family, month) { continue }
        for role in people { expect (month - family.life(role).born) / 12 >= pursuit.age }
      }
    }
  }
}

test "Aunt Maud is Father's sister, and not Mother's" {
  text = whos_who(family_of(12))
  expect text.contains("Aunt Maud is his sister, and Mother is Maureen (b. 1936).")
}

// A reader takes "he" or "his" for the last person who was named before its clause.
test "the histories never seem to call a woman he or his" (seed: u32) {
  family = family_of(seed)
  for history in family.histories() {
    var last_named: Role? = none
    for clause in history.text.split_in(ascii_set(",.")) {
      words = clause.replace("’", " ").words().map(word => "{word}")
      if words.any(word => word is "He" | "he" | "His" | "his" | "him") {
        expect last_named is some(:groom | :father | :grandad | :best_man)
      }

      for word in words {
        last_named = Role.all.first_where(role => family.name(role) == word) else last_named
      }
    }
  }
}
