// One wedding's people: their names, and the dates that every memory of them has to agree with.
import random { Rng }
import ./calendar { Month, date, month_of, year }
import ./chance { one_of }
import ./people { Bearer, Names, Role, nameable }

pub data Life { born: Month, died: Month? = none }

// One for each Role, in order.
pub type Lives = List<Life> where it.size == Role.all.size

// Real years of birth, to go in place of the invented ones.
pub type Births = Map<Role, Int>

pub type Family {
  pub names: Names,  // One for each Bearer.
  pub lives: Lives,
  pub readonly met: Month,
  pub readonly quarrel: Month,
  pub readonly sailed: Month,  // The groom is at sea between this and `returned`.
  pub readonly returned: Month,
  pub readonly moved_in: Month,
  pub readonly adopted: Month,  // When they got the dog.
  pub readonly proposal: Month,
  pub readonly wedding: Month,
}
  // The couple's milestones come in the order that their history tells them.
  claim @met < @quarrel < @sailed < @returned < @moved_in < @adopted < @proposal < @wedding

// The father spends this many months in the infirmary before he dies.
const illness_months = 3

// Nobody is in a memory until they can walk and talk.
pub const infancy_months = 36

pub fn invent(edit rng: Rng) -> Family {
  // Her father lives to know the groom, and dies before the wedding.
  claim result.life(:father).died is some(died) and result.quarrel < died < result.wedding

  // Only he and Grandad can have died, and everyone is born before the wedding.
  claim every role: Role { role is :father | :grandad or result.life(role).died is none }
  claim every role: Role { result.life(role).born < result.wedding }
  claim result.has_no_death_to_come()

  // The couple are grown up when they meet, and the dog is born before they get it.
  claim result.met - max(result.life(:bride).born, result.life(:groom).born) >= 18 * 12
  claim result.life(:dog).born < result.adopted

  wedding_year = rng.between(1986, 2026)
  wedding = month_of(wedding_year, rng.between(5, 9))
  quarrel = month_of(wedding_year - rng.between(7, 9), 7)  // Limes flower in July.
  sailed = quarrel + rng.between(8, 16)
  returned = sailed + rng.between(7, 10)
  moved_in = returned + rng.between(3, 9)

  var names = Names(), lives = List<Life>()
  for role in Role.all {
    names[:person(role)] = one_of(edit rng, role.names)
    leeway = min(role.age, 24)
    born = wedding - role.age * 12 + rng.between(-leeway, leeway)
    died: Month? = match role {
      :father => quarrel + rng.between(26, 44)
      :grandad if rng.chance(0.4) => wedding - rng.between(12, 30)
      else => none
    }

    lives.push(Life { born, died })
  }

  for side in [Bearer.her_family, :his_family] {
    names[side] = one_of(edit rng, side.usual_names())
  }

  names[:cat] = Bearer.cat.usual_names()  // There's only one, and no number is drawn for it.
  Family {
    names,
    lives,
    met: quarrel - rng.between(5, 10),
    quarrel,
    sailed,
    returned,
    moved_in,
    adopted: moved_in + rng.between(3, 12),
    proposal: wedding - rng.between(10, 18),
    wedding,
  }
}

// Neither of the couple is under 18 in the year that they meet, by the years in Who's Who.
pub spec fn Family.met_as_adults(self) -> Bool {
  year(@met) - year(@lives[Int(Role.bride)].born) >= 18
    and year(@met) - year(@lives[Int(Role.groom)].born) >= 18
}

// So whoever can come to the wedding still can if it's put off.
pub spec fn Family.has_no_death_to_come(self) -> Bool {
  every life in @lives {
    if life.died is some(died) { died < @wedding }
  }
}

// How many months the past moves by, if the wedding is to be in this month.
pub fn Family.shift_for(self, wedding: Month) -> Int {
  // It's the whole years that come nearest to that month without passing it.
  claim result % 12 == 0 and wedding - 12 < @wedding + result <= wedding

  (wedding - @wedding).floor_div(12) * 12
}

// These births are in their given years, and every other date but the wedding's is this many months
// later than the other family's.
pub spec fn Family.repeats(self, other: Family, shift: Int, births: Births) -> Bool {
  @met == other.met + shift
    and @quarrel == other.quarrel + shift
    and @sailed == other.sailed + shift
    and @returned == other.returned + shift
    and @moved_in == other.moved_in + shift
    and @adopted == other.adopted + shift
    and @proposal == other.proposal + shift
    and every role: Role {
      @lives[Int(role)].repeats(other.lives[Int(role)], shift, births.get(role))
    }
}

spec fn Life.repeats(self, other: Life, shift: Int, birth: Int?) -> Bool {
  is_born_right = if birth is some(given) {
    year(@born) == given
  } else {
    @born == other.born + shift
  }

  is_born_right and match (@died, other.died) {
    (some(ours), some(theirs)) => ours == theirs + shift
    (none, none) => true
    else => false
  }
}

pub fn Family.redated(self, wedding: Month) -> Family {
  claim result.wedding == wedding and result.repeats(self, @shift_for(wedding), Map())
  claim if @met_as_adults() { result.met_as_adults() }

  shift = @shift_for(wedding)
  Family {
    ..self,
    lives: @lives.map(life => {
      Life { ..life, born: life.born + shift, died: life.died.map(died => died + shift) }
    }),
    met: @met + shift,
    quarrel: @quarrel + shift,
    sailed: @sailed + shift,
    returned: @returned + shift,
    moved_in: @moved_in + shift,
    adopted: @adopted + shift,
    proposal: @proposal + shift,
    wedding,
  }
}

// Only the year is known, so it's taken to be January, which fits the story if any month does.
pub fn Family.with_births(take self, births: Births) -> Family {
  lives = Role.all.map(role => {
    life = @life(role)
    Life { ..life, born: births.get(role).map(given => month_of(given, 1)) else life.born }
  })

  Family { ..self, lives }
}

pub fn Family.life(self, role: Role) -> read Life { @lives[Int(role)] }

pub fn Family.father_died(self) -> Month {
  @life(:father).died else panic("the bride's father always dies before the wedding")
}

pub fn Family.name(self, role: Role) -> Str { @names[:person(role)] }

// Every name that may be a real one.
pub fn Family.proper_names(self) -> List<Text> { nameable.map(bearer => @names[bearer]) }

// What the family calls someone.
pub fn Family.called(self, role: Role) -> Text {
  name = @name(role)
  match role {
    :father => "Father"
    :mother => "Mother"
    :aunt => "Aunt {name}"
    :gran => "Nana {name}"
    :grandad => "Grandad {name}"
    :neighbour => "Mrs {name}"
    :bride | :groom | :sister | :niece | :best_man | :dog => name
  }
}

// Only a person has a title.
pub fn Family.spoken_name(self, bearer: Bearer) -> Text {
  if bearer is :person(role) { @called(role) } else { @names[bearer] }
}

// Where someone is in a given month. Only those who are `about` can go around the town.
pub type Whereabouts = not_yet | about | absent | ailing | late

// Whether the bare dates bear out what a memory says of someone.
pub spec fn Family.bears_out(self, role: Role, whereabouts: Whereabouts, month: Month) -> Bool {
  life = @lives[Int(role)]
  is_dead = life.died is some(died) and died <= month
  is_at_sea = role == :groom and @sailed < month < @returned
  has_come = life.born < month and (role != :dog or @adopted <= month)
  match whereabouts {
    :not_yet => not is_dead
    :about => has_come and not is_dead and not is_at_sea
    :absent => is_at_sea
    :ailing => life.died is some(died) and died - 12 < month < died
    :late => is_dead
  }
}

pub fn Family.whereabouts(self, role: Role, month: Month) -> Whereabouts {
  // Nobody is mourned while they're alive.
  claim (result == :late) == (@life(role).died is some(died) and died <= month)

  // Nobody goes around the town before they're born, after they've died or while they're at sea.
  claim @bears_out(role, result, month)

  life = @life(role)
  if life.died is some(died) {
    if month >= died { return :late }
    if month >= died - illness_months { return :ailing }
  }

  if role == :dog and month < @adopted { return :not_yet }
  if month < life.born + infancy_months { return :not_yet }
  if role == :groom and @sailed < month < @returned { return :absent }
  :about
}

// Those whose years the histories print.
pub const dated_roles: List<Role> = [:bride, :groom, :father, :mother, :niece, :gran, :grandad]

fn Family.years(self, role: Role) -> Text {
  life = @life(role)
  if life.died is some(died) { "{year(life.born)}–{year(died)}" } else { "b. {year(life.born)}" }
}

pub data History { title: Text, text: Text }

// A paragraph each about the couple and their two families.
pub fn Family.histories(self) -> List<History> {
  bride = @called(:bride)
  groom = @called(:groom)
  couple = [
    "{bride} ({@years(:bride)}) and {groom} ({@years(:groom)}) met in {date(@met)}, and first",
    "quarrelled in {date(@quarrel)}. He was at sea from {date(@sailed)} to {date(@returned)}.",
    "They set up home in {date(@moved_in)}, got {@called(:dog)} the dog in {date(@adopted)},",
    "and became engaged in {date(@proposal)}.",
  ]

  surname = @names[:her_family]
  hers = [
    "Father was {@name(:father)} {surname} ({@years(:father)}), who died in",
    "{date(@father_died())}. {@called(:aunt)} is his sister, and Mother is {@name(:mother)}",
    "({@years(:mother)}). {bride}’s sister {@called(:sister)} has a daughter,",
    "{@called(:niece)} ({@years(:niece)}). {@called(:neighbour)} has always lived next door.",
  ]

  his = [
    "{groom} was brought up by {@called(:gran)} ({@years(:gran)}) and {@called(:grandad)}",
    "({@years(:grandad)}). He once lent a pencil to {@called(:best_man)}, who has been his best",
    "friend ever since, and is now his best man.",
  ]

  [
    History { title: "The couple", text: couple.join(" ") },
    History { title: "The {surname} family", text: hers.join(" ") },
    History { title: "The {@names[:his_family]} family", text: his.join(" ") },
  ]
}
