// Finds out whether a story can have the real years of birth that were given. Neither the years
// nor the story may change, so where they contradict each other there's no map to draw.
import ./calendar { Month, year }
import ./family { Births, Family, infancy_months }
import ./people { Role }
import ./story { Story }

// The couple's memories are of grown-ups, from the time that they meet.
const courting_age = 18

// What someone has to be born in time for, and how old they have to be by then. A refusal gives
// the first that's missed, so the wedding, which asks least, comes last.
pub table Event | age: Int            | words: LogLine {
  death         | 0                   | "for his death"
  meeting       | courting_age        | "to be {courting_age} at the couple's meeting"
  first_memory  | infancy_months / 12 | "for a memory"
  wedding       | 0                   | "for the wedding"
}

// Returns none if it's no part of this person's life.
fn Event.month_for(self, role: Role, tale: Story) -> Month? {
  match self {
    :death => tale.family.life(role).died
    :wedding => tale.family.wedding
    :meeting => if role is :bride | :groom { tale.family.met } else { none }
    :first_memory => tale.first_memory_of(role)
  }
}

// Each pair is an elder and a descendant, both with their years in Who's Who.
pub table Kinship | elder: Role | younger: Role | generations: Int {
  her_father      | :father     | :bride        | 1
  her_mother      | :mother     | :bride        | 1
  nieces_grandad  | :father     | :niece        | 2
  nieces_gran     | :mother     | :niece        | 2
  his_gran        | :gran       | :groom        | 2
  his_grandad     | :grandad    | :groom        | 2
}

// This is far below what's usual, so that it turns no real family away.
const years_per_generation = 12

pub fn Kinship.least_gap(self) -> Int { @generations * years_per_generation }

pub type Contradiction = too_late(role: Role, event: Event, year: Int) | too_close(Kinship)

// What a reader of Who's Who would expect of each given birth, whatever the tables above say.
pub spec fn are_possible(given: Births, family: Family) -> Bool {
  every role: Role {
    life = family.lives[Int(role)]
    (if given.has(role) {
      life.born <= family.wedding
        and not (life.died is some(died) and died < life.born)
        and not (role is :bride | :groom and year(family.met) - year(life.born) < 18)
    })
      and every elder: Role {
        if is_ancestor(elder, role) and (given.has(role) or given.has(elder)) {
          year(family.lives[Int(elder)].born) < year(life.born)
        }
      }
  }
}

spec fn is_ancestor(elder: Role, younger: Role) -> Bool {
  (elder is :father | :mother and younger is :bride | :niece)
    or (elder is :gran | :grandad and younger == :groom)
}

// `tale` already has the given years. The invented ones are known to agree with each other.
pub fn contradiction(tale: Story, given: Births) -> Contradiction? {
  claim if given.is_empty() { result is none }
  claim if result is none { are_possible(given, tale.family) }
  claim if result is none {
    every role: Role {
      if given.has(role) {
        tale.is_silent_until(role, tale.family.lives[Int(role)].born)
      }
    }
  }

  for role in Role.all {
    if not given.has(role) { continue }
    for event in Event.all {
      month = event.month_for(role, tale) else continue
      if month < tale.family.life(role).born + event.age * 12 {
        return :too_late(role, event, year(month))
      }
    }
  }

  for kin in Kinship.all {
    if not given.has(kin.elder) and not given.has(kin.younger) { continue }
    gap = year(tale.family.life(kin.younger).born) - year(tale.family.life(kin.elder).born)
    if gap < kin.least_gap() { return :too_close(kin) }
  }

  none
}
