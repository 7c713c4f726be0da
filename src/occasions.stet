import ./calendar { Month }
import ./family { Family }
import ./people { Role }

// When in the couple's life a memory can have happened.
pub type Occasion =
  | strangers
  | new_love  // They have met, and have yet to quarrel.
  | together
  | unengaged
  | mourning  // Her father died some months ago, or longer.
  | at_home
  | plotting  // He has decided to propose.
  | engaged
  | quarrel
  | sailing
  | homecoming
  | funeral
  | moving_day
  | adoption
  | proposal

// What a memory of this occasion says about its own date. It's kept apart from `span`, which is
// free to leave out months but not to add any.
pub spec fn Occasion.is_true_in(self, family: Family, month: Month) -> Bool {
  father_died = family.lives[Int(Role.father)].died
  match self {
    :strangers => month < family.met
    :new_love => family.met < month < family.quarrel
    :together => family.quarrel < month < family.wedding
    :unengaged => family.met < month < family.proposal
    :mourning => father_died is some(died) and died < month < family.wedding
    :at_home => family.moved_in < month < family.wedding
    :plotting => family.proposal - 12 < month < family.proposal
    :engaged => family.proposal < month < family.wedding
    :quarrel => month == family.quarrel
    :sailing => month == family.sailed
    :homecoming => month == family.returned
    :funeral => father_died == some(month)
    :moving_day => month == family.moved_in
    :adoption => month == family.adopted
    :proposal => month == family.proposal
  }
}

// The first and last months that it covers.
pub fn Occasion.span(self, family: Family) -> (Month, Month) {
  claim every month in result.0..=result.1 { @is_true_in(family, month) }

  match self {
    :strangers => (family.met - 30, family.met - 1)
    :new_love => (family.met + 1, family.quarrel - 1)
    :together => (family.quarrel + 1, family.wedding - 1)
    :unengaged => (family.quarrel + 1, family.proposal - 1)
    :mourning => (family.father_died() + 4, family.wedding - 1)
    :at_home => (family.moved_in + 1, family.wedding - 1)
    :plotting => (family.proposal - 6, family.proposal - 1)
    :engaged => (family.proposal + 1, family.wedding - 1)
    :quarrel => (family.quarrel, family.quarrel)
    :sailing => (family.sailed, family.sailed)
    :homecoming => (family.returned, family.returned)
    :funeral => (family.father_died(), family.father_died())
    :moving_day => (family.moved_in, family.moved_in)
    :adoption => (family.adopted, family.adopted)
    :proposal => (family.proposal, family.proposal)
  }
}

// A story can tell only one version of these.
pub fn Occasion.happens_once(self) -> Bool {
  self is :quarrel | :sailing | :homecoming | :funeral | :moving_day | :adoption | :proposal
}
