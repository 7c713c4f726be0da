import ./calendar { Month }
import ./family { Family }

// When in the couple's life a memory can have happened.
pub type Occasion =
  | strangers
  | new_love  // They have met, and have yet to quarrel.
  | together
  | unengaged
  | mourning  // Her father died some months ago, or longer.
  | at_home
  | plotting  // He has decided to propose.
  | engaged
  | quarrel
  | sailing
  | homecoming
  | funeral
  | moving_day
  | adoption
  | proposal

// The first and last months that it covers.
pub fn Occasion.span(self, family: Family) -> (Month, Month) {
  match self {
    :strangers => (family.met - 30, family.met - 1)
    :new_love => (family.met + 1, family.quarrel - 1)
    :together => (family.quarrel + 1, family.wedding - 1)
    :unengaged => (family.quarrel + 1, family.proposal - 1)
    :mourning => (family.father_died() + 4, family.wedding - 1)
    :at_home => (family.moved_in + 1, family.wedding - 1)
    :plotting => (family.proposal - 6, family.proposal - 1)
    :engaged => (family.proposal + 1, family.wedding - 1)
    :quarrel => (family.quarrel, family.quarrel)
    :sailing => (family.sailed, family.sailed)
    :homecoming => (family.returned, family.returned)
    :funeral => (family.father_died(), family.father_died())
    :moving_day => (family.moved_in, family.moved_in)
    :adoption => (family.adopted, family.adopted)
    :proposal => (family.proposal, family.proposal)
  }
}

// A story can tell only one version of these.
pub fn Occasion.happens_once(self) -> Bool {
  self is :quarrel | :sailing | :homecoming | :funeral | :moving_day | :adoption | :proposal
}
