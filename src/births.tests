import random
import ./family { dated_roles }
import ./particulars { Particulars, Refusal }
import ./seeded { story_of }
import ./transcript { text_of }

fn Story.verdict(self, pairs: [(Role, Int)]) -> Contradiction? {
  given = Map.of_pairs(pairs)
  contradiction(Story { ..self, family: @family.with_births(given) }, given)
}

// The couple are born in 1968 and 1966, meet in 1989 and marry in 1998. Father is 1930–1992, and
// Mother is born in 1936, Nana in 1913 and Grandad in 1910. The niece is in no memory.
fn map_12() -> Story { story_of(12) }

test "the invented years always fit" (seed: u32) {
  tale = story_of(seed)
  expect tale.verdict(Role.all.map(role => (role, year(tale.family.life(role).born)))) is none
}

test "nobody is born after their death, their meeting or the wedding" {
  expect map_12().verdict([(:father, 1993)]) == :too_late(:father, :death, 1992)
  expect story_of(4).verdict([(:grandad, 1996)]) == :too_late(:grandad, :death, 1995)
  expect map_12().verdict([(:groom, 1990)]) == :too_late(:groom, :meeting, 1989)
  expect map_12().verdict([(:niece, 1999)]) == :too_late(:niece, :wedding, 1998)
  expect map_12().verdict([(:niece, 1998)]) is none
}

test "the couple have to be 18 in the year that they meet" {
  role = each(Role.bride, Role.groom)
  expect map_12().verdict([(role, 1971)]) is none
  expect map_12().verdict([(role, each(1972, 1982, 1983))]) == :too_late(role, :meeting, 1989)
}

test "Tilly has to be three by her memory of July 2006, on map 67" {
  expect story_of(67).verdict([(:niece, 2003)]) is none
  expect story_of(67).verdict([(:niece, each(2004, 2099))])
    == :too_late(:niece, :first_memory, 2006)
}

test "Posy has to be three to say bless you in 1996, on map 4" {
  expect story_of(4).verdict([(:niece, 1993)]) is none
  expect story_of(4).verdict([(:niece, 1994)]) == :too_late(:niece, :first_memory, 1996)
}

test "a generation is at least twelve years, whichever of the two is given" {
  (role, fitting, wrong, kin) = each(
    (Role.father, 1956, 1957, Kinship.her_father),
    (Role.mother, 1956, 1957, Kinship.her_mother),
    (Role.bride, 1948, 1947, Kinship.her_mother),
    (Role.niece, 1960, 1959, Kinship.nieces_gran),
    (Role.gran, 1942, 1943, Kinship.his_gran),
    (Role.grandad, 1942, 1943, Kinship.his_grandad),
    (Role.groom, 1937, 1936, Kinship.his_gran),
  )

  expect map_12().verdict([(role, fitting)]) is none
  expect map_12().verdict([(role, wrong)]) == :too_close(kin)
}

test "given years are judged together, and not against the ones that they replace" {
  expect map_12().verdict([(:bride, 1930), (:father, 1900), (:mother, 1905)]) is none
  expect map_12().verdict([(:father, 1950), (:niece, 1973)]) == :too_close(:nieces_grandad)
}

test "nobody is too old" {
  expect map_12().verdict([(each(Role.father, Role.mother, Role.gran, Role.grandad), 1850)]) is none
}

// The earliest year that the finished text speaks of this person in, above Who's Who. The rows
// under an undated heading are of the wedding.
fn first_year_in(tale: Story, role: Role) -> Int? {
  text = text_of(tale).cut_text("\nThe couple\n").0
  wedding = year(tale.family.wedding)
  var years = List<Int>(), now = wedding
  for row in text.lines()[1..] {
    if not row.starts_with("    ") {
      heading = row.cut_text(" (Demolished").0
      now = heading.last_bytes(4).to_int() else wedding
    }

    if row.contains(tale.family.called(role)) { years.push(now) }
  }

  years.min()
}

// The rules in NOTES.md, as a reader would apply them to the text.
fn could_be_true(tale: Story, born: Map<Role, Int>) -> Bool {
  wedding = year(tale.family.wedding)
  for role, birth in born {
    if birth > wedding { return false }
    if tale.family.life(role).died is some(died) and birth > year(died) { return false }
    if first_year_in(tale, role) is some(first) and first - birth < 3 { return false }
  }

  later_parent = max(born[:father], born[:mother])
  max(born[:bride], born[:groom]) <= year(tale.family.met) - 18
    and born[:bride] - later_parent >= 12
    and born[:niece] - later_parent >= 24
    and born[:groom] - max(born[:gran], born[:grandad]) >= 24
}

fn expect_judged_rightly(tale: Story, given: Births) {
  born = Map.of(dated_roles, role => (role, given.get(role) else year(tale.family.life(role).born)))
  real = Particulars { births: given }
  if could_be_true(tale, born) {
    retold = real.retell(tale)
    for role, birth in born { expect year(retold.family.life(role).born) == birth }
  } else {
    expect real.retell(tale) fails Refusal { .. }
  }
}

test "a year is refused just when a reader would find that it can't be true" (seed: u32) {
  tale = story_of(seed)
  role = dated_roles[Int(seed) % dated_roles.size]
  invented = year(tale.family.life(role).born)
  for birth in [1850, 2099] + List.filled_by(80, i => invented - 45 + i) {
    expect_judged_rightly(tale, Map.of_pairs([(role, birth)]))
  }
}

test "so are several years together" (seed: u32) {
  tale = story_of(seed)
  var rng = random.new(seed)
  for _ in 0..20 {
    var given = Births()
    for role in dated_roles {
      if rng.chance(0.6) {
        given[role] = year(tale.family.life(role).born) + rng.between(-20, 20)
      }
    }

    expect_judged_rightly(tale, given)
  }
}
