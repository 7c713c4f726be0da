// Who's in the family, and all else in it that has a name.

// Where a name comes from if all of someone's usual ones are taken. Together with those, each list
// makes more names than all the others can take.
const women = "Alice|Clare|Helen|Jane|Kate|Laura|Ruth|Sarah"
const men = "Adam|David|George|James|Martin|Peter|Robert|Simon"
const surnames = "Abbott|Baxter|Carter|Dawson|Ellis|Foster|Hughes|Palmer"
const dogs = "Bramble|Button|Muffin|Patch|Rover|Scamp|Toffee|Truffle"
const clergy = "Canon|Dean|Deacon|Rector|Curate|Verger|Sexton|Prior|Friar|Provost|Chaplain|Cardinal|Archdeacon|Monsignor"

// `word` is the role in --name and --born, and `age` is the usual age at the wedding. No name is in
// two rows, so that two people never share one.
//
// A row is all that it takes for someone to be invented, tagged in a memory and given a real name.
// The compiler then asks for them in `Family.called`, and the tests in Who's Who and --help. To
// take --born, they go in `dated_roles` too. But each row draws random numbers, so a new one gives
// every map number another story.
pub table Role | word: Str = name | age: Int | spares: Str | names: Str {
  bride        | _                | 32       | women       | "Ada|Nell|Imogen|Priya|Marta|Hattie|Bronwen|Cleo|Thea|Maeve|Yasmin|Josie"
  groom        | _                | 33       | men         | "Tom|Felix|Owen|Idris|Jonah|Rafi|Callum|Ned|Anton|Kit|Emeka|Hugh"
  father       | _                | 67       | men         | "Walter|Desmond|Leonard|Gerald|Raymond|Clifford"
  mother       | _                | 63       | women       | "Maureen|Sylvia|Pauline|Celia|Rosalind|Judith"
  sister       | _                | 37       | women       | "Bea|Frances|Lottie|Gwen|Tamsin|Roz"
  niece        | _                | 6        | women       | "Posy|Minnie|Wren|Tilly|Etta|Dot"
  aunt         | _                | 70       | women       | "Vi|Maud|Connie|Hilda|Queenie|Zelda"
  gran         | "nana"           | 85       | women       | "Ivy|Pearl|Olive|Edie|Peg|Flo"
  grandad      | _                | 87       | men         | "Alf|Stan|Wilf|Ernie|Sid|Len"
  best_man     | "best-man"       | 33       | men         | "Barnaby|Dougal|Monty|Fergus|Otto|Lenny"
  neighbour    | _                | 74       | surnames    | "Pike|Oduya|Tansy|Kowalski|Finch|Mehta"
  dog          | _                | 10       | dogs        | "Biscuit|Admiral|Pickle|Bosun|Crumpet|Gravy"
}

// Whatever has a name. Only a person also has dates, and has to be somewhere.
pub type Bearer = person(Role) | her_family | his_family | cat

// In the order that they choose, if their invented names are taken.
pub const bearers: List<Bearer> =
  Role.all.map(role => Bearer.person(role)) + [Bearer.her_family, Bearer.his_family, Bearer.cat]

// Those that can be given a real name.
pub const nameable: List<Bearer> = bearers.filter(bearer => bearer.word() is not none)

pub type Names = Map<Bearer, Text>

// Its role in --name, if it has one.
pub fn Bearer.word(self) -> Str? {
  match self {
    :person(role) => role.word
    :her_family => "bride-surname"
    :his_family => "groom-surname"
    :cat => none
  }
}

// Who a word in a memory's square brackets stands for. No memory has a surname.
pub fn Bearer.from_tag(word: Str) -> Bearer? {
  if word == "cat" { :cat } else { :person(try Role.from_name(word)) }
}

// Its invented name is one of these.
pub fn Bearer.usual_names(self) -> Str {
  match self {
    :person(role) => role.names
    :her_family => "Ashby|Larkin|Pennywell|Marsh|Quill|Harkness|Nightingale|Rowntree"
    :his_family => "Bellamy|Cole|Dunmore|Fairley|Gosling|Tranter|Vance|Whitlock"
    :cat => "Bishop"
  }
}

pub fn Bearer.spares(self) -> Str {
  match self {
    :person(role) => role.spares
    :her_family | :his_family => surnames
    :cat => clergy
  }
}
