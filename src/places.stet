// The places that a town can have. A town picks one of each row's names. `successors` is what may
// stand there once it has been demolished, and is empty for a place that never is.
pub table Place | names: Str                                 | successors: Str = "" {
  limes         | "Lime Walk|The Limes|Lime Tree Avenue"
  wardrobe      | "Father's Wardrobe"
  flat          | "The Top Flat|Flat 2b|The Flat Over the Bank"
  next_door     | "Next Door"
  allotments    | "Gasworks Allotments|Jubilee Allotments"   | "a bypass|executive homes"
  auction       | "Gavel Street Salerooms|The Auction Rooms" | "a gym|offices"
  bakery        | "Crumb's Bakery|The Old Bakehouse"         | "a bank|a gap"
  ballroom      | "The Palais|Empress Ballroom|The Locarno"  | "a car park|a carpet warehouse"
  bandstand     | "The Bandstand|Victoria Bandstand"         | "a round patch of grass"
  barber        | "Nick's Barbers|Sharp & Son"               | "a wider pavement"
  boathouse     | "The Boathouse|Swan Boathouse"             | "reeds|luxury flats"
  bridge        | "Halfpenny Bridge|Humpback Bridge|Toll Bridge"
  bus_shelter   | "The Number 9 Shelter|Request Stop"        | "a pole|a smaller roundabout"
  cemetery      | "Yew Tree Cemetery|All Souls"
  chip_shop     | "Neptune Fish Bar|The Golden Haddock"      | "a dentist's|a ring road"
  cinema        | "The Regal|The Roxy|The Alhambra"          | "a supermarket|a car park"
  common        | "Goose Common|Fiddlers' Green"
  dogs_home     | "The Dogs' Home|Waifs & Strays"            | "a cattery"
  dressmaker    | "Thimble Lane|Madame Odile's"              | "a bus lane"
  ferry         | "Ferry Steps|Chain Ferry"                  | "a notice about the ferry"
  ford          | "Wet Lane Ford|The Watersplash"
  garage        | "Sprocket's Garage|Viaduct Motors"         | "a car wash|buddleia"
  glasshouse    | "The Palm House|Winter Gardens"            | "a lawn|a conference centre"
  hill          | "Windmill Hill|Beacon Hill|Gallows Knoll"
  hotel         | "Hotel Splendide|The Metropole"            | "a worse hotel|a hole"
  infirmary     | "Cottage Hospital|Royal Infirmary"         | "flats|a health food shop"
  jeweller      | "Goldfinch & Daughter|Carat Passage"       | "a shopping centre"
  launderette   | "The Washeteria|Bubbles Launderette"       | "a wine bar|a cash machine"
  library       | "Branch Library|The Free Library"          | "a very quiet car park"
  lido          | "The Lido|Corporation Lido"                | "a garden centre|a skate park"
  lost_property | "Lost Property"                            | "nowhere to be found"
  market        | "Butter Market|Corn Exchange"              | "a multi-storey"
  museum        | "Borough Museum|The Curiosity Rooms"       | "history"
  observatory   | "The Observatory|Stargazers' Tower"        | "open sky"
  parish_hall   | "Parish Hall|The Institute"                | "a fund for a new hall"
  post_office   | "Sorting Office|General Post Office"       | "a parcel locker"
  pub           | "The Case Is Altered|The Startled Hare"    | "six town houses|a roundabout"
  railway       | "Platform Two|Town Halt"                   | "a cycle path"
  record_shop   | "Second Spin|Groove Cellar"                | "a phone shop"
  rink          | "The Glaciarium|Silver Blades"             | "a freezer centre"
  school        | "Inkwell Road School|St Swithin's Juniors" | "retirement flats"
  tea_rooms     | "Copper Kettle|Willow Tea Rooms"           | "a coffee chain"
  theatre       | "The Hippodrome|Little Theatre"            | "a bingo hall|a taxi rank"
  trattoria     | "Trattoria Nino|The Leaning Tower"         | "a building society"
  vet           | "The Vet's|Paddock Surgery"                | "a petrol station"
  vicarage      | "The Vicarage|Glebe House"
}

pub fn Place.can_be_demolished(self) -> Bool { not @successors.is_empty() }

pub fn Place.is_waterside(self) -> Bool { self is :boathouse | :bridge | :ferry | :ford }

test "no two places can have the same name" {
  names = Place.all.flat_map(place => place.names.split('|').map(name => "{name}"))
  expect Set.of(names).size == names.size
}
