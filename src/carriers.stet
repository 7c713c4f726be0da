// The people and things that a speck can travel on. `arrival` tells how one gets it to the bride's
// nose, and is empty for a carrier that doesn't come to the wedding.
pub table Carrier | ride: Str                         | arrival: Str = "" {
  atlas           | "in the creases of a road atlas"
  basket          | "in [bride]'s bicycle basket"     | "The bouquet came to church in the basket, and went straight under her nose."
  beard           | "in [best_man]'s beard"           | "[best_man] stroked it, trying to look like a man who knew where the ring was."
  blanket         | "in the picnic blanket"           | "The blanket was spread over [gran]'s knees in the front pew, with a flourish."
  book            | "in an overdue book of poems"     | "[sister] gave the reading from the book, and shut it with a bang."
  bunting         | "in the bunting"                  | "The bunting had been strung across the nave, and one end chose this moment."
  camera          | "with [sister]'s camera"          | "[sister] crept in close for the picture, and blew on the lens."
  cap             | "under [grandad]'s flat cap"      | "[grandad] remembered where he was, and swept it off."
  cardigan        | "in [bride]'s yellow cardigan"    | "The church was cold, and [bride] was married with it round her shoulders."
  cat             | "on [neighbour]'s cat"            | "The cat had not been invited, and watched from the pulpit, washing."
  coat            | "in [sister]'s duffel coat"
  dog             | "behind [dog]'s left ear"         | "[dog] followed her up the aisle, sat down, and had a good scratch."
  geranium        | "on a geranium"                   | "The geranium stood in for the altar flowers, which had gone to the wrong church."
  glove           | "in [bride]'s left glove"         | "[bride] pulled it off, ready for the ring, with her teeth."
  handbag         | "in [gran]'s handbag"             | "[gran] went to the very bottom of it for a mint."
  hanky           | "in [groom]'s handkerchief"       | "[groom] saw her eyes begin to water, misunderstood, and offered it."
  hat             | "on [aunt]'s best hat"            | "[aunt] nodded so hard at every word that the whole front row got some."
  hymn_book       | "in a hymn book"                  | "The book fell open at the second hymn, from a height."
  jacket          | "in the borrowed jacket"
  jigsaw          | "in a jigsaw of Venice"
  kite            | "on the tail of a kite"
  letter          | "in a letter [bride] never sent"  | "[bride] had copied her vow on to the back, and now she unfolded it."
  piano           | "inside an upright piano"         | "The organ had failed, so they wheeled in the piano, and someone leaned on it."
  postbag         | "in the postman's bag"            | "The postman came up the aisle with a parcel that had to be signed for."
  rabbit          | "on [niece]'s toy rabbit"         | "[niece] held the rabbit up to the bride, so that he could see."
  record          | "in the sleeve of a waltz"
  ribbon          | "on a reel of blue ribbon"        | "The ribbon was her something blue, and was tied round the bouquet."
  ring_box        | "in the ring box"                 | "The lid had a stronger spring than anyone remembered."
  scarf           | "in [groom]'s green scarf"        | "[gran] had knitted it, so [groom] wore it to the altar, whatever the weather."
  sewing          | "in [mother]'s sewing box"        | "[mother] put one last stitch in the neckline, at the church door."
  shoes           | "on [groom]'s dancing shoes"      | "[groom] could not keep his feet still, and it rose from the floor by degrees."
  sofa            | "down the side of the sofa"
  suitcase        | "in a brown suitcase"             | "It stood packed for the honeymoon by the front pew, until the catch gave way."
  tent            | "rolled up in a tent"
  tin             | "in [gran]'s cake tin"            | "[gran] had brought the confetti in it, and took the lid off early."
  toolbox         | "in the red toolbox"
  trombone        | "up [best_man]'s trombone"        | "[best_man] played the bride in, and the last note had everything behind it."
  umbrella        | "in [mother]'s umbrella"          | "[mother] shook it out in the porch, just as [bride] came in."
  van             | "in the back of [best_man]'s van" | "The car never came, so [bride] arrived in the van, on a clean sack."
  veil            | "in [mother]'s old veil"          | "[groom] lifted the veil, and it all came down at once."
  vicar           | "up the vicar's sleeve"           | "The vicar raised an arm to help her with the next line."
}

pub fn Carrier.comes_to_wedding(self) -> Bool { not @arrival.is_empty() }
