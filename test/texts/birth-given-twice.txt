["--seed", "12", "--text", "--born", "bride=1964", "--born", "grandad=1908", "--born", "bride=1966"]
All Lines to the Sneeze: Nettlebridge St Mary, September 1998 (Map No. 12)

Pollen Line
  Lime Walk, July 1989
    Their first quarrel ended under the limes, when Callum waved a white handkerchief into the blossom.
    Onward in Callum’s handkerchief.
  Borough Museum, October 1991
    Callum lent Frances his handkerchief for her lens, and the ghost in all her pictures went away.
    Onward with Frances’s camera.
  Winter Gardens, May 1995
    Frances caught Mother with her umbrella up indoors, laughing, as Father used to make her.
    Onward in Mother’s umbrella.
  Lost Property, July 1995
    Mother’s umbrella shared a shelf with a brown suitcase, and she had not the heart to part them.
    Onward in a brown suitcase.
  Thimble Lane, October 1997
    Mother opened the brown suitcase, and there, under the tax returns, was her veil.
    Onward in Mother’s old veil.
  Ah
    Callum lifted the veil, and it all came down at once.

Dust Line
  Father’s Wardrobe, March 1993
    Thea opened Father’s wardrobe at last, and lent Callum the tweed jacket so that it could go out again.
    Onward in the borrowed jacket.
  Request Stop, April 1993
    The jacket still smelled of Father, and Thea held on to Callum while three buses went by.
    Onward in Thea’s yellow cardigan.
  Beacon Hill, October 1994
    The kite wanted more tail, so Thea lent it her cardigan, which saw three counties.
    Onward on the tail of a kite.
  Gasworks Allotments, December 1994 (Demolished 1998, now a bypass)
    The kite took off Grandad Alf’s cap, and put it down two plots away, among better leeks.
    Onward under Grandad Alf’s flat cap.
  The Palais, March 1995
    Grandad Alf buffed Callum’s shoes with his cap, and told him to count and look sorry.
    Onward on Callum’s dancing shoes.
  Wet Lane Ford, November 1995
    Callum carried Thea over the ford in his dancing shoes, and dried them on the van’s heater.
    Onward in the back of Otto’s van.
  Ah
    The car never came, so Thea arrived in the van, on a clean sack.

Flour Line
  The Old Bakehouse, January 1989 (Demolished 1994, now a gap)
    Frances fought a stranger for the last floury bap, and wore the victory home.
    Onward in Frances’s duffel coat.
  The Vet’s, January 1993
    Gravy hid in Frances’s duffel coat, and the vet agreed to examine whatever stuck out.
    Onward behind Gravy’s left ear.
  Nick’s Barbers, July 1994
    Otto came in to lose the beard, but Gravy licked it, and he took that as a vote.
    Onward in Otto’s beard.
  Little Theatre, December 1995
    Otto played the Dame in his own beard, and Mother combed out the sequins for her sewing box.
    Onward in Mother’s sewing box.
  Butter Market, August 1998
    Mother tipped out her sewing box on the ribbon stall, to match a blue that she had only dreamed.
    Onward on a reel of blue ribbon.
  Ah
    The ribbon was her something blue, and was tied round the bouquet.

Feather Line
  The Metropole, January 1987 (Demolished 1989, now a hole)
    Aunt Maud won the tango cup, and a good deal of the runner-up’s boa.
    Onward on Aunt Maud’s best hat.
  Winter Gardens, December 1990
    Aunt Maud wished the attendant good day, with a geranium cutting under her hat.
    Onward on a geranium.
  Next Door, March 1991
    Mrs Finch minded the geranium for a fortnight, and her cat slept in it for the same period.
    Onward on Mrs Finch’s cat.
  Glebe House, April 1995
    Mrs Finch’s cat was found asleep on the hymn books, leading a second life under the name of Bishop.
    Onward in a hymn book.
  The Golden Haddock, December 1997 (Demolished 1998, now a dentist’s)
    The carol singers ate off their hymn books, and Callum wiped the vinegar off his with his scarf.
    Onward in Callum’s green scarf.
  Ah
    Nana Peg had knitted it, so Callum wore it to the altar, whatever the weather.

Chalk Line
  Inkwell Road School, September 1988
    The vicar drew eternity on the blackboard for the infants, and ran out of board.
    Onward up the vicar’s sleeve.
  The Glaciarium, October 1989
    The vicar came off the ice at speed, blessing people, and Thea caught him by the sleeve.
    Onward in Thea’s left glove.
  The Old Bakehouse, August 1991 (Demolished 1994, now a gap)
    Thea passed off a shop cake as her own, and Nana Peg found the receipt, and a glove, in the tin.
    Onward in Nana Peg’s cake tin.
  Gasworks Allotments, March 1992 (Demolished 1998, now a bypass)
    Nana Peg swapped Father a seed cake for a jar of screws, and each felt sorry for the other.
    Onward in the red toolbox.
  Parish Hall, June 1994
    Thea put up the bunting with Father’s hammer, and hit the same thumb that he always did.
    Onward in the bunting.
  The Boathouse, August 1994
    Thea cycled through the regatta bunting, and was declared the winner.
    Onward in Thea’s bicycle basket.
  Ah
    The bouquet came to church in the basket, and went straight under her nose.

Ah
  Everything that had ever happened to Thea arrived at once.
Bless You
  Nana Peg said it a moment early, having seen it coming for years.

The couple
  Thea (b. 1966) and Callum (b. 1966) met in February 1989, and first quarrelled in July 1989. He was at sea from November 1990 to July 1991. They set up home in November 1991, got Gravy the dog in April 1992, and became engaged in April 1997.

The Marsh family
  Father was Clifford Marsh (1930–1992), who died in October 1992. Aunt Maud is his sister, and Mother is Maureen (b. 1936). Thea’s sister Frances has a daughter, Posy (b. 1992). Mrs Finch has always lived next door.

The Whitlock family
  Callum was brought up by Nana Peg (b. 1913) and Grandad Alf (b. 1908). He once lent a pencil to Otto, who has been his best friend ever since, and is now his best man.

The vow
  I promise you, Callum,
  my mornings and my evenings,
  the warm side of the bed,
  the last word on Sundays,
  the truth when it will help,
  and all that I h—
