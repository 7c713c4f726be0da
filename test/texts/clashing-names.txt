["--seed", "4", "--text", "--name", "groom=Bishop", "--name", "dog=canon", "--name", "aunt=LOTTIE", "--name", "bride-surname=Tranter"]
All Lines to the Sneeze: Nettlemouth, September 1996 (Map No. 4)

Pollen Line
  Lime Tree Avenue, July 1988
    They had their first quarrel under the limes, at opposite ends of quite a small blanket.
    Onward in the picnic blanket.
  The Auction Rooms, March 1991
    Bishop waved to Hattie at the wrong moment, and they wheeled the piano home under the picnic blanket.
    Onward inside an upright piano.
  Halfpenny Bridge, November 1992
    The piano got away on the crown of the bridge, and was stopped, with a chord, by Lenny’s van.
    Onward in the back of Lenny’s van.
  Wet Lane Ford, July 1993
    The van began to float, and Bishop went on saying that the atlas showed a road.
    Onward in the creases of a road atlas.
  The Free Library, December 1994
    Bishop tried to hand in the road atlas in place of the poems, and was sent away with both.
    Onward in an overdue book of poems.
  Ah
    Bea gave the reading from the book, and shut it with a bang.

Dust Line
  Father’s Wardrobe, November 1991
    Bishop had nothing to wear to an interview, so Mother opened Father’s wardrobe and lent him the jacket.
    Onward in the borrowed jacket.
  Jubilee Allotments, December 1991
    Bishop sowed what he found in the jacket’s pocket, and up came Father’s geraniums.
    Onward on a geranium.
  Next Door, October 1992
    Mrs Pike minded the geranium for a fortnight, and her cat slept in it for the same period.
    Onward on Mrs Pike’s cat.
  Glebe House, November 1993
    Mrs Pike’s cat was found asleep on the hymn books, leading a second life under the name of Dean.
    Onward in a hymn book.
  The Golden Haddock, December 1994
    The carol singers ate off their hymn books, and Bishop wiped the vinegar off his with his scarf.
    Onward in Bishop’s green scarf.
  The Regal, February 1995
    The heating failed, and Hattie and Bishop sat through the whole film in one scarf.
    Onward in Hattie’s yellow cardigan.
  Ah
    The church was cold, and Hattie was married with it round her shoulders.

Flour Line
  Crumb’s Bakery, October 1985
    Nana Ivy went behind the counter, uninvited, to show the baker what he was doing wrong.
    Onward in Nana Ivy’s cake tin.
  Jubilee Allotments, October 1988
    Nana Ivy swapped Father a seed cake for a jar of screws, and each felt sorry for the other.
    Onward in the red toolbox.
  Flat 2b, January 1991
    On moving day Bishop sawed the legs off the sofa, and then Hattie found that the door opened wider.
    Onward down the side of the sofa.
  Parish Hall, June 1993
    They lent the sofa to the drama society, and the vicar was murdered on it four nights running.
    Onward up the vicar’s sleeve.
  The Glaciarium, February 1994 (Demolished 1996, now a freezer centre)
    The vicar came off the ice at speed, blessing people, and Hattie caught him by the sleeve.
    Onward in Hattie’s left glove.
  Ah
    Hattie pulled it off, ready for the ring, with her teeth.

Chalk Line
  Inkwell Road School, June 1986
    Lenny’s band rehearsed in Class 3, and he muted the trombone with the board rubber.
    Onward up Lenny’s trombone.
  The Startled Hare, September 1988 (Demolished 1996, now a roundabout)
    Lenny bet that he could play the trombone from the wrong end, and it took two to free the beard.
    Onward in Lenny’s beard.
  Little Theatre, December 1988
    Lenny played the Dame in his own beard, and Mother combed out the sequins for her sewing box.
    Onward in Mother’s sewing box.
  Goose Common, August 1989
    Mother patched the tent with Bishop inside it, and asked him his intentions through the canvas.
    Onward rolled up in a tent.
  Parish Hall, August 1991
    The tent was past saving, so Aunt LOTTIE cut it into triangles and called it bunting.
    Onward in the bunting.
  The Boathouse, August 1995 (Demolished 1996, now reeds)
    Hattie cycled through the regatta bunting, and was declared the winner.
    Onward in Hattie’s bicycle basket.
  Ah
    The bouquet came to church in the basket, and went straight under her nose.

Glitter Line
  Little Theatre, December 1986
    The Good Fairy’s wand went off early, over Row F, and Bea took most of the wish.
    Onward in Bea’s duffel coat.
  The Observatory, November 1988 (Demolished 1990, now open sky)
    Bea put her duffel coat over her head and the camera to get the eclipse, and had one of her own.
    Onward with Bea’s camera.
  The Palm House, July 1992
    Bea caught Mother with her umbrella up indoors, laughing, as Father used to make her.
    Onward in Mother’s umbrella.
  Lost Property, October 1993
    Mother’s umbrella shared a shelf with a brown suitcase, and she had not the heart to part them.
    Onward in a brown suitcase.
  Hotel Splendide, July 1996
    Hattie and Bishop ran away for the weekend, one mile, with nothing in the suitcase but dancing shoes.
    Onward on Bishop’s dancing shoes.
  Ah
    Bishop could not keep his feet still, and it rose from the floor by degrees.

Ah
  Hattie breathed in, and went on breathing in.
Bless You
  Posy said it first, loudly, and then explained about using a tissue.

The couple
  Hattie (b. 1965) and Bishop (b. 1963) met in September 1987, and first quarrelled in July 1988. He was at sea from November 1989 to June 1990. They set up home in January 1991, got canon the dog in December 1991, and became engaged in June 1995.

The Tranter family
  Father was Walter Tranter (1931–1991), who died in June 1991. Aunt LOTTIE is his sister, and Mother is Celia (b. 1934). Hattie’s sister Bea has a daughter, Posy (b. 1990). Mrs Pike has always lived next door.

The Bellamy family
  Bishop was brought up by Nana Ivy (b. 1911) and Grandad Wilf (1910–1995). He once lent a pencil to Lenny, who has been his best friend ever since, and is now his best man.

The vow
  Wherever you go, Bishop,
  I will go too,
  by the long way if need be,
  in all weathers,
  with or without a ticket,
  until the very l—
