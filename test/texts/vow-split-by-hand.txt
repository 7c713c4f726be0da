["--seed", "21", "--text", "--vow", "Plan B.|Always, [groom]. Always"]
All Lines to the Sneeze: Snufflewick Regis, June 2002 (Map No. 21)

Pollen Line
  Lime Tree Avenue, July 1994
    Their first quarrel ended under the limes, when Hugh waved a white handkerchief into the blossom.
    Onward in Hugh’s handkerchief.
  Chain Ferry, December 1995
    Hugh came home from sea waving his handkerchief at the wrong woman, until Cleo took it off him.
    Onward in Cleo’s left glove.
  Lost Property, May 1997
    Cleo’s left glove turned up inside Mother’s umbrella, where it had nested.
    Onward in Mother’s umbrella.
  The Bandstand, June 2000
    Mother held her umbrella over the trombone for the whole of Monty’s solo, though it was not raining.
    Onward up Monty’s trombone.
  Empress Ballroom, December 2000 (Demolished 2002, now a car park)
    Monty lost his slide in the foxtrot, and Hugh kicked it back without losing count.
    Onward on Hugh’s dancing shoes.
  Ah
    Hugh could not keep his feet still, and it rose from the floor by degrees.

Dust Line
  Father’s Wardrobe, June 1998
    Hugh came to lunch soaked through, and nobody spoke when he came down in a jacket borrowed from Father.
    Onward in the borrowed jacket.
  Madame Odile’s, February 1999 (Demolished 2000, now a bus lane)
    Mother took up the jacket’s sleeves for Hugh, but could not bring herself to cut anything off.
    Onward in Mother’s sewing box.
  Goose Common, August 1999
    Mother patched the tent with Hugh inside it, and asked him his intentions through the canvas.
    Onward rolled up in a tent.
  Lost Property, May 2000
    Cleo handed the tent in, hoping to be rid of it, and got it back with a suitcase as a reward.
    Onward in a brown suitcase.
  Groove Cellar, February 2001
    Mother brought a suitcase of Father’s records to sell, and took the waltz home again.
    Onward in the sleeve of a waltz.
  Copper Kettle, December 2001
    Aunt Hilda fanned her hat with the record sleeve, and told Cleo about the man in Lisbon.
    Onward on Aunt Hilda’s best hat.
  Ah
    Aunt Hilda nodded so hard at every word that the whole front row got some.

Sawdust Line
  The Boathouse, May 1992
    Grandad Len sanded his canoe for the eleventh year, rather than find out if it floated.
    Onward under Grandad Len’s flat cap.
  The Golden Haddock, October 1995 (Demolished 2000, now a ring road)
    Grandad Len put his cap over the chips in Cleo’s basket, to keep them warm as far as home.
    Onward in Cleo’s bicycle basket.
  The Free Library, March 1996
    Cleo cycled over to return the poems, read one more on the steps, and took them home again.
    Onward in an overdue book of poems.
  The Institute, July 1996
    The poems got stacked with the hymn books, and one alto was two verses in before she blushed.
    Onward in a hymn book.
  Inkwell Road School, April 1999 (Demolished 2001, now retirement flats)
    A hymn book went under the short leg of the piano, and everything sounded more hopeful.
    Onward inside an upright piano.
  Toll Bridge, May 1999
    The piano got away on the crown of the bridge, and was stopped, with a chord, by Monty’s van.
    Onward in the back of Monty’s van.
  Ah
    The car never came, so Cleo arrived in the van, on a clean sack.

Soot Line
  Town Halt, September 1993
    Cleo and Hugh got smuts in their eyes from the same engine, and so did not see each other.
    Onward in Hugh’s green scarf.
  Paddock Surgery, August 1996 (Demolished 1999, now a petrol station)
    Hugh brought Mrs Pike’s cat in wrapped in his scarf, and was the one who needed stitches.
    Onward on Mrs Pike’s cat.
  Sorting Office, August 1997
    Mrs Pike’s cat did the whole second delivery from inside the postman’s bag.
    Onward in the postman’s bag.
  Flat 2b, September 2001
    The postman brought sixty acceptances to forty invitations, and Cleo tied them up in blue ribbon.
    Onward on a reel of blue ribbon.
  Copper Kettle, February 2002
    Hugh promised Cleo Venice, and it came tied in blue ribbon, in a thousand pieces.
    Onward in a jigsaw of Venice.
  Hotel Splendide, March 2002
    Nana Pearl finished the jigsaw in the lounge with a piece that she had brought in her handbag.
    Onward in Nana Pearl’s handbag.
  Ah
    Nana Pearl went to the very bottom of it for a mint.

Glitter Line
  The Hippodrome, December 1992
    The Good Fairy’s wand went off early, over Row F, and Tamsin took most of the wish.
    Onward in Tamsin’s duffel coat.
  The Golden Haddock, November 1995 (Demolished 2000, now a ring road)
    With Hugh at sea, Cleo sat in Tamsin’s duffel coat and wrote to him on the chip paper.
    Onward in a letter Cleo never sent.
  Viaduct Motors, April 1996
    While the tank filled, Cleo hid the letter in the road atlas, which Hugh would never consult.
    Onward in the creases of a road atlas.
  Windmill Hill, June 1997
    Hugh made a kite from those pages of the atlas that he had already been lost in.
    Onward on the tail of a kite.
  Glebe House, December 2001
    The kite came down in the vicar’s pear tree, and he asked if he might have a go.
    Onward up the vicar’s sleeve.
  Ah
    The vicar raised an arm to help her with the next line.

Ah
  Cleo breathed in, and went on breathing in.
Bless You
  The vicar said it, and being a professional, made it last the rest of their lives.

The couple
  Cleo (b. 1971) and Hugh (b. 1968) met in December 1993, and first quarrelled in July 1994. He was at sea from March 1995 to December 1995. They set up home in September 1996, got Bosun the dog in May 1997, and became engaged in August 2001.

The Pennywell family
  Father was Walter Pennywell (1934–1997), who died in June 1997. Aunt Hilda is his sister, and Mother is Maureen (b. 1940). Cleo’s sister Tamsin has a daughter, Minnie (b. 1996). Mrs Pike has always lived next door.

The Cole family
  Hugh was brought up by Nana Pearl (b. 1916) and Grandad Len (1915–2000). He once lent a pencil to Monty, who has been his best friend ever since, and is now his best man.

The vow
  Plan B.
  Always, Hugh. Always
