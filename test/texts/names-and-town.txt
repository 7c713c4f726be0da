["--seed", "21", "--text", "--name", "bride=Siobhán", "--name", "groom=Jean-Luc", "--name", "bride-surname=O'Brien", "--name", "groom-surname=Dupont", "--town", "King's Lynn", "--wedding", "2027-06"]
All Lines to the Sneeze: King’s Lynn, June 2027 (Map No. 21)

Pollen Line
  Lime Tree Avenue, July 2019
    Their first quarrel ended under the limes, when Jean-Luc waved a white handkerchief into the blossom.
    Onward in Jean-Luc’s handkerchief.
  Chain Ferry, December 2020
    Jean-Luc came home from sea waving his handkerchief at the wrong woman, until Siobhán took it off him.
    Onward in Siobhán’s left glove.
  Lost Property, May 2022
    Siobhán’s left glove turned up inside Mother’s umbrella, where it had nested.
    Onward in Mother’s umbrella.
  The Bandstand, June 2025
    Mother held her umbrella over the trombone for the whole of Monty’s solo, though it was not raining.
    Onward up Monty’s trombone.
  Empress Ballroom, December 2025 (Demolished 2027, now a car park)
    Monty lost his slide in the foxtrot, and Jean-Luc kicked it back without losing count.
    Onward on Jean-Luc’s dancing shoes.
  Ah
    Jean-Luc could not keep his feet still, and it rose from the floor by degrees.

Dust Line
  Father’s Wardrobe, June 2023
    Jean-Luc came to lunch soaked through, and nobody spoke when he came down in a jacket borrowed from Father.
    Onward in the borrowed jacket.
  Madame Odile’s, February 2024 (Demolished 2025, now a bus lane)
    Mother took up the jacket’s sleeves for Jean-Luc, but could not bring herself to cut anything off.
    Onward in Mother’s sewing box.
  Goose Common, August 2024
    Mother patched the tent with Jean-Luc inside it, and asked him his intentions through the canvas.
    Onward rolled up in a tent.
  Lost Property, May 2025
    Siobhán handed the tent in, hoping to be rid of it, and got it back with a suitcase as a reward.
    Onward in a brown suitcase.
  Groove Cellar, February 2026
    Mother brought a suitcase of Father’s records to sell, and took the waltz home again.
    Onward in the sleeve of a waltz.
  Copper Kettle, December 2026
    Aunt Hilda fanned her hat with the record sleeve, and told Siobhán about the man in Lisbon.
    Onward on Aunt Hilda’s best hat.
  Ah
    Aunt Hilda nodded so hard at every word that the whole front row got some.

Sawdust Line
  The Boathouse, May 2017
    Grandad Len sanded his canoe for the eleventh year, rather than find out if it floated.
    Onward under Grandad Len’s flat cap.
  The Golden Haddock, October 2020 (Demolished 2025, now a ring road)
    Grandad Len put his cap over the chips in Siobhán’s basket, to keep them warm as far as home.
    Onward in Siobhán’s bicycle basket.
  The Free Library, March 2021
    Siobhán cycled over to return the poems, read one more on the steps, and took them home again.
    Onward in an overdue book of poems.
  The Institute, July 2021
    The poems got stacked with the hymn books, and one alto was two verses in before she blushed.
    Onward in a hymn book.
  Inkwell Road School, April 2024 (Demolished 2026, now retirement flats)
    A hymn book went under the short leg of the piano, and everything sounded more hopeful.
    Onward inside an upright piano.
  Toll Bridge, May 2024
    The piano got away on the crown of the bridge, and was stopped, with a chord, by Monty’s van.
    Onward in the back of Monty’s van.
  Ah
    The car never came, so Siobhán arrived in the van, on a clean sack.

Soot Line
  Town Halt, September 2018
    Siobhán and Jean-Luc got smuts in their eyes from the same engine, and so did not see each other.
    Onward in Jean-Luc’s green scarf.
  Paddock Surgery, August 2021 (Demolished 2024, now a petrol station)
    Jean-Luc brought Mrs Pike’s cat in wrapped in his scarf, and was the one who needed stitches.
    Onward on Mrs Pike’s cat.
  Sorting Office, August 2022
    Mrs Pike’s cat did the whole second delivery from inside the postman’s bag.
    Onward in the postman’s bag.
  Flat 2b, September 2026
    The postman brought sixty acceptances to forty invitations, and Siobhán tied them up in blue ribbon.
    Onward on a reel of blue ribbon.
  Copper Kettle, February 2027
    Jean-Luc promised Siobhán Venice, and it came tied in blue ribbon, in a thousand pieces.
    Onward in a jigsaw of Venice.
  Hotel Splendide, March 2027
    Nana Pearl finished the jigsaw in the lounge with a piece that she had brought in her handbag.
    Onward in Nana Pearl’s handbag.
  Ah
    Nana Pearl went to the very bottom of it for a mint.

Glitter Line
  The Hippodrome, December 2017
    The Good Fairy’s wand went off early, over Row F, and Tamsin took most of the wish.
    Onward in Tamsin’s duffel coat.
  The Golden Haddock, November 2020 (Demolished 2025, now a ring road)
    With Jean-Luc at sea, Siobhán sat in Tamsin’s duffel coat and wrote to him on the chip paper.
    Onward in a letter Siobhán never sent.
  Viaduct Motors, April 2021
    While the tank filled, Siobhán hid the letter in the road atlas, which Jean-Luc would never consult.
    Onward in the creases of a road atlas.
  Windmill Hill, June 2022
    Jean-Luc made a kite from those pages of the atlas that he had already been lost in.
    Onward on the tail of a kite.
  Glebe House, December 2026
    The kite came down in the vicar’s pear tree, and he asked if he might have a go.
    Onward up the vicar’s sleeve.
  Ah
    The vicar raised an arm to help her with the next line.

Ah
  Siobhán breathed in, and went on breathing in.
Bless You
  The vicar said it, and being a professional, made it last the rest of their lives.

The couple
  Siobhán (b. 1996) and Jean-Luc (b. 1993) met in December 2018, and first quarrelled in July 2019. He was at sea from March 2020 to December 2020. They set up home in September 2021, got Bosun the dog in May 2022, and became engaged in August 2026.

The O’Brien family
  Father was Walter O’Brien (1959–2022), who died in June 2022. Aunt Hilda is his sister, and Mother is Maureen (b. 1965). Siobhán’s sister Tamsin has a daughter, Minnie (b. 2021). Mrs Pike has always lived next door.

The Dupont family
  Jean-Luc was brought up by Nana Pearl (b. 1941) and Grandad Len (1940–2025). He once lent a pencil to Monty, who has been his best friend ever since, and is now his best man.

The vow
  I choose you, Jean-Luc,
  knowing what I know,
  with all your pockets,
  with all my relations,
  for as long as we both—
