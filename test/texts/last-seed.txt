["--seed", "18446744073709551615", "--text", "--wedding", "1950-01"]
All Lines to the Sneeze: Nettleminster St Mary, January 1950 (Map No. 18446744073709551615)

Pollen Line
  The Limes, July 1941
    They first quarrelled under the limes, about a poem, and Marta slammed the book on a blossom.
    Onward in an overdue book of poems.
  Toll Bridge, January 1944
    Marta leaned on the poems to write Ned four pages, and then said it to his face instead.
    Onward in a letter Marta never sent.
  Second Spin, October 1944
    Marta slid the letter into a waltz when Ned came in, and then had to buy the waltz.
    Onward in the sleeve of a waltz.
  Willow Tea Rooms, June 1946
    Aunt Connie fanned her hat with the record sleeve, and told Marta about the man in Lisbon.
    Onward on Aunt Connie’s best hat.
  The Metropole, April 1949
    Tamsin took eleven pictures of the family at lunch, and all of them were of Aunt Connie’s hat.
    Onward with Tamsin’s camera.
  Ah
    Tamsin crept in close for the picture, and blew on the lens.

Dust Line
  Father’s Wardrobe, May 1945
    Ned came to lunch soaked through, and nobody spoke when he came down in a jacket borrowed from Father.
    Onward in the borrowed jacket.
  Gasworks Allotments, August 1946 (Demolished 1948, now executive homes)
    Ned sowed what he found in the jacket’s pocket, and up came Father’s geraniums.
    Onward on a geranium.
  Next Door, July 1947
    Mrs Pike minded the geranium for a fortnight, and her cat slept in it for the same period.
    Onward on Mrs Pike’s cat.
  General Post Office, February 1948
    Mrs Pike’s cat did the whole second delivery from inside the postman’s bag.
    Onward in the postman’s bag.
  The Number 9 Shelter, September 1948
    The postman sat out a storm under Mother’s umbrella, and told her what was in everything.
    Onward in Mother’s umbrella.
  Ah
    Mother shook it out in the porch, just as Marta came in.

Pepper Line
  The Leaning Tower, May 1941
    The waiter with the pepper mill told Ned to say when, but Ned was looking at Marta.
    Onward in Ned’s green scarf.
  The Regal, January 1942
    The heating failed, and Marta and Ned sat through the whole film in one scarf.
    Onward in Marta’s yellow cardigan.
  Windmill Hill, July 1943
    The kite wanted more tail, so Marta lent it her cardigan, which saw three counties.
    Onward on the tail of a kite.
  Gasworks Allotments, August 1945 (Demolished 1948, now executive homes)
    The kite took off Grandad Wilf’s cap, and put it down two plots away, among better leeks.
    Onward under Grandad Wilf’s flat cap.
  The Startled Hare, September 1947
    Grandad Wilf hung his cap over the end of Monty’s trombone, and the room applauded.
    Onward up Monty’s trombone.
  St Swithin’s Juniors, April 1948
    Monty emptied his trombone into the upright piano, in the quiet part of the concert.
    Onward inside an upright piano.
  Ah
    The organ had failed, so they wheeled in the piano, and someone leaned on it.

Sawdust Line
  The Boathouse, August 1939
    Mother swept up after Father’s dinghy, and stuffed a pincushion with the only part that worked.
    Onward in Mother’s sewing box.
  Little Theatre, December 1941
    Mother sewed the vicar into the front of the pantomime horse, and went home with the scissors.
    Onward up the vicar’s sleeve.
  The Glaciarium, December 1943 (Demolished 1947, now a freezer centre)
    The vicar came off the ice at speed, blessing people, and Marta caught him by the sleeve.
    Onward in Marta’s left glove.
  The Old Bakehouse, December 1944
    Marta passed off a shop cake as her own, and Nana Edie found the receipt, and a glove, in the tin.
    Onward in Nana Edie’s cake tin.
  The Startled Hare, April 1947
    Monty put his whole face in Nana Edie’s cake tin, to be sure that it was empty.
    Onward in Monty’s beard.
  Nick’s Barbers, January 1948
    Monty wept through a half-inch trim, and Ned lent him the handkerchief.
    Onward in Ned’s handkerchief.
  Ah
    Ned saw her eyes begin to water, misunderstood, and offered it.

Glitter Line
  Little Theatre, February 1941
    The conjuror made Ned vanish in a puff of glitter, and Marta was surprised how much she minded.
    Onward on Ned’s dancing shoes.
  The Bandstand, October 1945
    Marta and Ned danced on after the band had gone, with Pickle attached to one shoe.
    Onward behind Pickle’s left ear.
  The Auction Rooms, May 1946 (Demolished 1949, now offices)
    Pickle got on to Lot 40 and would not get off, so they had to bid for the sofa.
    Onward down the side of the sofa.
  The Flat Over the Bank, December 1946
    Marta found the last piece of Venice down the sofa, and put it where Ned would find it.
    Onward in a jigsaw of Venice.
  The Metropole, June 1948
    Nana Edie finished the jigsaw in the lounge with a piece that she had brought in her handbag.
    Onward in Nana Edie’s handbag.
  Borough Museum, January 1949
    Etta’s rabbit was afraid of the mummy, and saw the rest of Egypt from Nana Edie’s handbag.
    Onward on Etta’s toy rabbit.
  Ah
    Etta held the rabbit up to the bride, so that he could see.

Ah
  Everything that had ever happened to Marta arrived at once.
Bless You
  Ned said it before the vicar could, and has been counting it as part of the vow ever since.

The couple
  Marta (b. 1918) and Ned (b. 1917) met in January 1941, and first quarrelled in July 1941. He was at sea from September 1942 to June 1943. They set up home in February 1944, got Pickle the dog in February 1945, and became engaged in April 1948.

The Larkin family
  Father was Desmond Larkin (1880–1944), who died in June 1944. Aunt Connie is his sister, and Mother is Pauline (b. 1885). Marta’s sister Tamsin has a daughter, Etta (b. 1943). Mrs Pike has always lived next door.

The Dunmore family
  Ned was brought up by Nana Edie (b. 1865) and Grandad Wilf (1864–1948). He once lent a pencil to Monty, who has been his best friend ever since, and is now his best man.

The vow
  I choose you, Ned,
  knowing what I know,
  with all your pockets,
  with all my relations,
  for as long as we both—
