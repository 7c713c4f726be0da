["--seed", "91", "--text", "--wedding", "2027-06", "--born", "bride=1998", "--born", "groom=1998"]
All Lines to the Sneeze: Ticklebridge Spa, June 2027 (Map No. 91)

Pollen Line
  Lime Tree Avenue, July 2017
    Their first quarrel was about which way they had come, and the limes dropped pollen on her folded arms.
    Onward in Cleo’s yellow cardigan.
  Windmill Hill, December 2017
    The kite wanted more tail, so Cleo lent it her cardigan, which saw three counties.
    Onward on the tail of a kite.
  Jubilee Allotments, May 2020
    The kite took off Grandad Len’s cap, and put it down two plots away, among better leeks.
    Onward under Grandad Len’s flat cap.
  The Golden Haddock, December 2022 (Demolished 2023, now a dentist’s)
    Grandad Len put his cap over the chips in Cleo’s basket, to keep them warm as far as home.
    Onward in Cleo’s bicycle basket.
  Branch Library, July 2024 (Demolished 2025, now a very quiet car park)
    Cleo cycled over to return the poems, read one more on the steps, and took them home again.
    Onward in an overdue book of poems.
  Ah
    Roz gave the reading from the book, and shut it with a bang.

Dust Line
  Father’s Wardrobe, November 2020
    Tom had nothing to wear to an interview, so Mother opened Father’s wardrobe and lent him the jacket.
    Onward in the borrowed jacket.
  The Case Is Altered, October 2022
    Gravy slept through the quiz on the borrowed jacket, and was the only one of the team not blamed.
    Onward behind Gravy’s left ear.
  Corporation Lido, August 2023
    Tilly let her rabbit ride Gravy twice round the paddling pool, against the by-laws.
    Onward on Tilly’s toy rabbit.
  Royal Infirmary, September 2024
    Mother sewed the rabbit’s ear on in Casualty, because Tilly would not hear of anywhere else.
    Onward in Mother’s sewing box.
  Madame Odile’s, February 2026
    Mother darned her own veil for Cleo, and told her which parts of marriage to ignore.
    Onward in Mother’s old veil.
  Ah
    Tom lifted the veil, and it all came down at once.

Flour Line
  The Old Bakehouse, April 2015
    Nana Flo went behind the counter, uninvited, to show the baker what he was doing wrong.
    Onward in Nana Flo’s cake tin.
  The Number 9 Shelter, June 2018
    Roz was trusted with Nana Flo’s cake tin until the bus came, and got on with crumbs in her hood.
    Onward in Roz’s duffel coat.
  The Golden Haddock, April 2019 (Demolished 2023, now a dentist’s)
    With Tom at sea, Cleo sat in Roz’s duffel coat and wrote to him on the chip paper.
    Onward in a letter Cleo never sent.
  Sprocket’s Garage, December 2019
    While the tank filled, Cleo hid the letter in the road atlas, which Tom would never consult.
    Onward in the creases of a road atlas.
  Willow Tea Rooms, October 2024
    Mother traced her honeymoon across the atlas with her umbrella, and left out a page.
    Onward in Mother’s umbrella.
  Ah
    Mother shook it out in the porch, just as Cleo came in.

Feather Line
  Hotel Splendide, January 2017
    Cleo and Tom settled who had the window side with pillows, and packed the evidence.
    Onward in a brown suitcase.
  Platform Two, November 2018
    Fog stopped the trains, so Cleo and Tom did a jigsaw of Venice on the suitcase instead of going.
    Onward in a jigsaw of Venice.
  The Auction Rooms, January 2021
    Tom swapped Venice, less one gondola, for a waltz with a scratch in it.
    Onward in the sleeve of a waltz.
  The Top Flat, June 2023
    Cleo and Tom learned to waltz from one scratched record, and still repeat the ninth bar.
    Onward on Tom’s dancing shoes.
  Wet Lane Ford, February 2026
    Tom carried Cleo over the ford in his dancing shoes, and dried them on the van’s heater.
    Onward in the back of Lenny’s van.
  Ah
    The car never came, so Cleo arrived in the van, on a clean sack.

Chalk Line
  St Swithin’s Juniors, February 2015 (Demolished 2022, now retirement flats)
    The vicar drew eternity on the blackboard for the infants, and ran out of board.
    Onward up the vicar’s sleeve.
  The Glaciarium, December 2018
    The vicar came off the ice at speed, blessing people, and Cleo caught him by the sleeve.
    Onward in Cleo’s left glove.
  Jubilee Allotments, April 2021
    Cleo potted a geranium in her good gloves, while Tom read out the instructions for leeks.
    Onward on a geranium.
  Next Door, November 2022
    Mrs Oduya minded the geranium for a fortnight, and her cat slept in it for the same period.
    Onward on Mrs Oduya’s cat.
  Sorting Office, August 2023
    Mrs Oduya’s cat did the whole second delivery from inside the postman’s bag.
    Onward in the postman’s bag.
  The Top Flat, December 2025
    The postman brought sixty acceptances to forty invitations, and Cleo tied them up in blue ribbon.
    Onward on a reel of blue ribbon.
  Ah
    The ribbon was her something blue, and was tied round the bouquet.

Ah
  Cleo stopped, and looked a long way up.
Bless You
  Tom said it before the vicar could, and has been counting it as part of the vow ever since.

The couple
  Cleo (b. 1998) and Tom (b. 1998) met in September 2016, and first quarrelled in July 2017. He was at sea from November 2018 to September 2019. They set up home in February 2020, got Gravy the dog in January 2021, and became engaged in February 2025.

The Nightingale family
  Father was Raymond Nightingale (1958–2019), who died in September 2019. Aunt Connie is his sister, and Mother is Rosalind (b. 1963). Cleo’s sister Roz has a daughter, Tilly (b. 2020). Mrs Oduya has always lived next door.

The Bellamy family
  Tom was brought up by Nana Flo (b. 1940) and Grandad Len (b. 1938). He once lent a pencil to Lenny, who has been his best friend ever since, and is now his best man.

The vow
  I promise you, Tom,
  my mornings and my evenings,
  the warm side of the bed,
  the last word on Sundays,
  the truth when it will help,
  and all that I h—
