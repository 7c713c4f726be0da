["--seed", "67", "--text", "--born", "bride=1995", "--born", "groom=1991", "--born", "father=1958", "--born", "mother=1962", "--born", "niece=2020", "--born", "nana=1937", "--born", "grandad=1935", "--wedding", "2027-09"]
All Lines to the Sneeze: Nostleham Magna, September 2027 (Map No. 67)

Pollen Line
  Lime Tree Avenue, July 2020
    Their first quarrel ended under the limes, when Tom waved a white handkerchief into the blossom.
    Onward in Tom’s handkerchief.
  The Roxy, May 2022
    Nana Edie said that she never cried at films, and kept Tom’s handkerchief for a week.
    Onward in Nana Edie’s handbag.
  Willow Tea Rooms, July 2022
    Nana Edie moved six scones from the stand to her handbag to her cake tin, while discussing honesty.
    Onward in Nana Edie’s cake tin.
  Request Stop, July 2025
    Roz was trusted with Nana Edie’s cake tin until the bus came, and got on with crumbs in her hood.
    Onward in Roz’s duffel coat.
  The Lido, April 2026
    Roz came to the first swim of the year in a duffel coat, and sat it out on the picnic blanket.
    Onward in the picnic blanket.
  Ah
    The blanket was spread over Nana Edie’s knees in the front pew, with a flourish.

Dust Line
  Father’s Wardrobe, December 2023
    Tom had nothing to wear to an interview, so Mother opened Father’s wardrobe and lent him the jacket.
    Onward in the borrowed jacket.
  The Free Library, June 2024 (Demolished 2026, now a very quiet car park)
    Tom found Father’s last shopping list in the jacket, and Maeve put it in with the poems.
    Onward in an overdue book of poems.
  Toll Bridge, July 2025
    Maeve leaned on the poems to write Tom four pages, and then said it to his face instead.
    Onward in a letter Maeve never sent.
  Second Spin, October 2025 (Demolished 2027, now a phone shop)
    Maeve slid the letter into a waltz when Tom came in, and then had to buy the waltz.
    Onward in the sleeve of a waltz.
  Willow Tea Rooms, July 2026
    Aunt Maud fanned her hat with the record sleeve, and told Maeve about the man in Lisbon.
    Onward on Aunt Maud’s best hat.
  Fiddlers’ Green, June 2027
    Aunt Maud won Best Hat at the fête, and left with nine yards of bunting caught in it.
    Onward in the bunting.
  Ah
    The bunting had been strung across the nave, and one end chose this moment.

Pepper Line
  The Leaning Tower, May 2020
    The waiter with the pepper mill told Tom to say when, but Tom was looking at Maeve.
    Onward in Tom’s green scarf.
  The Roxy, November 2020
    The heating failed, and Maeve and Tom sat through the whole film in one scarf.
    Onward in Maeve’s yellow cardigan.
  Waifs & Strays, May 2023
    They had only come to look, but Bosun went home buttoned into Maeve’s cardigan.
    Onward behind Bosun’s left ear.
  The Auction Rooms, August 2023
    Bosun got on to Lot 40 and would not get off, so they had to bid for the sofa.
    Onward down the side of the sofa.
  Next Door, November 2024
    Mrs Pike minded the sofa while they painted, and her cat has regarded it as stolen ever since.
    Onward on Mrs Pike’s cat.
  Ah
    The cat had not been invited, and watched from the pulpit, washing.

Flour Line
  Crumb’s Bakery, March 2020
    Tom brought Maeve flour instead of flowers, having practised the joke, and the bag split.
    Onward in Maeve’s bicycle basket.
  Butter Market, February 2021
    Maeve tied her basket back on with blue ribbon, and Tom, knowing her, bought the reel.
    Onward on a reel of blue ribbon.
  Inkwell Road School, July 2025 (Demolished 2027, now retirement flats)
    Tilly won nothing at the fête, so Maeve cut a yard of blue ribbon and decorated the rabbit.
    Onward on Tilly’s toy rabbit.
  Royal Infirmary, June 2026 (Demolished 2027, now a health food shop)
    Mother sewed the rabbit’s ear on in Casualty, because Tilly would not hear of anywhere else.
    Onward in Mother’s sewing box.
  Madame Odile’s, April 2027
    Mother darned her own veil for Maeve, and told her which parts of marriage to ignore.
    Onward in Mother’s old veil.
  Ah
    Tom lifted the veil, and it all came down at once.

Feather Line
  The Metropole, June 2018
    Roz was hired to photograph the bridal suite, and put her tripod through the eiderdown.
    Onward with Roz’s camera.
  Winter Gardens, May 2024 (Demolished 2027, now a lawn)
    Roz caught Mother with her umbrella up indoors, laughing, as Father used to make her.
    Onward in Mother’s umbrella.
  The Bandstand, August 2025
    Mother held her umbrella over the trombone for the whole of Monty’s solo, though it was not raining.
    Onward up Monty’s trombone.
  Inkwell Road School, October 2025 (Demolished 2027, now retirement flats)
    Monty emptied his trombone into the upright piano, in the quiet part of the concert.
    Onward inside an upright piano.
  The Case Is Altered, February 2027
    Nana Edie lifted the lid of the piano, took out a hymn book and a bottle, and played till closing.
    Onward in a hymn book.
  Ah
    The book fell open at the second hymn, from a height.

Ah
  Everything that had ever happened to Maeve arrived at once.
Bless You
  Tom said it before the vicar could, and has been counting it as part of the vow ever since.

The couple
  Maeve (b. 1995) and Tom (b. 1991) met in November 2019, and first quarrelled in July 2020. He was at sea from April 2021 to January 2022. They set up home in August 2022, got Bosun the dog in May 2023, and became engaged in May 2026.

The Rowntree family
  Father was Leonard Rowntree (1958–2023), who died in February 2023. Aunt Maud is his sister, and Mother is Sylvia (b. 1962). Maeve’s sister Roz has a daughter, Tilly (b. 2020). Mrs Pike has always lived next door.

The Whitlock family
  Tom was brought up by Nana Edie (b. 1937) and Grandad Alf (b. 1935). He once lent a pencil to Monty, who has been his best friend ever since, and is now his best man.

The vow
  I choose you, Tom,
  knowing what I know,
  with all your pockets,
  with all my relations,
  for as long as we both—
