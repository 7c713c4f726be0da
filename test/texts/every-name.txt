["--seed", "67", "--text", "--name", "bride=Elizabeth", "--name", "groom=Christopher", "--name", "bride-surname=Okonkwo", "--name", "groom-surname=MacLeod", "--name", "father=Chidi", "--name", "mother=Margaret", "--name", "sister=Amara", "--name", "niece=Zoë", "--name", "aunt=Ngozi", "--name", "nana=Morag", "--name", "grandad=Hamish", "--name", "best-man=Rajesh", "--name", "neighbour=Nguyen", "--name", "dog=Waffles", "--wedding", "1976-12"]
All Lines to the Sneeze: Nostleham Magna, December 1976 (Map No. 67)

Pollen Line
  Lime Tree Avenue, July 1969
    Their first quarrel ended under the limes, when Christopher waved a white handkerchief into the blossom.
    Onward in Christopher’s handkerchief.
  The Roxy, May 1971
    Nana Morag said that she never cried at films, and kept Christopher’s handkerchief for a week.
    Onward in Nana Morag’s handbag.
  Willow Tea Rooms, July 1971
    Nana Morag moved six scones from the stand to her handbag to her cake tin, while discussing honesty.
    Onward in Nana Morag’s cake tin.
  Request Stop, July 1974
    Amara was trusted with Nana Morag’s cake tin until the bus came, and got on with crumbs in her hood.
    Onward in Amara’s duffel coat.
  The Lido, April 1975
    Amara came to the first swim of the year in a duffel coat, and sat it out on the picnic blanket.
    Onward in the picnic blanket.
  Ah
    The blanket was spread over Nana Morag’s knees in the front pew, with a flourish.

Dust Line
  Father’s Wardrobe, December 1972
    Christopher had nothing to wear to an interview, so Mother opened Father’s wardrobe and lent him the jacket.
    Onward in the borrowed jacket.
  The Free Library, June 1973 (Demolished 1975, now a very quiet car park)
    Christopher found Father’s last shopping list in the jacket, and Elizabeth put it in with the poems.
    Onward in an overdue book of poems.
  Toll Bridge, July 1974
    Elizabeth leaned on the poems to write Christopher four pages, and then said it to his face instead.
    Onward in a letter Elizabeth never sent.
  Second Spin, October 1974 (Demolished 1976, now a phone shop)
    Elizabeth slid the letter into a waltz when Christopher came in, and then had to buy the waltz.
    Onward in the sleeve of a waltz.
  Willow Tea Rooms, July 1975
    Aunt Ngozi fanned her hat with the record sleeve, and told Elizabeth about the man in Lisbon.
    Onward on Aunt Ngozi’s best hat.
  Fiddlers’ Green, June 1976
    Aunt Ngozi won Best Hat at the fête, and left with nine yards of bunting caught in it.
    Onward in the bunting.
  Ah
    The bunting had been strung across the nave, and one end chose this moment.

Pepper Line
  The Leaning Tower, May 1969
    The waiter with the pepper mill told Christopher to say when, but Christopher was looking at Elizabeth.
    Onward in Christopher’s green scarf.
  The Roxy, November 1969
    The heating failed, and Elizabeth and Christopher sat through the whole film in one scarf.
    Onward in Elizabeth’s yellow cardigan.
  Waifs & Strays, May 1972
    They had only come to look, but Waffles went home buttoned into Elizabeth’s cardigan.
    Onward behind Waffles’s left ear.
  The Auction Rooms, August 1972
    Waffles got on to Lot 40 and would not get off, so they had to bid for the sofa.
    Onward down the side of the sofa.
  Next Door, November 1973
    Mrs Nguyen minded the sofa while they painted, and her cat has regarded it as stolen ever since.
    Onward on Mrs Nguyen’s cat.
  Ah
    The cat had not been invited, and watched from the pulpit, washing.

Flour Line
  Crumb’s Bakery, March 1969
    Christopher brought Elizabeth flour instead of flowers, having practised the joke, and the bag split.
    Onward in Elizabeth’s bicycle basket.
  Butter Market, February 1970
    Elizabeth tied her basket back on with blue ribbon, and Christopher, knowing her, bought the reel.
    Onward on a reel of blue ribbon.
  Inkwell Road School, July 1974 (Demolished 1976, now retirement flats)
    Zoë won nothing at the fête, so Elizabeth cut a yard of blue ribbon and decorated the rabbit.
    Onward on Zoë’s toy rabbit.
  Royal Infirmary, June 1975 (Demolished 1976, now a health food shop)
    Mother sewed the rabbit’s ear on in Casualty, because Zoë would not hear of anywhere else.
    Onward in Mother’s sewing box.
  Madame Odile’s, April 1976
    Mother darned her own veil for Elizabeth, and told her which parts of marriage to ignore.
    Onward in Mother’s old veil.
  Ah
    Christopher lifted the veil, and it all came down at once.

Feather Line
  The Metropole, June 1967
    Amara was hired to photograph the bridal suite, and put her tripod through the eiderdown.
    Onward with Amara’s camera.
  Winter Gardens, May 1973 (Demolished 1976, now a lawn)
    Amara caught Mother with her umbrella up indoors, laughing, as Father used to make her.
    Onward in Mother’s umbrella.
  The Bandstand, August 1974
    Mother held her umbrella over the trombone for the whole of Rajesh’s solo, though it was not raining.
    Onward up Rajesh’s trombone.
  Inkwell Road School, October 1974 (Demolished 1976, now retirement flats)
    Rajesh emptied his trombone into the upright piano, in the quiet part of the concert.
    Onward inside an upright piano.
  The Case Is Altered, February 1976
    Nana Morag lifted the lid of the piano, took out a hymn book and a bottle, and played till closing.
    Onward in a hymn book.
  Ah
    The book fell open at the second hymn, from a height.

Ah
  Everything that had ever happened to Elizabeth arrived at once.
Bless You
  Christopher said it before the vicar could, and has been counting it as part of the vow ever since.

The couple
  Elizabeth (b. 1946) and Christopher (b. 1943) met in November 1968, and first quarrelled in July 1969. He was at sea from April 1970 to January 1971. They set up home in August 1971, got Waffles the dog in May 1972, and became engaged in May 1975.

The Okonkwo family
  Father was Chidi Okonkwo (1910–1972), who died in February 1972. Aunt Ngozi is his sister, and Mother is Margaret (b. 1913). Elizabeth’s sister Amara has a daughter, Zoë (b. 1971). Mrs Nguyen has always lived next door.

The MacLeod family
  Christopher was brought up by Nana Morag (b. 1890) and Grandad Hamish (b. 1889). He once lent a pencil to Rajesh, who has been his best friend ever since, and is now his best man.

The vow
  I choose you, Christopher,
  knowing what I know,
  with all your pockets,
  with all my relations,
  for as long as we both—
