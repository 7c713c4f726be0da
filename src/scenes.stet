// Everything that might have happened. Each scene is one memory, in which a speck comes to a place
// on one carrier and leaves on another. A story picks a few of them, so they're written to go
// together:
// - A scene has no carrier in it but its own two, and tags every person that it depends on.
// - Any name in it is a tag, so that it can give way to a real person's.
// - It makes sense whichever scene brought the first carrier, and whichever takes the second.
// - The stops before and after it may be only a month away, so it keeps no carrier for that long.
// - If its words tie it to a milestone, they have a Cue in histories.tests.
// - The niece may be only three. Words that need someone older have a Pursuit in histories.tests.
import ./calendar { Month, Season }
import ./carriers { Carrier }
import ./family { Births, Family }
import ./occasions { Occasion }
import ./people { Role }
import ./places { Place }
import ./wording { Mention, are_true, mentions }

pub table Scene | place: Place | from: Carrier? | to: Carrier | occasion: Occasion | season: Season
    | memory: Str {
  // The scenes that start a line.
  map_quarrel    | :limes         | none       | :cardigan  | :quarrel    | :all_year | "Their first quarrel was about which way they had come, and the limes dropped pollen on her folded arms."
  poem_quarrel   | :limes         | none       | :book      | :quarrel    | :all_year | "They first quarrelled under the limes, about a poem, and [bride] slammed the book on a blossom."
  picnic_quarrel | :limes         | none       | :blanket   | :quarrel    | :all_year | "They had their first quarrel under the limes, at opposite ends of quite a small blanket."
  late_quarrel   | :limes         | none       | :basket    | :quarrel    | :all_year | "They first quarrelled under the limes, and [bride] rode off through the low branches, magnificently."
  wasp_quarrel   | :limes         | none       | :hanky     | :quarrel    | :all_year | "Their first quarrel ended under the limes, when [groom] waved a white handkerchief into the blossom."
  interview      | :wardrobe      | none       | :jacket    | :mourning   | :all_year | "[groom] had nothing to wear to an interview, so [mother] opened [late father]'s wardrobe and lent him the jacket."
  airing         | :wardrobe      | none       | :jacket    | :mourning   | :all_year | "[bride] opened [late father]'s wardrobe at last, and lent [groom] the tweed jacket so that it could go out again."
  soaked         | :wardrobe      | none       | :jacket    | :mourning   | :all_year | "[groom] came to lunch soaked through, and nobody spoke when he came down in a jacket borrowed from [late father]."
  say_when       | :trattoria     | none       | :scarf     | :new_love   | :all_year | "The waiter with the pepper mill told [groom] to say when, but [groom] was looking at [bride]."
  burst_mill     | :trattoria     | none       | :handbag   | :new_love   | :all_year | "[gran] came to inspect [bride], approved, and took the pepper pot as a keepsake."
  hot_dare       | :trattoria     | none       | :beard     | :strangers  | :all_year | "[best_man] bet [groom] that he could unscrew a pepper mill with his chin, and won."
  last_bun       | :bakery        | none       | :coat      | :strangers  | :all_year | "[sister] fought a stranger for the last floury bap, and wore the victory home."
  split_bag      | :bakery        | none       | :basket    | :new_love   | :all_year | "[groom] brought [bride] flour instead of flowers, having practised the joke, and the bag split."
  recipe         | :bakery        | none       | :tin       | :strangers  | :all_year | "[gran] went behind the counter, uninvited, to show the baker what he was doing wrong."
  pillows        | :hotel         | none       | :suitcase  | :new_love   | :all_year | "[bride] and [groom] settled who had the window side with pillows, and packed the evidence."
  boa            | :hotel         | none       | :hat       | :strangers  | :all_year | "[aunt] won the tango cup, and a good deal of the runner-up's boa."
  quilt          | :hotel         | none       | :camera    | :strangers  | :all_year | "[sister] was hired to photograph the bridal suite, and put her tripod through the eiderdown."
  evening_class  | :school        | none       | :glove     | :strangers  | :all_year | "[bride] wiped the board after Beginners' Italian, and with it the only sentence that she had understood."
  lines          | :school        | none       | :trombone  | :strangers  | :all_year | "[best_man]'s band rehearsed in Class 3, and he muted the trombone with the board rubber."
  sums           | :school        | none       | :vicar     | :strangers  | :all_year | "The vicar drew eternity on the blackboard for the infants, and ran out of board."
  plank          | :boathouse     | none       | :toolbox   | :new_love   | :all_year | "[father] gave [groom] a plank to saw, and learned all that he needed to know."
  canoe          | :boathouse     | none       | :cap       | :strangers  | :all_year | "[grandad] sanded his canoe for the eleventh year, rather than find out if it floated."
  oar            | :boathouse     | none       | :sewing    | :strangers  | :all_year | "[mother] swept up after [father]'s dinghy, and stuffed a pincushion with the only part that worked."
  smuts          | :railway       | none       | :umbrella  | :strangers  | :all_year | "[father] took [mother] to see the last steam train, and she put her umbrella up against it."
  footplate      | :railway       | none       | :atlas     | :new_love   | :all_year | "[groom] leaned out of the steam special to check it against the road atlas, just before the tunnel."
  excursion      | :railway       | none       | :scarf     | :strangers  | :all_year | "[bride] and [groom] got smuts in their eyes from the same engine, and so did not see each other."
  fairy          | :theatre       | none       | :coat      | :strangers  | :december | "The Good Fairy's wand went off early, over Row F, and [sister] took most of the wish."
  volunteer      | :theatre       | none       | :shoes     | :new_love   | :all_year | "The conjuror made [groom] vanish in a puff of glitter, and [bride] was surprised how much she minded."
  cannon         | :theatre       | none       | :postbag   | :strangers  | :december | "The postman brought a parcel to the stage door, and took a bow in the transformation scene."

  // The borrowed jacket.
  three_buses    | :bus_shelter   | :jacket    | :cardigan  | :together   | :all_year | "The jacket still smelled of [late father], and [bride] held on to [groom] while three buses went by."
  button         | :tea_rooms     | :jacket    | :handbag   | :together   | :all_year | "[gran] cut a loose button off the borrowed jacket, and put it in her handbag, where buttons go."
  sleeves        | :dressmaker    | :jacket    | :sewing    | :together   | :all_year | "[mother] took up the jacket's sleeves for [groom], but could not bring herself to cut anything off."
  quiz           | :pub           | :jacket    | :dog       | :together   | :all_year | "[dog] slept through the quiz on the borrowed jacket, and was the only one of the team not blamed."
  shopping_list  | :library       | :jacket    | :book      | :together   | :all_year | "[groom] found [late father]'s last shopping list in the jacket, and [bride] put it in with the poems."
  cloakroom      | :ballroom      | :jacket    | :hat       | :together   | :all_year | "The cloakroom hung the borrowed jacket on top of [aunt]'s hat, and she knew it at once."
  seed_packet    | :allotments    | :jacket    | :geranium  | :together   | :all_year | "[groom] sowed what he found in the jacket's pocket, and up came [late father]'s geraniums."

  // What the couple wear and carry.
  one_scarf      | :cinema        | :scarf     | :cardigan  | :together   | :winter   | "The heating failed, and [bride] and [groom] sat through the whole film in one scarf."
  towed          | :rink          | :scarf     | :glove     | :together   | :all_year | "[bride] towed [groom] round the ice by his scarf, and let go only once."
  stitches       | :vet           | :scarf     | :cat       | :together   | :all_year | "[groom] brought [neighbour]'s cat in wrapped in his scarf, and was the one who needed stitches."
  boat_train     | :railway       | :scarf     | :letter    | :sailing    | :all_year | "[groom] leaned from the boat train, scarf flying, and [bride] forgot to let go of her letter."
  boil_wash      | :launderette   | :cardigan  | :blanket   | :together   | :all_year | "[bride] boiled her cardigan with the picnic blanket, and [groom] said he had always liked it short."
  x_ray          | :infirmary     | :cardigan  | :cap       | :together   | :all_year | "[bride] made her cardigan a pillow for [grandad], who would not take his cap off for the X-ray."
  only_looking   | :dogs_home     | :cardigan  | :dog       | :adoption   | :all_year | "They had only come to look, but [dog] went home buttoned into [bride]'s cardigan."
  kite_tail      | :hill          | :cardigan  | :kite      | :together   | :all_year | "The kite wanted more tail, so [bride] lent it her cardigan, which saw three counties."
  never_cries    | :cinema        | :hanky     | :handbag   | :together   | :all_year | "[gran] said that she never cried at films, and kept [groom]'s handkerchief for a week."
  polish         | :barber        | :hanky     | :cap       | :together   | :all_year | "[grandad] showed [groom] how to shine a bald head with a handkerchief, for later."
  wrong_woman    | :ferry         | :hanky     | :glove     | :homecoming | :all_year | "[groom] came home from sea waving his handkerchief at the wrong woman, until [bride] took it off him."
  ghost          | :museum        | :hanky     | :camera    | :together   | :all_year | "[groom] lent [sister] his handkerchief for her lens, and the ghost in all her pictures went away."
  wintered       | :lost_property | :glove     | :umbrella  | :together   | :spring   | "[bride]'s left glove turned up inside [mother]'s umbrella, where it had nested."
  high_wind      | :bridge        | :glove     | :ring_box  | :proposal   | :all_year | "[groom] proposed into a high wind, and [bride] had her glove off before he could repeat it."
  potting        | :allotments    | :glove     | :geranium  | :together   | :all_year | "[bride] potted a geranium in her good gloves, while [groom] read out the instructions for leeks."
  shop_cake      | :bakery        | :glove     | :tin       | :together   | :all_year | "[bride] passed off a shop cake as her own, and [gran] found the receipt, and a glove, in the tin."
  lashed         | :market        | :basket    | :ribbon    | :together   | :all_year | "[bride] tied her basket back on with blue ribbon, and [groom], knowing her, bought the reel."
  one_more       | :library       | :basket    | :book      | :together   | :all_year | "[bride] cycled over to return the poems, read one more on the steps, and took them home again."
  not_broken     | :garage        | :basket    | :toolbox   | :together   | :all_year | "[father] mended [bride]'s bicycle, which was not broken, because he wanted to ask about [groom]."
  a_lift         | :bridge        | :basket    | :coat      | :together   | :all_year | "[bride] gave [sister] a lift in the bicycle basket, and they very nearly got across."
  carried        | :ford          | :shoes     | :van       | :together   | :all_year | "[groom] carried [bride] over the ford in his dancing shoes, and dried them on the van's heater."
  heel           | :garage        | :shoes     | :toolbox   | :together   | :all_year | "[groom] nailed his own heel back on from the red toolbox, and has clicked ever since."
  encore         | :bandstand     | :shoes     | :dog       | :together   | :all_year | "[bride] and [groom] danced on after the band had gone, with [dog] attached to one shoe."
  begged_back    | :post_office   | :letter    | :postbag   | :together   | :all_year | "[bride] put the letter in the box, then waited two hours for the postman and begged it back."
  marshes        | :garage        | :letter    | :atlas     | :together   | :all_year | "While the tank filled, [bride] hid the letter in the road atlas, which [groom] would never consult."
  waltz_sleeve   | :record_shop   | :letter    | :record    | :together   | :all_year | "[bride] slid the letter into a waltz when [groom] came in, and then had to buy the waltz."
  all_night      | :infirmary     | :book      | :handbag   | :together   | :all_year | "[bride] read poems to [gran] all one night, and [gran] shut them in her handbag to make her stop."
  four_pages     | :bridge        | :book      | :letter    | :together   | :all_year | "[bride] leaned on the poems to write [groom] four pages, and then said it to his face instead."
  two_verses     | :parish_hall   | :book      | :hymn_book | :together   | :all_year | "The poems got stacked with the hymn books, and one alto was two verses in before she blushed."
  oars           | :boathouse     | :book      | :blanket   | :together   | :summer   | "[groom] read the poems to [bride] under the picnic blanket, and neither noticed the oars leave."

  // Her family's things.
  poured         | :cemetery      | :umbrella  | :hanky     | :funeral    | :all_year | "It poured for [late father]'s funeral, and [groom]'s handkerchief went round and round under one umbrella."
  shelf          | :lost_property | :umbrella  | :suitcase  | :together   | :all_year | "[mother]'s umbrella shared a shelf with a brown suitcase, and she had not the heart to part them."
  muffled        | :bandstand     | :umbrella  | :trombone  | :together   | :summer   | "[mother] held her umbrella over the trombone for the whole of [best_man]'s solo, though it was not raining."
  pencilled      | :bus_shelter   | :umbrella  | :vicar     | :unengaged  | :all_year | "[mother] shared her umbrella with the vicar, and had a date pencilled in before anyone had proposed."
  darning        | :dressmaker    | :sewing    | :veil      | :engaged    | :all_year | "[mother] darned her own veil for [bride], and told her which parts of marriage to ignore."
  intentions     | :common        | :sewing    | :tent      | :unengaged  | :summer   | "[mother] patched the tent with [groom] inside it, and asked him his intentions through the canvas."
  that_blue      | :market        | :sewing    | :ribbon    | :together   | :all_year | "[mother] tipped out her sewing box on the ribbon stall, to match a blue that she had only dreamed."
  horse          | :theatre       | :sewing    | :vicar     | :together   | :december | "[mother] sewed the vicar into the front of the pantomime horse, and went home with the scissors."
  overboard      | :ferry         | :hat       | :dog       | :together   | :all_year | "[aunt]'s hat blew overboard, and it is still the only thing that [dog] has ever fetched."
  cutting        | :glasshouse    | :hat       | :geranium  | :together   | :all_year | "[aunt] wished the attendant good day, with a geranium cutting under her hat."
  best_hat       | :common        | :hat       | :bunting   | :together   | :summer   | "[aunt] won Best Hat at the fête, and left with nine yards of bunting caught in it."
  eleven         | :hotel         | :hat       | :camera    | :together   | :all_year | "[sister] took eleven pictures of the family at lunch, and all of them were of [aunt]'s hat."
  step_back      | :bandstand     | :camera    | :hat       | :together   | :all_year | "[sister] stepped back to get everyone in, and sat down, camera and all, on [aunt]'s hat."
  smuggled       | :jeweller      | :camera    | :ring_box  | :plotting   | :all_year | "[sister] hid the ring box in her camera bag for [groom], and kept the secret for nearly an hour."
  laughing       | :glasshouse    | :camera    | :umbrella  | :mourning   | :all_year | "[sister] caught [mother] with her umbrella up indoors, laughing, as [late father] used to make her."
  upright        | :rink          | :camera    | :scarf     | :together   | :all_year | "[sister] got the only picture of [groom] upright, then put the camera down on his scarf and went to help."
  chip_paper     | :chip_shop     | :coat      | :letter    | :together   | :all_year | "With [absent groom] at sea, [bride] sat in [sister]'s duffel coat and wrote to him on the chip paper."
  eclipse        | :observatory   | :coat      | :camera    | :together   | :all_year | "[sister] put her duffel coat over her head and the camera to get the eclipse, and had one of her own."
  first_swim     | :lido          | :coat      | :blanket   | :together   | :spring   | "[sister] came to the first swim of the year in a duffel coat, and sat it out on the picnic blanket."
  stuck_out      | :vet           | :coat      | :dog       | :together   | :all_year | "[dog] hid in [sister]'s duffel coat, and the vet agreed to examine whatever stuck out."
  brave          | :infirmary     | :rabbit    | :sewing    | :together   | :all_year | "[mother] sewed the rabbit's ear on in Casualty, because [niece] would not hear of anywhere else."
  australia      | :post_office   | :rabbit    | :postbag   | :together   | :all_year | "[niece] posted her rabbit to Australia, and the postman had him back by teatime."
  rehearsal      | :dressmaker    | :rabbit    | :veil      | :engaged    | :all_year | "[niece] married her rabbit in the old veil, while the grown-ups were discussing hems."
  wolf           | :theatre       | :rabbit    | :coat      | :together   | :december | "[niece] and the rabbit watched the pantomime wolf from inside [sister]'s duffel coat."
  sawn_off       | :flat          | :toolbox   | :sofa      | :moving_day | :all_year | "On moving day [groom] sawed the legs off the sofa, and then [bride] found that the door opened wider."
  silence        | :hill          | :toolbox   | :kite      | :together   | :all_year | "[father] and [groom] built a kite out of the toolbox in total silence, and came down friends."
  same_thumb     | :parish_hall   | :toolbox   | :bunting   | :together   | :all_year | "[bride] put up the bunting with [late father]'s hammer, and hit the same thumb that he always did."
  one_note       | :school        | :toolbox   | :piano     | :together   | :all_year | "[groom] went into the piano with the toolbox to cure one note, and cured a different one."

  // His family's things, and his best man's.
  own_ring       | :jeweller      | :handbag   | :ring_box  | :plotting   | :all_year | "[gran] took her own ring out of her handbag, and told [groom] that it would want a box, and soon."
  scones         | :tea_rooms     | :handbag   | :tin       | :together   | :all_year | "[gran] moved six scones from the stand to her handbag to her cake tin, while discussing honesty."
  egypt          | :museum        | :handbag   | :rabbit    | :together   | :all_year | "[niece]'s rabbit was afraid of the mummy, and saw the rest of Egypt from [gran]'s handbag."
  results        | :cemetery      | :handbag   | :hanky     | :together   | :all_year | "[gran] got the football results out of her bag and read them to [late grandad], while [groom] blew his nose."
  damages        | :common        | :tin       | :bunting   | :together   | :summer   | "[gran]'s sponge came second of two, and she took the bunting home in the tin as damages."
  swap           | :allotments    | :tin       | :toolbox   | :together   | :all_year | "[gran] swapped [father] a seed cake for a jar of screws, and each felt sorry for the other."
  trusted        | :bus_shelter   | :tin       | :coat      | :together   | :all_year | "[sister] was trusted with [gran]'s cake tin until the bus came, and got on with crumbs in her hood."
  to_be_sure     | :pub           | :tin       | :beard     | :together   | :all_year | "[best_man] put his whole face in [gran]'s cake tin, to be sure that it was empty."
  applause       | :pub           | :cap       | :trombone  | :together   | :all_year | "[grandad] hung his cap over the end of [best_man]'s trombone, and the room applauded."
  look_sorry     | :ballroom      | :cap       | :shoes     | :together   | :all_year | "[grandad] buffed [groom]'s shoes with his cap, and told him to count and look sorry."
  warm_chips     | :chip_shop     | :cap       | :basket    | :together   | :all_year | "[grandad] put his cap over the chips in [bride]'s basket, to keep them warm as far as home."
  wrong_end      | :pub           | :trombone  | :beard     | :together   | :all_year | "[best_man] bet that he could play the trombone from the wrong end, and it took two to free the beard."
  quiet_part     | :school        | :trombone  | :piano     | :together   | :all_year | "[best_man] emptied his trombone into the upright piano, in the quiet part of the concert."
  foxtrot        | :ballroom      | :trombone  | :shoes     | :together   | :all_year | "[best_man] lost his slide in the foxtrot, and [groom] kicked it back without losing count."
  trim           | :barber        | :beard     | :hanky     | :together   | :all_year | "[best_man] wept through a half-inch trim, and [groom] lent him the handkerchief."
  dame           | :theatre       | :beard     | :sewing    | :together   | :december | "[best_man] played the Dame in his own beard, and [mother] combed out the sequins for her sewing box."
  tasting        | :bakery        | :beard     | :tin       | :engaged    | :all_year | "[best_man] tasted nine wedding cakes, and [gran] brushed a tenth out of his beard into her tin."
  pavement       | :flat          | :van       | :sofa      | :moving_day | :all_year | "[best_man]'s van moved them in, and they ate their first supper on the sofa, on the pavement."
  a_road         | :ford          | :van       | :atlas     | :together   | :all_year | "The van began to float, and [groom] went on saying that the atlas showed a road."
  raced          | :railway       | :van       | :suitcase  | :together   | :all_year | "[best_man] raced [aunt] to her train in the van, and drove proudly home with the suitcase."
  this_far       | :common        | :van       | :tent      | :together   | :all_year | "[bride] and [groom] meant to camp by the sea, but the van got this far, so they did it here."

  // Animals and officials.
  lot_forty      | :auction       | :dog       | :sofa      | :at_home    | :all_year | "[dog] got on to Lot 40 and would not get off, so they had to bid for the sofa."
  caught         | :post_office   | :dog       | :postbag   | :together   | :all_year | "[dog] finally caught the postman and, having no further plan, leaned on him."
  a_vote         | :barber        | :dog       | :beard     | :together   | :all_year | "[best_man] came in to lose the beard, but [dog] licked it, and he took that as a vote."
  two_laps       | :lido          | :dog       | :rabbit    | :together   | :summer   | "[niece] let her rabbit ride [dog] twice round the paddling pool, against the by-laws."
  second_post    | :post_office   | :cat       | :postbag   | :together   | :all_year | "[neighbour]'s cat did the whole second delivery from inside the postman's bag."
  bishop         | :vicarage      | :cat       | :hymn_book | :together   | :all_year | "[neighbour]'s cat was found asleep on the hymn books, leading a second life under the name of [cat]."
  lagoon         | :next_door     | :cat       | :jigsaw    | :together   | :all_year | "[neighbour] had all of Venice done except the sky when her cat lay down in the lagoon."
  warm_wash      | :launderette   | :cat       | :cardigan  | :together   | :all_year | "[bride] lifted [neighbour]'s cat out of the warm washing, and her cardigan came too."
  final_warning  | :next_door     | :postbag   | :book      | :together   | :all_year | "The postman left a final warning about the poems with [neighbour], and [bride] used it to mark her place."
  storm          | :bus_shelter   | :postbag   | :umbrella  | :together   | :all_year | "The postman sat out a storm under [mother]'s umbrella, and told her what was in everything."
  acceptances    | :flat          | :postbag   | :ribbon    | :engaged    | :all_year | "The postman brought sixty acceptances to forty invitations, and [bride] tied them up in blue ribbon."
  elbow          | :parish_hall   | :vicar     | :tin       | :together   | :all_year | "The vicar reached into [gran]'s cake tin up to the elbow, and was seen."
  at_speed       | :rink          | :vicar     | :glove     | :together   | :all_year | "The vicar came off the ice at speed, blessing people, and [bride] caught him by the sleeve."
  passing        | :cemetery      | :vicar     | :geranium  | :mourning   | :all_year | "The vicar was found watering a geranium for [late father], and said that he was only passing."

  // Things that go round the whole town.
  comet          | :observatory   | :blanket   | :scarf     | :together   | :winter   | "It was too cloudy for the comet, but [bride] and [groom] shared the blanket and the scarf until two, in case."
  road_test      | :garage        | :blanket   | :van       | :together   | :all_year | "[best_man]'s van passed its test with the picnic blanket spread over the hole in the floor."
  frost          | :allotments    | :blanket   | :geranium  | :together   | :winter   | "[father] tucked the picnic blanket round his geraniums before the frost, and said goodnight to them."
  waved          | :auction       | :blanket   | :piano     | :at_home    | :all_year | "[groom] waved to [bride] at the wrong moment, and they wheeled the piano home under the picnic blanket."
  last_piece     | :flat          | :sofa      | :jigsaw    | :at_home    | :all_year | "[bride] found the last piece of Venice down the sofa, and put it where [groom] would find it."
  stolen         | :next_door     | :sofa      | :cat       | :at_home    | :all_year | "[neighbour] minded the sofa while they painted, and her cat has regarded it as stolen ever since."
  murdered       | :parish_hall   | :sofa      | :vicar     | :at_home    | :all_year | "They lent the sofa to the drama society, and the vicar was murdered on it four nights running."
  one_mile       | :hotel         | :suitcase  | :shoes     | :together   | :all_year | "[bride] and [groom] ran away for the weekend, one mile, with nothing in the suitcase but dancing shoes."
  tax_returns    | :dressmaker    | :suitcase  | :veil      | :engaged    | :all_year | "[mother] opened the brown suitcase, and there, under the tax returns, was her veil."
  not_that_one   | :record_shop   | :suitcase  | :record    | :mourning   | :all_year | "[mother] brought a suitcase of [late father]'s records to sell, and took the waltz home again."
  fog            | :railway       | :suitcase  | :jigsaw    | :together   | :winter   | "Fog stopped the trains, so [bride] and [groom] did a jigsaw of Venice on the suitcase instead of going."
  lost_pages     | :hill          | :atlas     | :kite      | :together   | :all_year | "[groom] made a kite from those pages of the atlas that he had already been lost in."
  honeymoon      | :tea_rooms     | :atlas     | :umbrella  | :together   | :all_year | "[mother] traced her honeymoon across the atlas with her umbrella, and left out a page."
  jacked_up      | :garage        | :atlas     | :van       | :together   | :all_year | "[best_man] propped the van up on the road atlas, and said that it had never been so far north."
  both           | :library       | :atlas     | :book      | :together   | :all_year | "[groom] tried to hand in the road atlas in place of the poems, and was sent away with both."
  news           | :cemetery      | :geranium  | :glove     | :mourning   | :all_year | "[bride] took a geranium to see [late father], and told him all the news with her gloves on."
  fortnight      | :next_door     | :geranium  | :cat       | :together   | :all_year | "[neighbour] minded the geranium for a fortnight, and her cat slept in it for the same period."
  buyer          | :market        | :geranium  | :basket    | :together   | :all_year | "[bride] tried to sell the geranium, disliked the buyer, and rode home with it in her basket."
  short_leg      | :school        | :hymn_book | :piano     | :together   | :all_year | "A hymn book went under the short leg of the piano, and everything sounded more hopeful."
  dropped        | :vicarage      | :hymn_book | :vicar     | :engaged    | :all_year | "[bride] and [groom] chose their hymns by dropping the book, and the vicar caught it twice."
  carols         | :chip_shop     | :hymn_book | :scarf     | :together   | :december | "The carol singers ate off their hymn books, and [groom] wiped the vinegar off his with his scarf."
  ninth_bar      | :flat          | :record    | :shoes     | :at_home    | :all_year | "[bride] and [groom] learned to waltz from one scratched record, and still repeat the ninth bar."
  lisbon         | :tea_rooms     | :record    | :hat       | :together   | :all_year | "[aunt] fanned her hat with the record sleeve, and told [bride] about the man in Lisbon."
  on_his_feet    | :ballroom      | :record    | :cardigan  | :together   | :all_year | "[father] had them put on the waltz, and [bride] stood on his feet as if she were six."
  pear_tree      | :vicarage      | :kite      | :vicar     | :together   | :all_year | "The kite came down in the vicar's pear tree, and he asked if he might have a go."
  so_sorry       | :common        | :kite      | :tent      | :together   | :all_year | "[groom] landed the kite on a stranger's tent, and was so sorry that he bought it."
  better_leeks   | :allotments    | :kite      | :cap       | :together   | :all_year | "The kite took off [grandad]'s cap, and put it down two plots away, among better leeks."
  no_prize       | :school        | :ribbon    | :rabbit    | :together   | :summer   | "[niece] won nothing at the fête, so [bride] cut a yard of blue ribbon and decorated the rabbit."
  regatta        | :boathouse     | :ribbon    | :trombone  | :together   | :summer   | "[best_man] opened the regatta an hour early, by putting his trombone slide through the ribbon."
  rattle         | :tea_rooms     | :ribbon    | :jigsaw    | :together   | :all_year | "[groom] promised [bride] Venice, and it came tied in blue ribbon, in a thousand pieces."
  dryer          | :launderette   | :tent      | :scarf     | :together   | :all_year | "The tent put itself up in the big dryer, and [groom] went in after it, paying out his scarf."
  by_feel        | :hill          | :tent      | :ring_box  | :proposal   | :all_year | "[groom] proposed in the tent just after it fell down, and [bride] found the ring by feel."
  triangles      | :parish_hall   | :tent      | :bunting   | :together   | :all_year | "The tent was past saving, so [aunt] cut it into triangles and called it bunting."
  handed_in      | :lost_property | :tent      | :suitcase  | :together   | :all_year | "[bride] handed the tent in, hoping to be rid of it, and got it back with a suitcase as a reward."
  till_closing   | :pub           | :piano     | :hymn_book | :together   | :all_year | "[gran] lifted the lid of the piano, took out a hymn book and a bottle, and played till closing."
  runaway        | :bridge        | :piano     | :van       | :together   | :all_year | "The piano got away on the crown of the bridge, and was stopped, with a chord, by [best_man]'s van."
  second_act     | :theatre       | :piano     | :cat       | :together   | :all_year | "The piano played by itself all through the second act, until [neighbour] called her cat."
  welcome        | :railway       | :bunting   | :suitcase  | :homecoming | :all_year | "[bride] hung the platform with bunting for [groom]'s return, and most of it left on his suitcase."
  winner         | :boathouse     | :bunting   | :basket    | :together   | :summer   | "[bride] cycled through the regatta bunting, and was declared the winner."
  costume        | :lido          | :bunting   | :sewing    | :together   | :summer   | "[mother] ran up some trunks out of bunting for [groom], who had forgotten his on purpose."
  the_sky        | :infirmary     | :jigsaw    | :cardigan  | :together   | :all_year | "[bride] and [ailing father] did the sky together on the ward, and she kept one piece in her cardigan."
  gondola        | :auction       | :jigsaw    | :record    | :together   | :all_year | "[groom] swapped Venice, less one gondola, for a waltz with a scratch in it."
  own_piece      | :hotel         | :jigsaw    | :handbag   | :together   | :all_year | "[gran] finished the jigsaw in the lounge with a piece that she had brought in her handbag."
}

// The people in each scene, counting those whose things carry the speck in and out.
const casts: List<List<Mention>> = Scene.all.map(scene => {
  mentions("{scene.from?.ride else ""} {scene.memory} {scene.to.ride}")
})

pub fn Scene.involves(self, role: Role) -> Bool {
  casts[Int(self)].any(mention => mention.role == role)
}

// The memory has the right date for its occasion, and everyone in it is where it says they are.
pub spec fn Scene.is_true_in(self, family: Family, month: Month) -> Bool {
  @occasion.is_true_in(family, month) and every mention in casts[Int(self)] {
    family.bears_out(mention.role, mention.whereabouts, month)
  }
}

// A memory stays true if those in it are still born before it.
pub proof fn outlasts_births(
  scene: Scene,
  month: Month,
  real: Family,
  family: Family,
  births: Births,
) {
  require scene.is_true_in(family, month)
  require real.repeats(family, 0, births) and real.wedding == family.wedding
  require every role: Role {
    if births.has(role) and scene.involves(role) { real.lives[Int(role)].born < month }
  }

  claim scene.is_true_in(real, month)
}

// Whether this could have happened to the family in that month.
pub fn Scene.fits(self, family: Family, month: Month) -> Bool {
  claim if result { @is_true_in(family, month) }

  (first, last) = @occasion.span(family)
  first <= month <= last and @season.includes(month) and are_true(casts[Int(self)], family, month)
}
