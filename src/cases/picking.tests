// Picking a name for the next wave to translate.
import server/scenarios
import ../transcripts { check_transcript }

with scenarios

test "translate takes a place that has a name" {
  check_transcript(3, """
    > translate
    Type translate and a place, as in translate 3.

    > translate 1
    That place has no name yet.

    > translate 16
    There's no such place. Type map to see their numbers and names.

    > translate Goat Hill
    There's no such place. Type map to see their numbers and names.

    > survey

    > settle
    YEAR 94. The Uti come as pilgrims, and settle the whole island. They keep to
    themselves, and find a meaning in everything.

    The West End
    1.  Burnt Beard Point > Pupipoi (borrowed)
    2.  Bridge Creek > Palikali (borrowed) > Walu Palikali ('creek' added again)
    3.  Lucky Pig Landing > Lupilana (borrowed) > Lupi Lana (mistaken for their
        own 'faithful sheep')
    4.  Angry Brother Hill > Apahila (borrowed) > Epa Ila (mistaken for their own
        'lamp witch')
    5.  Thunder Hill > Funahila (borrowed) > Fu Nila (mistaken for their own 'gull
        soldier')

    The Midlands
    6.  Fiddle Point > Fitepoi (borrowed) > Fete Pomi (mistaken for their own
        'fool plough')
    7.  Lower Crow Hill > Kalohila (borrowed) > Kalo Ila (mistaken for their own
        'lamp net')
    8.  Upper Crow Hill > Kalohila (borrowed) > Nene Kalohila ('hill' added again)
    9.  Lost Boot Creek > Lopukali (borrowed) > Lo Pali (mistaken for their own
        'map midnight')
    10. Tear Landing > Tilalana (borrowed)

    The East End
    11. Mule Marsh > Mulamala (borrowed) > Nula Malo (mistaken for their own 'blue
        shepherd')
    12. Sleepy Doctor Hill > Fatohila (borrowed) > Nene Fatohila ('hill' added
        again)
    13. Little Salt Creek > Falakali (borrowed) > Folo Kalo (mistaken for their
        own 'net rope')
    14. Early Baby Landing > Ipalana (borrowed) > Epa Lana (mistaken for their own
        'faithful witch')
    15. Great Salt Creek > Falakali (borrowed) > Walu Falakali ('creek' added
        again)

    Type settle for another wave, or guide to visit centuries later.
    """)
}

test "none of a shared name is picked if one of its places is refused" {
  check_transcript(3, """
    > name Lima

    > name a

    > name a

    > name a

    > name a

    > name Lima

    > survey

    > word lima lima

    > sounds l m n r t i a

    > translate 1
    The next wave will translate no. 1, Lima.

    > settle raiders
    YEAR 90. The Lata come as raiders, and settle the whole island. They ask each
    name once, of someone who is running away.

    The West End
    1.  Lima > Lima (translated: 'lima')
    2.  Priest Creek > Tiritiri (borrowed) > Natati-Tiritiri ('creek' added again)
    3.  Pig Landing > Titilani (borrowed)
    4.  Quarrel Hill > Timatili (borrowed) > Tima-Tili (mistaken for their own
        'doctor poet')
    5.  Thunder Hill > Tinitili (borrowed)

    The Midlands
    6.  Lima > Lima (borrowed)
    7.  Thief Hill > Timitili (borrowed) > Ariti-Timitili ('hill' added again)
    8.  Spoon Hill > Tititili (borrowed)
    9.  Lost Boot Creek > Lamitiri (borrowed) > Natati-Lamitiri ('creek' added
        again)
    10. Sad Cook Landing > Tatilani (borrowed) > Tati-Lani (mistaken for their own
        'midnight grandmother')

    The East End
    11. Mule Marsh > Milimari (borrowed) > Mamimi-Milimari ('marsh' added again)
    12. Moon Hill > Minitili (borrowed) > Ariti-Minitili ('hill' added again)
    13. Kettle Creek > Tititiri (borrowed) > Titi-Tiri (mistaken for their own
        'gold soldier')
    14. Baby Landing > Mamilani (borrowed) > Mami-Lani (mistaken for their own
        'midnight map')
    15. Bitter Tea Creek > Mititiri (borrowed)

    Type settle for another wave, or guide to visit centuries later.

    > translate lima
    Nobody can translate no. 6, Lima, because it has a borrowed sound that the
    locals can't explain.

    > settle raiders
    YEAR 205. The Bibo come as raiders, and settle the West End and the East End.
    They ask each name once, of someone who is running away.

    The West End
    1.  Lima > Lima (borrowed) > Yo-Lima ('point' added)
    2.  Natati-Tiritiri > Natirtiri (borrowed)
    3.  Titilani > Titilani (borrowed)
    4.  Tima-Tili > Timatili (borrowed) > Bi-Timatili ('hill' added)
    5.  Tinitili > Tinitili (borrowed) > Ni-Tilit (mistaken for their own 'crown
        butter')

    The East End
    11. Mamimi-Milimari > Mamimari (borrowed) > Yan-Mamimari ('marsh' added again)
    12. Ariti-Minitili > Armintili (borrowed)
    13. Titi-Tiri > Tititiri (borrowed) > Lelu-Tititiri ('creek' added)
    14. Mami-Lani > Mamilani (borrowed) > Sanrim-Mamilani ('landing' added)
    15. Mititiri > Mititiri (borrowed) > Lelu-Mititiri ('creek' added again)

    Type settle for another wave, or guide to visit centuries later.
    """)
}

test "a place can be picked by its name, which they then don't keep for its sound" {
  check_transcript(38, """
    > name Goat Hill

    > survey

    > translate goat hill
    The next wave will translate no. 1, Goat Hill.

    > settle traders
    YEAR 151. The Moza come as traders, and settle the whole island. They pick up
    the local speech as quickly as the local debts.

    The West End
    1.  Goat Hill > Veba-Te (translated: 'goat hill')
    2.  Battle Marsh > Lash-Tan (translated: 'battle marsh')
    3.  Frog Creek > Chash-Lar (translated: 'frog creek')
    4.  Sad Cook Landing > Gisha-Bigiv-Ton (translated: 'sad cook landing')
    5.  Flag Hill > Tosh-Te (translated: 'flag hill')

    The Midlands
    6.  Bitter Tea Creek > Bitikorik (borrowed)
    7.  Tree Hill > Zizun-Te (translated: 'tree hill')
    8.  North Rum Landing > Zak-Kola-Ton (translated: 'north rum landing')
    9.  South Rum Landing > Ov-Kola-Ton (translated: 'south rum landing')
    10. Old Whale Point > Orbarboin (borrowed)

    The East End
    11. Upper Wind Hill > Uberbinshir (borrowed)
    12. Fat Otter Creek > Vaokorik (borrowed)
    13. Letter Landing > Leterlandin (borrowed)
    14. Egg Marsh > Shishu-Tan (translated: 'egg marsh')
    15. Lower Wind Hill > Loberbinshir (borrowed)

    Type settle for another wave, or guide to visit centuries later.

    > gazetteer 1
    1.  Veba-Te, a hill in the West End
        Year 1     Goat Hill. From the dredgers' log: "A goat has swum ashore from
                   the supply barge. It eats the survey flag."
        Year 151   Veba-Te. The Moza know the English for 'goat' and 'hill', and
                   translate it.
        In all: veba (Moza 'goat') + te (Moza 'hill').
    """)
}

test "a picked name isn't cut short, though its neighbour is" {
  check_transcript(6, """
    > survey

    > translate 2
    The next wave will translate no. 2, Otter Creek.

    > settle traders
    YEAR 177. The Moshe come as traders, and settle the whole island. They pick up
    the local speech as quickly as the local debts.

    The West End
    1.  Fiddle Point > Mov Zarev (translated: 'fiddle point')
    2.  Otter Creek > Lan Ruvchen (translated: 'otter creek')
    3.  Blue Creek > Creek (cut short) > Korik (borrowed)
    4.  Hope Hill > Mo Mola (translated: 'hope hill')
    5.  Sleepy Seal Landing > Mon Non Gash (translated: 'sleepy seal landing')

    The Midlands
    6.  Pig Landing > Mon Vimo (translated: 'pig landing')
    7.  Kiss Creek > Lan Dash (translated: 'kiss creek')
    8.  Lucky Pig Landing > Mon Vimo Charov (translated: 'lucky pig landing')
    9.  Moon Hill > Mo Nev (translated: 'moon hill')
    10. Gull Point > Mov Rega (translated: 'gull point')

    The East End
    11. North Crab Landing > Mon Zushu Dok (translated: 'north crab landing')
    12. South Crab Landing > Mon Zushu Rev (translated: 'south crab landing')
    13. Cheese Hill > Chishir (borrowed)
    14. Drum Marsh > Dekek Tuk (translated: 'drum marsh')
    15. Angry Eel Creek > Lan Vonze Sheba (translated: 'angry eel creek')

    Type settle for another wave, or guide to visit centuries later.

    > gazetteer 2
    2.  Lan Ruvchen, a creek in the West End
        Year 1     Otter Creek. From the dredgers' log: "An otter eats a fish at
                   you, slowly, without once looking away."
        Year 177   Lan Ruvchen. The Moshe know the English for 'otter' and
                   'creek', and translate it.
        In all: lan (Moshe 'creek') + ruvchen (Moshe 'otter').
    """)
}

test "a wave settles a picked place's district, and translates a mistaken name as it's now heard" {
  check_transcript(6, """
    > survey

    > settle pilgrims

    > translate Men Shi
    The next wave will translate no. 9, Men Shi.

    > settle farmers
    YEAR 291. The Zimshi come as farmers, and settle the whole island. They learn
    as much as can be learned over a fence.

    The West End
    1.  Mov Zarev > Mafazara (borrowed) > Afa-Zal (mistaken for their own 'blue
        feather')
    2.  Korik Chiv > Karika (borrowed) > Karika-Nush ('creek' added again)
    3.  Korik Lo > Karikala (borrowed) > Ka-Rila (mistaken for their own 'quarrel
        needle')
    4.  Tobo Shi > Tabashi (borrowed) > Tabashi-Lukhin ('hill' added)
    5.  Zo Zer Lano > Zazarlana (borrowed)

    The Midlands
    6.  Mon Vimo > Shumim-Halma (translated: 'pig landing')
    7.  Lan Dash > Shash-Nush (translated: 'kiss creek')
    8.  Lukbiklandin > Lubilandin (borrowed)
    9.  Men Shi > Ikhu-Kusha (translated: 'heron grandmother')
    10. Gurboin > Kurbain (borrowed) > Kurbain-Juz ('point' added again)

    The East End
    11. Kora Lano Dun > Karlanadun (borrowed)
    12. Mon Zushu Rev > Zush-Sir-Halma (translated: 'south crab landing')
    13. Mo Chishir > Matishir (borrowed) > Midi-Sir (mistaken for their own 'queen
        crab')
    14. Dekek Tuk > Zi-Khi (translated: 'drum marsh')
    15. Anirkorik > Anirkari (borrowed)

    Type settle for another wave, or guide to visit centuries later.

    > gazetteer 9
    9.  Ikhu-Kusha, a hill in the Midlands
        Year 1     Moon Hill. From the dredgers' log: "The doctor lies down for a
                   moment, and wakes to find the moon up and everyone gone."
        Year 177   Munshir. The Moshe don't know the English for 'hill', and keep
                   the sound.
                   Men Shi. The Moshe think that they hear their own men
                   'grandmother' and shi 'heron'.
        Year 291   Ikhu-Kusha. The Zimshi know the Moshe for 'heron' and
                   'grandmother', and translate it.
        In all: ikhu (Zimshi 'heron') + kusha (Zimshi 'grandmother').
    """)
}

test "picks add up, outlast a settle that's refused, and bind only one wave" {
  check_transcript(2, """
    > name Zeppelin Hill

    > translate 1
    The next wave will translate no. 1, Zeppelin Hill.

    > translate 1
    The next wave will translate no. 1, Zeppelin Hill.

    > settle raiders
    Nobody will come while the map has 14 blanks on it. Go on naming, or type
    survey.

    > survey

    > translate 10
    The next wave will translate no. 10, Salt Creek.

    > settle raiders
    YEAR 175. The Mogka come as raiders, and settle the whole island. They ask
    each name once, of someone who is running away.

    The West End
    1.  Zeppelin Hill > Mudim Ul (translated: 'zeppelin hill')
    2.  Midnight Landing > Midnalandin (borrowed)
    3.  Map Creek > Mabekerik (borrowed)
    4.  Heron Marsh > Heronmar (borrowed) > Heron Ar (mistaken for their own
        'battle')
    5.  Loud Frog Creek > Loferkerik (borrowed)

    The Midlands
    6.  Seal Landing > Silandin (borrowed)
    7.  Burnt Ladder Hill > Mudim Hegu Gin (translated: 'burnt ladder hill')
    8.  Angry Goose Marsh > Anrigusmar (borrowed)
    9.  Oar Landing > Orlandin (borrowed)
    10. Salt Creek > Nal Duthu (translated: 'salt creek')

    The East End
    11. Little Boot Creek > Budkerik (borrowed) > Budkerik Ed ('little' added, to
        tell it apart)
    12. Proud Cat Landing > Ig Seha Bim (translated: 'proud cat landing')
    13. Ghost Marsh > Gosmar (borrowed) > Nos Gosmar ('marsh' added again)
    14. Hope Hill > Hill (cut short) > Mudim (translated: 'hill')
    15. Great Boot Creek > Budkerik (borrowed) > Budkerik Vul ('great' added, to
        tell it apart)

    Type settle for another wave, or guide to visit centuries later.

    > settle raiders
    YEAR 342. The Tilir come as raiders, and settle the whole island. They ask
    each name once, of someone who is running away.

    The West End
    1.  Mudim Ul > Mudimul (borrowed)
    2.  Midnalandin > Midnalandin (borrowed) > Midnalandin-Yum ('landing' added
        again)
    3.  Mabekerik > Mabakari (borrowed)
    4.  Heron Ar > Haranar (borrowed) > Haranar-Zub ('marsh' added)
    5.  Loferkerik > Lafarkari (borrowed) > Lafarkari-Muyu ('creek' added again)

    The Midlands
    6.  Silandin > Silandin (borrowed) > Si-Raji (mistaken for their own 'song
        fool')
    7.  Mudim Hegu Gin > Mudhakukin (borrowed)
    8.  Anrigusmar > Anrikuzmar (borrowed) > Anrikuzmar-Zub ('marsh' added again)
    9.  Orlandin > Arlandin (borrowed)
    10. Nal Duthu > Naldufu (borrowed) > Na-Dufi (mistaken for their own 'battle
        thief')

    The East End
    11. Budkerik Ed > Budkarika (borrowed) > Budkarika-Muyu ('creek' added again)
    12. Ig Seha Bim > Isahabim (borrowed) > Isahabim-Yum ('landing' added again)
    13. Nos Gosmar > Nazkazmar (borrowed) > Na-Kuz-Mar (mistaken for their own
        'battle hen')
    14. Mudim > Bulshi (translated: 'hill')
    15. Budkerik Vul > Budkarika (borrowed)

    Type settle for another wave, or guide to visit centuries later.

    > gazetteer 1
    1.  Mudimul, a hill in the West End
        Year 1     Zeppelin Hill. From the dredgers' log: "The wind takes the
                   captain's hat, and it is last seen heading out to sea."
        Year 175   Mudim Ul. The Mogka know the English for 'zeppelin' and 'hill',
                   and translate it.
        Year 342   Mudimul. The Tilir don't know the Mogka for 'zeppelin', and
                   keep the sound.
        In all: mudim (Mogka 'hill') + ul (Mogka 'zeppelin').
    """)
}

test "a name picks a place in each district, and they translate the name that it has when they come" {
  check_transcript(3, """
    > name Haven

    > walk 6

    > name Haven

    > translate haven
    The next wave will translate no. 1, Haven.
    The next wave will translate no. 6, Haven.

    > walk 2

    > name Haven

    > survey

    > settle raiders
    YEAR 134. The Lowo come as raiders, and settle the whole island. They ask each
    name once, of someone who is running away.

    The West End
    1.  South Haven > Fupi Ola (translated: 'south haven')
    2.  North Haven > Hafena (borrowed) > Hafena Mono ('creek' added)
    3.  Lucky Pig Landing > Lupilana (borrowed) > Lupilana Wini ('landing' added
        again)
    4.  Brother Hill > Palohila (borrowed)
    5.  Burnt Ladder Hill > Pulahila (borrowed) > Pala Hilo (mistaken for their
        own 'whale pie')

    The Midlands
    6.  Haven > Ola (translated: 'haven')
    7.  Thief Hill > Fifahila (borrowed) > Fifahila Wu ('hill' added again)
    8.  Crow Hill > Kalohila (borrowed)
    9.  Boot Creek > Putakali (borrowed)
    10. Onion Landing > Onilana (borrowed) > Onilana Wini ('landing' added again)

    The East End
    11. Mule Marsh > Mulamala (borrowed) > Mulamala Ipi ('marsh' added again)
    12. Sleepy Doctor Hill > Fatohila (borrowed) > Fapo Hilo (mistaken for their
        own 'chair pie')
    13. Salt Creek > Falakali (borrowed)
    14. Baby Landing > Papilana (borrowed)
    15. Bitter Tea Creek > Pitikali (borrowed) > Pi Tuka (mistaken for their own
        'flag tear')

    Type settle for another wave, or guide to visit centuries later.

    > gazetteer 1
    1.  Fupi Ola, a point in the West End
        Year 1     Haven. From the dredgers' log: "The captain lights a signal
                   fire and leans in to see if it has caught. It has."
                   South Haven. It has the same name as no. 2. The dredgers add
                   'south', because it lies farther south.
        Year 134   Fupi Ola. The Lowo know the English for 'south' and 'haven',
                   and translate it.
        In all: fupi (Lowo 'south') + ola (Lowo 'haven').
    """)
}

test "a name made of a word that the player gave can be picked, even with an apostrophe" {
  check_transcript(6, """
    > name Goat
    You write it on the map: Goat.

    2.  A creek in the West End, 30 feet above the tide and 120 paces across. The
        ground is grey silt.
        An otter eats a fish at you, slowly, without once looking away.
          a) Otter Creek
          b) Fish Creek
          c) Fat Otter Creek

    > word goat 'amon
    The next wave will say 'amon for 'goat'.

    > survey
    The crew fan out with pencils.

    The West End
       1 point    Goat
       2 creek    Otter Creek
       3 creek    Ink Creek
       4 hill     Hope Hill
       5 landing  Sleepy Seal Landing
    The Midlands
       6 landing  Lucky Pig Landing
       7 creek    Kiss Creek
       8 landing  Pig Landing
       9 hill     Sleepy Doctor Hill
      10 point    Gull Point
    The East End
      11 landing  North Crab Landing
      12 landing  South Crab Landing
      13 hill     Cheese Hill
      14 marsh    Fog Marsh
      15 creek    Bucket Creek

    Every place has its name. Type settle to see who comes next.

    > translate 1
    The next wave will translate no. 1, Goat.

    > settle raiders
    YEAR 177. The Timi come as raiders, and settle the whole island. They ask each
    name once, of someone who is running away.

    The West End
    1.  Goat > 'Amon (translated: 'goat')
    2.  Otter Creek > Oterkorik (borrowed)
    3.  Ink Creek > Inkorik (borrowed) > Lan Inkorik ('creek' added again)
    4.  Hope Hill > Shoboshir (borrowed)
    5.  Sleepy Seal Landing > Zozirlandin (borrowed)

    The Midlands
    6.  Lucky Pig Landing > Lukbiklandin (borrowed)
    7.  Kiss Creek > Kishkorik (borrowed) > Kishu Ruk (mistaken for their own
        'beard silver')
    8.  Pig Landing > Biklandin (borrowed)
    9.  Sleepy Doctor Hill > Zodoktorshir (borrowed) > Zuto Torshu (mistaken for
        their own 'baby widow')
    10. Gull Point > Gurboin (borrowed)

    The East End
    11. North Crab Landing > Koralandin (borrowed)
    12. South Crab Landing > Koralandin (borrowed) > Kora Lano Dun (mistaken for
        their own 'honey sheep')
    13. Cheese Hill > Chishir (borrowed) > Mo Chishir ('hill' added again)
    14. Fog Marsh > Vokmar (borrowed) > Dekek Vokmar ('marsh' added again)
    15. Bucket Creek > Bukekorik (borrowed)

    Type settle for another wave, or guide to visit centuries later.

    > translate amon
    The next wave will translate no. 1, 'Amon.

    > word goat gafr
    The next wave will say gafr for 'goat'.

    > settle raiders
    YEAR 298. The Kikhar come as raiders, and settle the whole island. They ask
    each name once, of someone who is running away.

    The West End
    1.  'Amon > Gafr (translated: 'goat')
    2.  Oterkorik > Atarkari (borrowed) > Halma-Atarkari ('creek' added again)
    3.  Lan Inkorik > Laninkari (borrowed)
    4.  Shoboshir > Shabashir (borrowed)
    5.  Zozirlandin > Zazirlandin (borrowed) > Khi-Zazirlandin ('landing' added
        again)

    The Midlands
    6.  Lukbiklandin > Lubilandin (borrowed)
    7.  Kishu Ruk > Kishuruka (borrowed) > Halma-Kishuruka ('creek' added)
    8.  Biklandin > Bikalandin (borrowed) > Khi-Bikalandin ('landing' added again)
    9.  Zuto Torshu > Zutatarshu (borrowed) > Nush-Zutatarshu ('hill' added)
    10. Gurboin > Kurbain (borrowed)

    The East End
    11. Koralandin > Karalandin (borrowed)
    12. Kora Lano Dun > Karlanadun (borrowed)
    13. Mo Chishir > Matishir (borrowed) > Nush-Matishir ('hill' added again)
    14. Dekek Vokmar > Dafakamar (borrowed)
    15. Bukekorik > Bukakari (borrowed) > Halma-Bukakari ('creek' added again)

    Type settle for another wave, or guide to visit centuries later.

    > gazetteer 1
    1.  Gafr, a point in the West End
        Year 1     Goat. From the dredgers' log: "Somebody has a fiddle, and the
                   purser's widow dances until the tide takes the floor."
        Year 177   'Amon. The Timi know the English for 'goat', and translate it.
        Year 298   Gafr. The Kikhar know the Timi for 'goat', and translate it.
        In all: gafr (Kikhar 'goat').
    """)
}
