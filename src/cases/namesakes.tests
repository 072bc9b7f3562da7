// Telling apart places that have the same name.
import server/scenarios
import ../transcripts { check_transcript }

with scenarios

test "names that the player's words make the same are told apart with them" {
  check_transcript(22, """
    > name Goat Hill

    > name Cat Creek

    > word goat ka
    The next wave will say ka for 'goat'.

    > word hill ramon
    The next wave will say ramon for 'hill'.

    > word cat kar
    The next wave will say kar for 'cat'.

    > word creek amon
    The next wave will say amon for 'creek'.

    > word upper ar
    The next wave will say ar for 'upper'.

    > word lower nu
    The next wave will say nu for 'lower'.

    > order goat hill
    The next wave will write Goat Hill.

    > survey

    > settle traders
    YEAR 184. The Kolo come as traders, and settle the whole island. They pick up
    the local speech as quickly as the local debts.

    The West End
    1.  Goat Hill > Ka Ramon (translated: 'goat hill') > Ar Ka Ramon ('upper'
        added, to tell it apart)
    2.  Cat Creek > Kar Amon (translated: 'cat creek') > Nu Kar Amon ('lower'
        added, to tell it apart)
    3.  Sad Cook Landing > Thonal Mani Dathi (translated: 'sad cook landing')
    4.  Ring Creek > Pon Amon (translated: 'ring creek')
    5.  Quick Cheese Hill > Wipi Bis Ramon (translated: 'quick cheese hill')

    The Midlands
    6.  Sailor Creek > Basi Amon (translated: 'sailor creek')
    7.  Rum Landing > Non Dathi (translated: 'rum landing')
    8.  Smoke Point > Point (cut short) > Ther (translated: 'point')
    9.  Mud Creek > Rale Amon (translated: 'mud creek')
    10. Hat Hill > Veder Ramon (translated: 'hat hill')

    The East End
    11. Faithful Dog Point > Atho Gan Ther (translated: 'faithful dog point')
    12. Blue Creek > Nipa Amon (translated: 'blue creek')
    13. Hope Hill > Pod Ramon (translated: 'hope hill')
    14. Sleepy Seal Landing > Thothi Epad Dathi (translated: 'sleepy seal
        landing')
    15. Honey Hill > Theththan Ramon (translated: 'honey hill')

    Type settle for another wave, or guide to visit centuries later.

    > gazetteer 1
    1.  Ar Ka Ramon, a hill in the West End
        Year 1     Goat Hill. From the dredgers' log: "The doctor lies down for a
                   moment, and wakes to find the moon up and everyone gone."
        Year 184   Ka Ramon. The Kolo know the English for 'goat' and 'hill', and
                   translate it.
                   Ar Ka Ramon. It has the same name as no. 2. The Kolo add
                   'upper', because it stands higher.
        In all: ar (Kolo 'upper') + ka (Kolo 'goat') + ramon (Kolo 'hill').

    > gazetteer 2
    2.  Nu Kar Amon, a point in the West End
        Year 1     Cat Creek. From the dredgers' log: "You point out to sea with
                   your bread, and a gull accepts it."
        Year 184   Kar Amon. The Kolo know the English for 'cat' and 'creek', and
                   translate it.
                   Nu Kar Amon. It has the same name as no. 1. The Kolo add
                   'lower', because it lies lower.
        In all: nu (Kolo 'lower') + kar (Kolo 'cat') + amon (Kolo 'creek').
    """)
}

test "a name that has every comparison in it is told apart by its ground" {
  check_transcript(7, """
    > name Upper Lower Great Little North South East West
    You write it on the map: Upper Lower Great Little North South East West.

    2.  A landing in the West End, 10 feet above the tide and 160 paces across.
        The ground is red clay.
        You claim the island aloud. A crab disputes it, by the toe.
          a) Crab Landing
          b) Toe Landing
          c) Brave Crab Landing

    > name Upper Lower Great Little North South East West
    You write it on the map: Upper Lower Great Little North South East West.

    1.  Upper Lower Great Little North South East West is also the name of no. 2,
        so this one becomes Stony Upper Lower Great Little North South East West,
        because its ground is stony.

    2.  Upper Lower Great Little North South East West is also the name of no. 1,
        so this one becomes Red Upper Lower Great Little North South East West,
        because its ground is red.

    3.  A creek in the West End, 39 feet above the tide and 110 paces across. The
        ground is white with dredged chalk.
        You fill the kettle and make the island's first tea. The water is salt.
          a) Kettle Creek
          b) Salt Creek
          c) Bitter Tea Creek

    > gazetteer 2
    2.  Red Upper Lower Great Little North South East West, a landing in the West
        End
        Year 1     Upper Lower Great Little North South East West. From the
                   dredgers' log: "You claim the island aloud. A crab disputes it,
                   by the toe."
                   Red Upper Lower Great Little North South East West. It has the
                   same name as no. 1. The dredgers add 'red', because its ground
                   is red.
        In all: red (English 'red') + upper (English 'upper') + lower (English
        'lower') + great (English 'great') + little (English 'little') + north
        (English 'north') + south (English 'south') + east (English 'east') + west
        (English 'west').
    """)
}
