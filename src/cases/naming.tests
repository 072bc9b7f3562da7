// Naming places, and how a name is written.
import server/scenarios
import ../transcripts { check_transcript }

with scenarios

test "a suggestion's letter takes it only as a word by itself, before that same suggestion" {
  check_transcript(155, """
    > name Cold Whale Point
    You write it on the map: Cold Whale Point.

    2.  A creek in the West End, 36 feet above the tide and 350 paces across. The
        ground is already green with weed.
        An otter eats a fish at you, slowly, without once looking away.
          a) Otter Creek
          b) Fish Creek
          c) Fat Otter Creek

    > name b Fish Creek
    You write it on the map: Fish Creek.

    3.  A hill in the West End, 103 feet above the tide and 100 paces across. The
        ground is black harbour mud.
        The ship's boy buries an apple core and asks everyone to mind his tree.
          a) Apple Hill
          b) Tree Hill
          c) Hope Hill

    > name C. hope-hill.
    You write it on the map: Hope Hill.

    4.  A hill in the West End, 92 feet above the tide and 190 paces across. The
        ground is sandy.
        The wind takes the captain's hat, and it is last seen heading out to sea.
          a) Hat Hill
          b) Wind Hill
          c) Lost Hat Hill

    > name a Wind Hill
    You write it on the map: A Wind Hill.

    5.  A landing in the West End, 12 feet above the tide and 190 paces across.
        The ground is stony.
        A seal is asleep on the only good spot. It is poked with an oar, and keeps
        the oar.
          a) Seal Landing
          b) Oar Landing
          c) Sleepy Seal Landing

    > name Boar Landing
    You write it on the map: Boar Landing.

    6.  A point in the Midlands, 11 feet above the tide and 220 paces across. The
        ground is red clay.
        Somebody has a fiddle, and the purser's widow dances until the tide takes
        the floor.
          a) Fiddle Point
          b) Dance Point
          c) Merry Widow Point

    > map
    """)
}

test "a suggestion that's copied with its letter is recorded without it" {
  check_transcript(1, """
    > name b Tear Landing

    > name (c) Bold Gull Point

    > name a) Nowhere

    > gazetteer 1
    1.  Tear Landing, a landing in the West End
        Year 1     Tear Landing. From the dredgers' log: "The stores are opened.
                   Every crate holds onions, and the cook weeps."
    """)
}

test "a capital goes on the first letter, even after an apostrophe" {
  check_transcript(2, """
    > name 'arry's hill
    You write it on the map: 'Arry's Hill.

    2.  A landing in the West End, 10 feet above the tide and 220 paces across.
        The ground is sandy.
        The engineer's baby, due next month on the mainland, arrives here at
        midnight.
          a) Baby Landing
          b) Midnight Landing
          c) Early Baby Landing

    > name O'Brien

    > name Goat Hill

    > people 'ewa
    The next wave will be the 'Ewa.

    > word hill 'amon

    > translate 1
    Nobody can translate no. 1, 'Arry's Hill, because 'Arry's is taken for
    somebody's name.

    > translate 2
    Nobody can translate no. 2, O'Brien, because O'Brien is taken for somebody's
    name.

    > translate 3
    The next wave will translate no. 3, Goat Hill.

    > survey

    > settle raiders
    YEAR 176. The 'Ewa come as raiders, and settle the whole island. They ask each
    name once, of someone who is running away.

    The West End
    1.  'Arry's Hill > Arishil (borrowed)
    2.  O'Brien > Oberin (borrowed) > Obe Rim (mistaken for their own 'fiddle
        bottle')
    3.  Goat Hill > 'Amon Thofa (translated: 'goat hill')
    4.  Egg Marsh > Egmar (borrowed)
    5.  Song Creek > Sonkerik (borrowed) > Nal Sonkerik ('creek' added again)

    The Midlands
    6.  Seal Landing > Silandin (borrowed) > Ig Silandin ('landing' added again)
    7.  Burnt Ladder Hill > Burladerhil (borrowed)
    8.  Goose Marsh > Gusmar (borrowed) > Nos Gusmar ('marsh' added again)
    9.  Sleepy Seal Landing > Selsilandin (borrowed)
    10. Bitter Tea Creek > Bitikerik (borrowed) > Nal Bitikerik ('creek' added
        again)

    The East End
    11. Mud Creek > Mudkerik (borrowed) > Made Reg (mistaken for their own 'barrel
        bread')
    12. Rat Landing > Radlandin (borrowed)
    13. Ghost Marsh > Gosmar (borrowed) > Ko Sar (mistaken for their own 'wet
        mouse')
    14. Hope Hill > Hobehil (borrowed)
    15. Boot Creek > Budkerik (borrowed) > Nal Budkerik ('creek' added again)

    Type settle for another wave, or guide to visit centuries later.

    > translate 4
    Nobody can translate no. 4, Egmar, because it has a borrowed sound that the
    locals can't explain.

    > guide 3
    YEAR 476. Your guide, who is 'Ewa and has lived here always, raises an
    umbrella.

    3.  'Amon Thofa, a creek in the West End
        "'Amon Thofa is 'Ewa for 'goat hill'. In the seven-year drought, a hermit
        struck the ground with the Goat Hill, purely out of temper. Up came the
        water, and nobody has found out how to stop it. There used to be a
        plaque."

    For the truth, type gazetteer.
    """)
}
