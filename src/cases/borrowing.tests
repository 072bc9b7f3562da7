// What borrowing does to a name.
import server/scenarios
import ../transcripts { check_transcript }

with scenarios

test "a long name wears away" {
  check_transcript(2, """
    > name Mabel's Big Bad Old Red Hen Hill
    You write it on the map: Mabel's Big Bad Old Red Hen Hill.

    2.  A landing in the West End, 10 feet above the tide and 220 paces across.
        The ground is sandy.
        The engineer's baby, due next month on the mainland, arrives here at
        midnight.
          a) Baby Landing
          b) Midnight Landing
          c) Early Baby Landing

    > survey
    The crew fan out with pencils.

    The West End
       1 hill     Mabel's Big Bad Old Red Hen Hill
       2 landing  Midnight Landing
       3 creek    Map Creek
       4 marsh    Heron Marsh
       5 creek    Loud Frog Creek
    The Midlands
       6 landing  Seal Landing
       7 hill     Burnt Ladder Hill
       8 marsh    Angry Goose Marsh
       9 landing  Oar Landing
      10 creek    Salt Creek
    The East End
      11 creek    Little Boot Creek
      12 landing  Proud Cat Landing
      13 marsh    Ghost Marsh
      14 hill     Hope Hill
      15 creek    Great Boot Creek

    Every place has its name. Type settle to see who comes next.

    > settle raiders
    YEAR 172. The Mogka come as raiders, and settle the whole island. They ask
    each name once, of someone who is running away.

    The West End
    1.  Mabel's Big Bad Old Red Hen Hill > Mabighenhil (borrowed)
    2.  Midnight Landing > Midnalandin (borrowed)
    3.  Map Creek > Mabekerik (borrowed)
    4.  Heron Marsh > Heronmar (borrowed) > Nos-Heronmar ('marsh' added again)
    5.  Loud Frog Creek > Loferkerik (borrowed)

    The Midlands
    6.  Seal Landing > Silandin (borrowed)
    7.  Burnt Ladder Hill > Burladerhil (borrowed) > Mudim-Burladerhil ('hill'
        added again)
    8.  Angry Goose Marsh > Anrigusmar (borrowed) > Nos-Anrigusmar ('marsh' added
        again)
    9.  Oar Landing > Orlandin (borrowed)
    10. Salt Creek > Salkerik (borrowed)

    The East End
    11. Little Boot Creek > Budkerik (borrowed) > Budkerik-Ed ('little' added, to
        tell it apart)
    12. Proud Cat Landing > Berkadlandin (borrowed)
    13. Ghost Marsh > Gosmar (borrowed) > Nos-Gosmar ('marsh' added again)
    14. Hope Hill > Hobehil (borrowed)
    15. Great Boot Creek > Budkerik (borrowed) > Budkerik-Vul ('great' added, to
        tell it apart)

    Type settle for another wave, or guide to visit centuries later.

    > gazetteer 1
    1.  Mabighenhil, a hill in the West End
        Year 1     Mabel's Big Bad Old Red Hen Hill. From the dredgers' log: "The
                   wind takes the captain's hat, and it is last seen heading out
                   to sea."
        Year 172   Mabighenhil. The Mogka don't know the English for 'mabel's',
                   'old', 'red', 'hen' and 'hill', and keep the sound. Some of it
                   wears away.
        In all: ma (English 'mabel's') + big (English 'big') + hen (English 'hen')
        + hil (English 'hill').
    """)
}
