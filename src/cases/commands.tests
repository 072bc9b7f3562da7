// Help, leaving, and commands that are refused.
import server/scenarios
import ../transcripts { check_transcript }

with scenarios

test "help lists the commands, and quit has to be typed by itself" {
  check_transcript(7, """
    > help
      name WORDS          name this place anything you like, or pick a, b or c
      survey              let the crew name all the places that are left
      settle [CALLING]    bring the next wave of settlers
      people NAME         name the next wave, as in people Sindar
      word MEANING WORD   give their word for a meaning, as in word hill amon
      sounds SOUNDS       give their sounds, as in sounds l m n r th -n -r e a i
      order FORM          say how they'd write Goat Hill, as in order hill-goat
      translate PLACE     have the next wave translate that place's name
      guide [PLACE]       hear the local legend for a name, or take the whole tour
      gazetteer [PLACE]   read the true descent of a name, or of them all
      glossary [PEOPLE]   list a wave's words, or the latest wave's
      walk [PLACE]        go to a place, or to the next one
      look                see where you're standing
      map                 draw the island, and list its names
      help                show this list
      quit                leave the island

    A PLACE is its number on the map, or its present name.
    The callings are traders, farmers, pilgrims and raiders.

    > dance
    That isn't a command. Type help to see them all.

    > map 3
    Type map by itself.

    > quit now
    Type quit by itself.

    > QUIT
    The tide comes in. This was island 7.
    """)
}

test "a command that can't be carried out says why" {
  check_transcript(7, """
    > guide
    There are no legends yet, since everyone remembers. Type settle first.

    > name Pier 9
    Spell it out in the letters a to z, so that the settlers can try to say it.

    > name ...
    A name needs at least one letter.

    > name port mabel
    You write it on the map: Port Mabel.

    2.  A landing in the West End, 10 feet above the tide and 160 paces across.
        The ground is red clay.
        You claim the island aloud. A crab disputes it, by the toe.
          a) Crab Landing
          b) Toe Landing
          c) Brave Crab Landing

    > walk 1
    1.  Port Mabel, a landing in the West End, 4 feet above the tide and 250 paces
        across. The ground is stony.

    > name Port Ethel
    This is already Port Mabel, and a place is named only once.

    > settle
    Nobody will come while the map has 14 blanks on it. Go on naming, or type
    survey.

    > survey
    The crew fan out with pencils.

    The West End
       1 landing  Port Mabel
       2 landing  Brave Crab Landing
       3 creek    Kettle Creek
       4 hill     Crow Hill
       5 point    Smoke Point
    The Midlands
       6 creek    Loud Frog Creek
       7 hill     Lower Cheese Hill
       8 hill     Upper Cheese Hill
       9 marsh    Angry Goose Marsh
      10 landing  Rope Landing
    The East End
      11 hill     Upper Goat Hill
      12 landing  Sleepy Seal Landing
      13 creek    Ring Creek
      14 point    Bread Point
      15 hill     Lower Goat Hill

    Every place has its name. Type settle to see who comes next.

    > survey
    There's nothing left to name.

    > settle tourists
    The callings are traders, farmers, pilgrims and raiders.
    """)
}
