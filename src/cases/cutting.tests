// Settlers who cut a name down to its word for hill or creek, and those who can't.
import server/scenarios
import ../transcripts { check_transcript }

with scenarios

test "settlers who don't know the word for hill deal with the name whole" {
  check_transcript(3, """
    > survey

    > settle

    > gazetteer 12
    12. Nene Fatohila, a hill in the East End
        Year 1     Sleepy Doctor Hill. From the dredgers' log: "The doctor lies
                   down for a moment, and wakes to find the moon up and everyone
                   gone."
        Year 94    Fatohila. The Uti don't know the English for 'sleepy' and
                   'hill', and keep the sound.
                   Nene Fatohila. The Uti add their own nene 'hill', to a name
                   that says so already.
        In all: nene (Uti 'hill') + fa (English 'sleepy') + to (English 'doctor')
        + hila (English 'hill'). It says 'hill' twice.
    """)
}

test "settlers don't cut a word out of a borrowed sound" {
  check_transcript(55, """
    > survey

    > settle

    > settle

    > gazetteer 5
    5.  Palikali, a creek in the West End
        Year 1     Priest Creek. From the dredgers' log: "The priest blesses a
                   plank as the first bridge, and falls off it."
        Year 186   Barizkari. The Tinshun don't know the English for 'priest' and
                   'creek', and keep the sound.
        Year 316   Palikali. The Hake find nobody who can explain it, and keep the
                   sound.
        In all: pali (English 'priest') + kali (English 'creek').
    """)
}

test "settlers needn't understand what they drop" {
  check_transcript(223, """
    > walk 4

    > name Mabel's Hill

    > survey

    > settle traders

    > gazetteer 4
    4.  Rung Men, a hill in the West End
        Year 1     Mabel's Hill. From the dredgers' log: "Two brothers measure the
                   summit, differ by an inch, and stop speaking."
        Year 88    Hill. The Gerse keep only the part that means 'hill'.
                   Rung. The Gerse know the English for 'hill', and translate it.
                   Rung Men. It has the same name as no. 5. The Gerse add 'lower',
                   because it lies lower.
        In all: rung (Gerse 'hill') + men (Gerse 'lower').
    """)
}

test "settlers may borrow the word that they cut a name down to" {
  check_transcript(6, """
    > survey

    > settle traders

    > gazetteer 2
    2.  Korik Chiv, a creek in the West End
        Year 1     Otter Creek. From the dredgers' log: "An otter eats a fish at
                   you, slowly, without once looking away."
        Year 177   Creek. The Moshe keep only the part that means 'creek'.
                   Korik. The Moshe understand it, but like the sound.
                   Korik Chiv. It has the same name as no. 3. The Moshe add
                   'little', because it is smaller.
        In all: korik (English 'creek') + chiv (Moshe 'little').
    """)
}
