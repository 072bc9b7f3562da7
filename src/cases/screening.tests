// Keeping rude words out of what settlers make.
import server/scenarios
import ../transcripts { check_transcript }

with scenarios

test "a borrowing doesn't spell an obscenity across the parts that it runs together" {
  check_transcript(865, """
    > survey

    > settle

    > settle

    > settle

    > settle

    > gazetteer 7
    7.  Kantun, a hill in the Midlands
        Year 1     Goat Hill. From the dredgers' log: "A goat has swum ashore from
                   the supply barge. It eats the survey flag."
        Year 147   Alu Miv. The Lolor know the English for 'goat' and 'hill', and
                   translate it.
        Year 221   Miv. The Senu keep only the part that means 'hill'.
                   Chun. The Senu know the Lolor for 'hill', and translate it.
                   Kun Chun. It has the same name as no. 6. The Senu add 'lower',
                   because it lies lower.
        Year 321   Kantun. The Saka don't know the Senu for 'lower', and keep the
                   sound.
        Year 453   Kantun. The Zizku find nobody who can explain it, and keep the
                   sound.
        In all: kan (Senu 'lower') + tun (Senu 'hill').
    """)
}

test "it's the first vowel of the run that changes, even in the part before" {
  check_transcript(8, """
    > name Penny Gate

    > survey

    > settle raiders

    > gazetteer 1
    1.  Diro Penagad, a landing in the West End
        Year 1     Penny Gate. From the dredgers' log: "The governor's clock is
                   dropped off the boat, and goes on ringing its bell under
                   water."
        Year 91    Penagad. The Nonon don't know the English for 'penny' and
                   'gate', and keep the sound.
                   Diro Penagad. The Nonon add their own diro 'landing'.
        In all: diro (Nonon 'landing') + pena (English 'penny') + gad (English
        'gate').
    """)
}

test "what the player typed stays as typed, and only its borrowing is changed" {
  check_transcript(2, """
    > name Nigel's Rest

    > survey

    > settle raiders

    > gazetteer 1
    1.  Nagelres, a hill in the West End
        Year 1     Nigel's Rest. From the dredgers' log: "The wind takes the
                   captain's hat, and it is last seen heading out to sea."
        Year 175   Nagelres. The Mogka don't know the English for 'nigel's' and
                   'rest', and keep the sound.
        In all: nagel (English 'nigel's') + res (English 'rest').
    """)
}

test "settlers mistake the name as it's now said" {
  check_transcript(1383, """
    > survey

    > settle

    > settle

    > gazetteer 1
    1.  Tefa Kila, a creek in the West End
        Year 1     Fool Creek. From the dredgers' log: "Somebody finds gold, and
                   everyone digs till dusk. It is the mate's own ring."
        Year 141   Vulkiriki. The Nakut don't know the English for 'fool' and
                   'creek', and keep the sound.
                   Tel Vulkiriki. The Nakut add their own tel 'creek', to a name
                   that says so already.
        Year 246   Tefakili. The Loku find nobody who can explain it, and keep the
                   sound.
                   Tefa Kila. The Loku think that they hear their own tefa 'soup'
                   and kila 'smoke'.
        In all: tefa (Loku 'soup') + kila (Loku 'smoke').
    """)
}
