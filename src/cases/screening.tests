// Keeping rude words out of what settlers make.
import server/scenarios
import ../transcripts { check_transcript }

with scenarios

test "a borrowing doesn't spell an obscenity across the parts that it runs together" {
  check_transcript(865, """
    > survey

    > settle

    > settle

    > settle

    > settle

    > gazetteer 7
    7.  Kantun, a hill in the Midlands
        Year 1     Goat Hill. From the dredgers' log: "A goat has swum ashore from
                   the supply barge. It eats the survey flag."
        Year 147   Alu Miv. The Lolor know the English for 'goat' and 'hill', and
                   translate it.
        Year 221   Miv. The Senu keep only the part that means 'hill'.
                   Chun. The Senu know the Lolor for 'hill', and translate it.
                   Kun Chun. It has the same name as no. 6. The Senu add 'lower',
                   because it lies lower.
        Year 321   Kantun. The Saka don't know the Senu for 'lower', and keep the
                   sound.
        Year 453   Kantun. The Zizku find nobody who can explain it, and keep the
                   sound.
        In all: kan (Senu 'lower') + tun (Senu 'hill').
    """)
}

test "it's the first vowel of the run that changes, even in the part before" {
  check_transcript(8, """
    > name Penny Gate

    > survey

    > settle raiders

    > gazetteer 1
    1.  Diro Penagad, a landing in the West End
        Year 1     Penny Gate. From the dredgers' log: "The governor's clock is
                   dropped off the boat, and goes on ringing its bell under
                   water."
        Year 91    Penagad. The Nonon don't know the English for 'penny' and
                   'gate', and keep the sound.
                   Diro Penagad. The Nonon add their own diro 'landing'.
        In all: diro (Nonon 'landing') + pena (English 'penny') + gad (English
        'gate').
    """)
}

test "what the player typed stays as typed, and only its borrowing is changed" {
  check_transcript(2, """
    > name Nigel's Rest

    > survey

    > settle raiders

    > gazetteer 1
    1.  Nagelres, a hill in the West End
        Year 1     Nigel's Rest. From the dredgers' log: "The wind takes the
                   captain's hat, and it is last seen heading out to sea."
        Year 175   Nagelres. The Mogka don't know the English for 'nigel's' and
                   'rest', and keep the sound.
        In all: nagel (English 'nigel's') + res (English 'rest').
    """)
}

test "settlers mistake the name as it's now said" {
  check_transcript(1383, """
    > survey

    > settle

    > settle

    > gazetteer 1
    1.  Tefa Kila, a creek in the West End
        Year 1     Fool Creek. From the dredgers' log: "Somebody finds gold, and
                   everyone digs till dusk. It is the mate's own ring."
        Year 141   Vulkiriki. The Nakut don't know the English for 'fool' and
                   'creek', and keep the sound.
                   Tel Vulkiriki. The Nakut add their own tel 'creek', to a name
                   that says so already.
        Year 246   Tefakili. The Loku find nobody who can explain it, and keep the
                   sound.
                   Tefa Kila. The Loku think that they hear their own tefa 'soup'
                   and kila 'smoke'.
        In all: tefa (Loku 'soup') + kila (Loku 'smoke').
    """)
}

test "the player's words aren't screened, but borrowings of them are" {
  check_transcript(39, """
    > name Fox Hill

    > people Q'ara
    The next wave will be the Q'ara.

    > word fox quix
    The next wave will say quix for 'fox'.

    > word hill cunig
    The next wave will say cunig for 'hill'.

    > order goat hill
    The next wave will write Goat Hill.

    > survey

    > settle traders
    YEAR 131. The Q'ara come as traders, and settle the whole island. They pick up
    the local speech as quickly as the local debts.

    The West End
    1.  Fox Hill > Quix Cunig (translated: 'fox hill')
    2.  Cook Hill > Na Cunig (translated: 'cook hill')
    3.  Burnt Beard Point > Burbirpoin (borrowed)
    4.  Crab Landing > Karalanding (borrowed)
    5.  Bucket Creek > Nur Pu (translated: 'bucket creek')

    The Midlands
    6.  Early Baby Landing > Bosu Hitjong Hi (translated: 'early baby landing')
    7.  Lonely Bee Hill > Lonebihir (borrowed) > Lan Abi Hir (mistaken for their
        own 'crown poet')
    8.  Rum Landing > Ginu Hi (translated: 'rum landing')
    9.  Bitter Tea Creek > Bitikarik (borrowed)
    10. Patient Heron Marsh > Patheronmar (borrowed)

    The East End
    11. Loud Frog Creek > Ejo Botgi Pu (translated: 'loud frog creek')
    12. Brother Hill > Ribe Cunig (translated: 'brother hill')
    13. Sleepy Seal Landing > Epe Ur Hi (translated: 'sleepy seal landing')
    14. Hope Hill > Ede Cunig (translated: 'hope hill')
    15. Goose Marsh > Jo Ruk (translated: 'goose marsh')

    Type settle for another wave, or guide to visit centuries later.

    > settle raiders
    YEAR 257. The Findo come as raiders, and settle the West End and the East End.
    They ask each name once, of someone who is running away.

    The West End
    1.  Quix Cunig > Kuikunag (borrowed) > Kuikunag Fa ('hill' added again)
    2.  Na Cunig > Nakunag (borrowed) > Nakunag Fa ('hill' added again)
    3.  Burbirpoin > Burbirboin (borrowed) > Burbirboin Lel ('point' added again)
    4.  Karalanding > Karalandin (borrowed) > Karalandin Nu ('landing' added
        again)
    5.  Nur Pu > Nurbu (borrowed) > Nurbu Nal ('creek' added again)

    The East End
    11. Ejo Botgi Pu > Edbodgibu (borrowed) > Edbodgibu Nal ('creek' added again)
    12. Ribe Cunig > Ribekunag (borrowed)
    13. Epe Ur Hi > Ebeurhi (borrowed)
    14. Ede Cunig > Edekunag (borrowed)
    15. Jo Ruk > Doruk (borrowed)

    Type settle for another wave, or guide to visit centuries later.

    > gazetteer 1
    1.  Kuikunag Fa, a hill in the West End
        Year 1     Fox Hill. From the dredgers' log: "You put up a ladder to see
                   farther, and come down just before the lightning."
        Year 131   Quix Cunig. The Q'ara know the English for 'fox' and 'hill',
                   and translate it.
        Year 257   Kuikunag. The Findo don't know the Q'ara for 'hill', and keep
                   the sound.
                   Kuikunag Fa. The Findo add their own fa 'hill', to a name that
                   says so already.
        In all: kui (Q'ara 'fox') + kunag (Q'ara 'hill') + fa (Findo 'hill'). It
        says 'hill' twice.

    > guide 1
    YEAR 557. Your guide, who is Findo and has lived here always, raises an
    umbrella.

    1.  Kuikunag Fa, a hill in the West End
        "Fa is Findo for 'hill'. In the old speech, Kuikunag meant a millstone.
        Over on the mainland, a jealous giantess lost at cards and threw the
        Kuikunag clean across the sea. This is where it came down, and the grass
        has grown over it since. Nobody has ever proved otherwise."

    For the truth, type gazetteer.
    """)
}

test "a sound is left out before a borrowing is screened, but not from the player's words" {
  check_transcript(2, """
    > name Fan Gate

    > name Hat Hill

    > name Goat Hill

    > name Sun Garden

    > name Pack Horse

    > sounds f g t k h s b n th -n -t -k -th a i u

    > word hill akha

    > word goat anga

    > survey

    > translate 3

    > settle raiders
    YEAR 109. The Agi come as raiders, and settle the whole island. They ask each
    name once, of someone who is running away.

    The West End
    1.  Fan Gate > Figat (borrowed) > Figat Akha ('hill' added)
    2.  Hat Hill > Hathina (borrowed) > Hathina Tihi ('landing' added)
    3.  Goat Hill > Anga Akha (translated: 'goat hill')
    4.  Sun Garden > Suganatan (borrowed)
    5.  Pack Horse > Bahanath (borrowed)

    The Midlands
    6.  Oar Landing > Ananantin (borrowed) > Ananantin Tihi ('landing' added
        again)
    7.  Ladder Hill > Nutin Akha (translated: 'ladder hill')
    8.  Goose Marsh > Guthnanasa (borrowed)
    9.  Sleepy Seal Landing > Sansinantin (borrowed) > Sathin Anin (mistaken for
        their own 'needle brother')
    10. Kettle Creek > Katankanik (borrowed) > Kana Nik (mistaken for their own
        'midnight kiss')

    The East End
    11. Lost Boot Creek > Nathbutkanik (borrowed) > Nathbutkanik Uba ('creek'
        added again)
    12. Proud Cat Landing > Bankatnantin (borrowed) > Bankatnantin Tihi ('landing'
        added again)
    13. Lamp Marsh > Nananana (borrowed)
    14. Tree Hill > Tanihina (borrowed) > Ani Hin (mistaken for their own 'mad
        pirate')
    15. Boot Creek > Butkanik (borrowed) > Buga Nik (mistaken for their own
        'mirror kiss')

    Type settle for another wave, or guide to visit centuries later.

    > gazetteer 1
    1.  Figat Akha, a hill in the West End
        Year 1     Fan Gate. From the dredgers' log: "The wind takes the captain's
                   hat, and it is last seen heading out to sea."
        Year 109   Figat. The Agi don't know the English for 'gate', and keep the
                   sound.
                   Figat Akha. The Agi add their own akha 'hill'.
        In all: fi (English 'fan') + gat (English 'gate') + akha (Agi 'hill').
    """)
}
