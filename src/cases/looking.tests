// Walking about, and what the guide, the gazetteer and the glossary say.
import server/scenarios
import ../transcripts { check_transcript }

with scenarios

test "the glossary lists an invented wave's words" {
  check_transcript(8, """
    > glossary
    Nobody has settled yet.

    > name Penny Gate

    > survey

    > settle traders
    YEAR 91. The Nonon come as traders, and settle the whole island. They pick up
    the local speech as quickly as the local debts.

    The West End
    1.  Penny Gate > Koso Lager (translated: 'penny gate')
    2.  Eel Creek > Emo Wilid (translated: 'eel creek')
    3.  Wind Hill > Kes Amod (translated: 'wind hill')
    4.  Rat Landing > Landing (cut short) > Diro (translated: 'landing')
    5.  Battle Marsh > Vath Bas (translated: 'battle marsh')

    The Midlands
    6.  Fool Creek > Emo Kopo (translated: 'fool creek')
    7.  Merry Widow Point > Gith Lorin Koth (translated: 'merry widow point')
    8.  Midnight Landing > Diro Devi (translated: 'midnight landing')
    9.  Empty Barrel Landing > Ebarlandin (borrowed)
    10. Hope Hill > Kes Geme (translated: 'hope hill')

    The East End
    11. Drum Marsh > Vath Ki (translated: 'drum marsh')
    12. Kettle Creek > Emo Bidbe (translated: 'kettle creek')
    13. Sad Cook Landing > Diro Migas Er (translated: 'sad cook landing')
    14. Honey Hill > Thonithil (borrowed)
    15. Sleepy Doctor Hill > Kes Gewe Thas (translated: 'sleepy doctor hill')

    Type settle for another wave, or guide to visit centuries later.

    > settle pilgrims
    YEAR 256. The Kache come as pilgrims, and settle the West End and the East
    End. They keep to themselves, and find a meaning in everything.

    The West End
    1.  Koso Lager > Toshu Bevi (translated: 'penny gate')
    2.  Emo Wilid > Cheta Mi (translated: 'eel creek')
    3.  Kes Amod > Keshamodo (borrowed) > Gesh Ado (mistaken for their own 'battle
        wheel')
    4.  Diro > Diro (borrowed) > Diro Gev ('landing' added again)
    5.  Vath Bas > Vavobash (borrowed)

    The East End
    11. Vath Ki > Vavoki (borrowed) > Vavoki Ke ('marsh' added again)
    12. Emo Bidbe > Emobido (borrowed)
    13. Diro Migas Er > Dirmigasher (borrowed) > Duri Gashe (mistaken for their
        own 'dragon coat')
    14. Thonithil > Vonivir (borrowed) > Vonivir Bin ('hill' added again)
    15. Kes Gewe Thas > Keshgebevash (borrowed)

    Type settle for another wave, or guide to visit centuries later.

    > glossary Sindar
    No such people have come.

    > glossary English
    No such people have come.

    > glossary
    The Kache came as pilgrims in year 256.
        battle: gesh, in no. 3
        coat: gashe, in no. 13
        creek: mi, in no. 2
        dragon: duri, in no. 13
        eel: cheta, in no. 2
        gate: bevi, in no. 1
        hill: bin, in no. 14
        landing: gev, in no. 4
        marsh: ke, in no. 11
        penny: toshu, in no. 1
        wheel: ado, in no. 3
    Other words: a=kev an=shen anchor=ov and=lav angry=azu apple=be at=kish
    axe=china baby=keshi barrel=bimi basket=nesh bear=kubon beard=bilak bed=birer
    bee=mon bell=lashi bishop=shikok bitter=lor black=tizush blind=ba blue=nimo
    boat=miti bold=tilon bone=nili book=vak boot=teko bottle=doto brave=vichish
    bread=nekon bride=kuna bridge=bush broken=lurin broom=gozov brother=bur
    bucket=tush burnt=meve butter=shibo by=shabiv cake=ega candle=chesh cart=shaka
    cat=resh chair=ezik cheese=mir clock=mima cold=ilu cook=shavu cow=nula
    crab=gechek crooked=chekok crow=mechin crown=shish cup=damo dance=zile
    dead=elen devil=shili doctor=shezuk dog=geluv door=kuresh dream=du drum=geni
    drunken=kako duck=uti early=to east=osh egg=chuv empty=no faithful=kalu
    fat=shon feather=nevu fiddle=koto fire=ede fish=lutu flag=vivgin fog=shenesh
    fool=chokir fox=chibesh frog=goke ghost=lidu giant=mucho goat=bivav gold=nagen
    goose=dun grandmother=damuv great=chav green=uvsho grey=non gull=vev
    hammer=zanshuk hare=voto harp=guchu hat=moga hen=tume heron=duk holy=vidov
    honey=shush hope=zuk horse=rer hungry=shunlen hunter=vadi in=av ink=uton
    judge=nimu kettle=luchi key=dor king=bakesh kiss=omor knife=chak ladder=men
    lamp=vadav late=zatush letter=tash little=gov lonely=alov lost=gosh loud=nav
    lower=mish lucky=levnu mad=chiri map=shev mermaid=eden merry=nelar
    midnight=dita milk=munin miller=duzo mirror=rugor moon=tunzur mouse=buv
    mud=ugan mule=nunov needle=ru net=chumu north=gek oar=ruva of=chon old=bizev
    on=gish onion=chosha otter=rin owl=shak ox=riti patient=iv pearl=gekesh
    pie=ugo pig=zage pillow=kilo pirate=zalo plough=chan poet=kegor point=chubosh
    priest=tidor proud=min quarrel=deshen queen=tuk quick=var rain=rovun
    rat=chutak red=bidev ring=kuv rope=konzar rum=shan sad=shenba sailor=ashosh
    saint=tiren salt=chichu sandy=zesh seal=mik secret=rek shadow=dozur sheep=rev
    shepherd=vurro shirt=rosh silent=dudu silver=liv sister=daba sleepy=kalav
    smoke=chotu snake=ezo soldier=mega song=ezu soup=zok south=biv spider=ziv
    spoon=vashe star=duru stony=mozuv stubborn=rush sun=chobi swan=vodi sweet=reru
    sword=vi tailor=gomu tea=zuvur tear=nov the=dukla thief=geku thunder=bushe
    to=mek toad=niv toe=vengor tooth=dosh tree=bushzov turnip=kitu uncle=nizer
    upper=zir west=ichon wet=ruvo whale=mor white=vir wicked=uv widow=ra wind=mev
    wine=cheshtek wise=shadu witch=zeshe wolf=len wool=rishkik
    """)
}

test "a name that two districts share leads walk to the first, and the gazetteer to both" {
  check_transcript(7, """
    > walk 15
    15. A hill in the East End, 50 feet above the tide and 260 paces across. The
        ground is black harbour mud.
        The goat has got here first, and is waiting for you to plant another flag.
          a) Goat Hill
          b) Flag Hill
          c) Hungry Goat Hill

    > name Haven
    You write it on the map: Haven.

    1.  A landing in the West End, 4 feet above the tide and 250 paces across. The
        ground is stony.
        A bottle washes up with a letter in it. It is the bill for the dredging.
          a) Letter Landing
          b) Bottle Landing
          c) Late Letter Landing

    > walk 6
    6.  A creek in the Midlands, 12 feet above the tide and 130 paces across. The
        ground is grey silt.
        The crew strike up a song. A frog joins in, and will not be drowned out.
          a) Frog Creek
          b) Song Creek
          c) Loud Frog Creek

    > name haven
    You write it on the map: Haven.

    7.  A hill in the Midlands, 70 feet above the tide and 90 paces across. The
        ground is stony.
        The cook sets down a whole cheese. It rolls all the way to the bottom.
          a) Cheese Hill
          b) Cook Hill
          c) Quick Cheese Hill

    > walk HAVEN
    6.  Haven, a creek in the Midlands, 12 feet above the tide and 130 paces
        across. The ground is grey silt.

    > look
    6.  Haven, a creek in the Midlands, 12 feet above the tide and 130 paces
        across. The ground is grey silt.

    > walk 15
    15. Haven, a hill in the East End, 50 feet above the tide and 260 paces
        across. The ground is black harbour mud.

    > walk
    1.  A landing in the West End, 4 feet above the tide and 250 paces across. The
        ground is stony.
        A bottle washes up with a letter in it. It is the bill for the dredging.
          a) Letter Landing
          b) Bottle Landing
          c) Late Letter Landing

    > gazetteer haven
    6.  Haven, a creek in the Midlands
        Year 1     Haven. From the dredgers' log: "The crew strike up a song. A
                   frog joins in, and will not be drowned out."

    15. Haven, a hill in the East End
        Year 1     Haven. From the dredgers' log: "The goat has got here first,
                   and is waiting for you to plant another flag."

    > gazetteer 1
    1.  (no name yet), a landing in the West End
    """)
}

test "the whole tour gives a legend for every place" {
  check_transcript(219, """
    > survey
    The crew fan out with pencils.

    The West End
       1 landing  Rat Landing
       2 creek    Sailor Creek
       3 hill     Cook Hill
       4 landing  Onion Landing
       5 point    Dog Point
    The Midlands
       6 landing  Clock Landing
       7 creek    Lost Boot Creek
       8 creek    Mud Creek
       9 marsh    Battle Marsh
      10 hill     Burnt Ladder Hill
    The East End
      11 point    Dance Point
      12 landing  Bottle Landing
      13 creek    Ink Creek
      14 creek    Wet Priest Creek
      15 hill     Tree Hill

    Every place has its name. Type settle to see who comes next.

    > settle
    YEAR 76. The Ramo come as farmers, and settle the whole island. They learn as
    much as can be learned over a fence.

    The West End
    1.  Rat Landing > Ratlanding (borrowed)
    2.  Sailor Creek > Saikarik (borrowed)
    3.  Cook Hill > Kukhir (borrowed)
    4.  Onion Landing > Onilanding (borrowed) > On Landing (mistaken for their own
        'cow')
    5.  Dog Point > Leye Men (translated: 'dog point')

    The Midlands
    6.  Clock Landing > Kaloklanding (borrowed) > Kahok Landing (mistaken for
        their own 'turnip')
    7.  Lost Boot Creek > Creek (cut short) > Den (translated: 'creek') > Jer Den
        ('little' added, to tell it apart)
    8.  Mud Creek > Creek (cut short) > Den (translated: 'creek') > Som Den
        ('great' added, to tell it apart)
    9.  Battle Marsh > Juno Lar (translated: 'battle marsh')
    10. Burnt Ladder Hill > Bong Jake Lok (translated: 'burnt ladder hill')

    The East End
    11. Dance Point > Parung Men (translated: 'dance point')
    12. Bottle Landing > Boterlanding (borrowed) > Got Ar Landing (mistaken for
        their own 'snake kettle')
    13. Ink Creek > Mejo Den (translated: 'ink creek')
    14. Wet Priest Creek > Betparkarik (borrowed)
    15. Tree Hill > Jeta Lok (translated: 'tree hill')

    Type settle for another wave, or guide to visit centuries later.

    > settle
    YEAR 146. The Geru come as pilgrims, and settle the West End and the East End.
    They keep to themselves, and find a meaning in everything.

    The West End
    1.  Ratlanding > Ratolandin (borrowed) > Rato-Le-Nen (mistaken for their own
        'sister midnight')
    2.  Saikarik > Zaikarik (borrowed) > Zashi-Karo (mistaken for their own
        'quarrel otter')
    3.  Kukhir > Kukshir (borrowed)
    4.  On Landing > Onlandin (borrowed) > On-Le-Nen (mistaken for their own
        'sister midnight')
    5.  Leye Men > Leremen (borrowed)

    The East End
    11. Parung Men > Barunmen (borrowed) > Baluk-Nen (mistaken for their own
        'sister tooth')
    12. Got Ar Landing > Goarlandin (borrowed) > Nok-Goarlandin ('landing' added
        again)
    13. Mejo Den > Medoden (borrowed)
    14. Betparkarik > Bebarkarik (borrowed) > Be-Ar-Karo (mistaken for their own
        'quarrel sailor')
    15. Jeta Lok > Detalok (borrowed) > Rav-Detalok ('hill' added again)

    Type settle for another wave, or guide to visit centuries later.

    > guide
    YEAR 446. Your guide, who is Geru and has lived here always, raises an
    umbrella.

    1.  Rato-Le-Nen, a landing in the West End
        "Le-Nen is Geru for 'sister midnight'. When forty warships came, the
        Sister stood here alone and held up the Midnight. The admiral thought it
        over and went home. Rato is what the neighbours said, and I won't
        translate it. Nobody has ever proved otherwise."

    2.  Zashi-Karo, a creek in the West End
        "Zashi-Karo is Geru for 'quarrel otter'. It used to run the other way.
        Then the Otter dropped the Quarrel in, and shouted at the water until it
        turned round and brought it back. We still get the day off."

    3.  Kukshir, a hill in the West End
        "Kukshir was a jealous giantess. Over on the mainland, Kukshir lost at
        cards and threw a millstone clean across the sea. This is where it came
        down, and the grass has grown over it since. Dogs won't go near the spot."

    4.  On-Le-Nen, a landing in the West End
        "Le-Nen is Geru for 'sister midnight'. A sailor promised to come back with
        the Midnight, and the Sister waited on this spot for sixty years. He did
        come back, but he'd forgotten to get it. On is the noise that it all made.
        It's all in the records, which were lost in a fire."

    5.  Leremen, a point in the West End
        "'Leremen!' is a very old oath, and I'll tell you what provoked it. When a
        spyglass floated out to sea, a sea captain walked out after it, and the
        land went along too, as far as it dared. No questions until the end, thank
        you."

    6.  Kahok Landing, a landing in the Midlands
        "Kahok is Ramo for 'turnip'. Out in a boat one day, a fisherman went
        fishing with the Turnip for bait, and hauled up the whole island. This is
        where the hook went in. Landing was the only witness. My grandmother knew
        someone who was there."

    7.  Jer Den, a creek in the Midlands
        "Jer Den is Ramo for 'little creek'. There's no need to say more, since
        everyone knows the story. Under the deepest pool lives a water sprite,
        keeping watch over a silver comb. Look in at midnight and you'll see them
        both, and be married or drowned within the year. We say 'little' because
        it shrank in a wet summer. It's on all the tea towels."

    8.  Som Den, a creek in the Midlands
        "Som Den is Ramo for 'great creek'. There's no need to say more, since
        everyone knows the story. It was a mighty river once, until a ferryman
        swapped most of it for a mill wheel. Everyone agreed at the time that it
        was a good price. We say 'great' because of the great deal that's been
        said about it. A professor came to disprove it, and caught a cold."

    9.  Juno Lar, a marsh in the Midlands
        "Juno Lar is Ramo for 'battle marsh'. There's a city under there, with
        golden roofs. It was perfectly dry until a mayor moved the Battle to see
        what was underneath. The children act it out every spring."

    10. Bong Jake Lok, a hill in the Midlands
        "Bong Jake Lok is Ramo for 'burnt ladder hill'. One night a blacksmith saw
        the Burnt Ladder caught in a cloud, and piled up all this, a basket at a
        time, to reach it. Then the cloud moved. You can see the marks, in the
        right light."

    11. Baluk-Nen, a point in the East End
        "Baluk-Nen is Geru for 'sister tooth'. It's the start of a bridge to the
        mainland. The Devil was building it for the Sister, but downed tools on
        hearing that he'd be paid with the Tooth. There used to be a plaque."

    12. Nok-Goarlandin, a landing in the East End
        "Nok is Geru for 'landing'. Goarlandin was a runaway princess. The first
        to set foot on the island was Goarlandin, who had crossed the sea in nine
        days, clinging to a soup tureen. All the best families are descended from
        one or the other. There's a song about it, with ninety verses."

    13. Medoden, a creek in the East End
        "In the old speech, Medoden meant a love letter. There was no water here
        until a milkmaid lost the Medoden, and sat down to cry about it. It turned
        up the next day, but by then there were trout. Mind your feet, please."

    14. Be-Ar-Karo, a creek in the East End
        "Ar-Karo is Geru for 'quarrel sailor'. For a bet, the Sailor dragged the
        Quarrel from here to the sea, and the rain filled the groove. The bends
        are where there used to be taverns. Be was the only witness. They tell it
        differently in the next village, but they would."

    15. Rav-Detalok, a hill in the East End
        "Rav is Geru for 'hill'. Detalok was our first king. This is the grave of
        Detalok, who asked to be buried with the royal bathtub. Each mourner
        brought one handful of earth, so you can see how many came to make sure.
        My cousin sells a very good postcard of it."

    For the truth, type gazetteer.
    """)
}
