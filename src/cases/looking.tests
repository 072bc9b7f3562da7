// Walking about, and what the guide, the gazetteer and the glossary say.
import server/scenarios
import ../transcripts { check_transcript }

with scenarios

test "the glossary lists an invented wave's words" {
  check_transcript(8, """
    > glossary
    Nobody has settled yet.

    > name Penny Gate

    > survey

    > settle traders
    YEAR 91. The Nonon come as traders, and settle the whole island. They pick up
    the local speech as quickly as the local debts.

    The West End
    1.  Penny Gate > Koso Lager (translated: 'penny gate')
    2.  Eel Creek > Emo Wilid (translated: 'eel creek')
    3.  Wind Hill > Kes Amod (translated: 'wind hill')
    4.  Rat Landing > Landing (cut short) > Diro (translated: 'landing')
    5.  Battle Marsh > Vath Bas (translated: 'battle marsh')

    The Midlands
    6.  Fool Creek > Emo Kopo (translated: 'fool creek')
    7.  Merry Widow Point > Gith Lorin Koth (translated: 'merry widow point')
    8.  Midnight Landing > Diro Devi (translated: 'midnight landing')
    9.  Empty Barrel Landing > Ebarlandin (borrowed)
    10. Hope Hill > Kes Geme (translated: 'hope hill')

    The East End
    11. Drum Marsh > Vath Ki (translated: 'drum marsh')
    12. Kettle Creek > Emo Bidbe (translated: 'kettle creek')
    13. Sad Cook Landing > Diro Migas Er (translated: 'sad cook landing')
    14. Honey Hill > Thonithil (borrowed)
    15. Sleepy Doctor Hill > Kes Gewe Thas (translated: 'sleepy doctor hill')

    Type settle for another wave, or guide to visit centuries later.

    > settle pilgrims
    YEAR 256. The Kache come as pilgrims, and settle the West End and the East
    End. They keep to themselves, and find a meaning in everything.

    The West End
    1.  Koso Lager > Toshu Bevi (translated: 'penny gate')
    2.  Emo Wilid > Cheta Mi (translated: 'eel creek')
    3.  Kes Amod > Keshamodo (borrowed) > Gesh Ado (mistaken for their own 'battle
        wheel')
    4.  Diro > Diro (borrowed) > Diro Gev ('landing' added again)
    5.  Vath Bas > Vavobash (borrowed)

    The East End
    11. Vath Ki > Vavoki (borrowed) > Vavoki Ke ('marsh' added again)
    12. Emo Bidbe > Emobido (borrowed)
    13. Diro Migas Er > Dirmigasher (borrowed) > Duri Gashe (mistaken for their
        own 'dragon coat')
    14. Thonithil > Vonivir (borrowed) > Vonivir Bin ('hill' added again)
    15. Kes Gewe Thas > Keshgebevash (borrowed)

    Type settle for another wave, or guide to visit centuries later.

    > glossary Sindar
    No such people have come.

    > glossary English
    No such people have come.

    > glossary
    The Kache came as pilgrims in year 256.
        battle: gesh, in no. 3
        coat: gashe, in no. 13
        creek: mi, in no. 2
        dragon: duri, in no. 13
        eel: cheta, in no. 2
        gate: bevi, in no. 1
        hill: bin, in no. 14
        landing: gev, in no. 4
        marsh: ke, in no. 11
        penny: toshu, in no. 1
        wheel: ado, in no. 3
    Other words: a=kev an=shen anchor=ov and=lav angry=azu apple=be at=kish
    axe=china baby=keshi barrel=bimi basket=nesh bear=kubon beard=bilak bed=birer
    bee=mon bell=lashi bishop=shikok bitter=lor black=tizush blind=ba blue=nimo
    boat=miti bold=tilon bone=nili book=vak boot=teko bottle=doto brave=vichish
    bread=nekon bride=kuna bridge=bush broken=lurin broom=gozov brother=bur
    bucket=tush burnt=meve butter=shibo by=shabiv cake=ega candle=chesh cart=shaka
    cat=resh chair=ezik cheese=mir clock=mima cold=ilu cook=shavu cow=nula
    crab=gechek crooked=chekok crow=mechin crown=shish cup=damo dance=zile
    dead=elen devil=shili doctor=shezuk dog=geluv door=kuresh dream=du drum=geni
    drunken=kako duck=uti early=to east=osh egg=chuv empty=no faithful=kalu
    fat=shon feather=nevu fiddle=koto fire=ede fish=lutu flag=vivgin fog=shenesh
    fool=chokir fox=chibesh frog=goke ghost=lidu giant=mucho goat=bivav gold=nagen
    goose=dun grandmother=damuv great=chav green=uvsho grey=non gull=vev
    hammer=zanshuk hare=voto harp=guchu hat=moga hen=tume heron=duk holy=vidov
    honey=shush hope=zuk horse=rer hungry=shunlen hunter=vadi in=av ink=uton
    judge=nimu kettle=luchi key=dor king=bakesh kiss=omor knife=chak ladder=men
    lamp=vadav late=zatush letter=tash little=gov lonely=alov lost=gosh loud=nav
    lower=mish lucky=levnu mad=chiri map=shev mermaid=eden merry=nelar
    midnight=dita milk=munin miller=duzo mirror=rugor moon=tunzur mouse=buv
    mud=ugan mule=nunov needle=ru net=chumu north=gek oar=ruva of=chon old=bizev
    on=gish onion=chosha otter=rin owl=shak ox=riti patient=iv pearl=gekesh
    pie=ugo pig=zage pillow=kilo pirate=zalo plough=chan poet=kegor point=chubosh
    priest=tidor proud=min quarrel=deshen queen=tuk quick=var rain=rovun
    rat=chutak red=bidev ring=kuv rope=konzar rum=shan sad=shenba sailor=ashosh
    saint=tiren salt=chichu sandy=zesh seal=mik secret=rek shadow=dozur sheep=rev
    shepherd=vurro shirt=rosh silent=dudu silver=liv sister=daba sleepy=kalav
    smoke=chotu snake=ezo soldier=mega song=ezu soup=zok south=biv spider=ziv
    spoon=vashe star=duru stony=mozuv stubborn=rush sun=chobi swan=vodi sweet=reru
    sword=vi tailor=gomu tea=zuvur tear=nov the=dukla thief=geku thunder=bushe
    to=mek toad=niv toe=vengor tooth=dosh tree=bushzov turnip=kitu uncle=nizer
    upper=zir west=ichon wet=ruvo whale=mor white=vir wicked=uv widow=ra wind=mev
    wine=cheshtek wise=shadu witch=zeshe wolf=len wool=rishkik
    """)
}

test "a name that two districts share leads walk to the first, and the gazetteer to both" {
  check_transcript(7, """
    > walk 15
    15. A hill in the East End, 50 feet above the tide and 260 paces across. The
        ground is black harbour mud.
        The goat has got here first, and is waiting for you to plant another flag.
          a) Goat Hill
          b) Flag Hill
          c) Hungry Goat Hill

    > name Haven
    You write it on the map: Haven.

    1.  A landing in the West End, 4 feet above the tide and 250 paces across. The
        ground is stony.
        A bottle washes up with a letter in it. It is the bill for the dredging.
          a) Letter Landing
          b) Bottle Landing
          c) Late Letter Landing

    > walk 6
    6.  A creek in the Midlands, 12 feet above the tide and 130 paces across. The
        ground is grey silt.
        The crew strike up a song. A frog joins in, and will not be drowned out.
          a) Frog Creek
          b) Song Creek
          c) Loud Frog Creek

    > name haven
    You write it on the map: Haven.

    7.  A hill in the Midlands, 70 feet above the tide and 90 paces across. The
        ground is stony.
        The cook sets down a whole cheese. It rolls all the way to the bottom.
          a) Cheese Hill
          b) Cook Hill
          c) Quick Cheese Hill

    > walk HAVEN
    6.  Haven, a creek in the Midlands, 12 feet above the tide and 130 paces
        across. The ground is grey silt.

    > look
    6.  Haven, a creek in the Midlands, 12 feet above the tide and 130 paces
        across. The ground is grey silt.

    > walk 15
    15. Haven, a hill in the East End, 50 feet above the tide and 260 paces
        across. The ground is black harbour mud.

    > walk
    1.  A landing in the West End, 4 feet above the tide and 250 paces across. The
        ground is stony.
        A bottle washes up with a letter in it. It is the bill for the dredging.
          a) Letter Landing
          b) Bottle Landing
          c) Late Letter Landing

    > gazetteer haven
    6.  Haven, a creek in the Midlands
        Year 1     Haven. From the dredgers' log: "The crew strike up a song. A
                   frog joins in, and will not be drowned out."

    15. Haven, a hill in the East End
        Year 1     Haven. From the dredgers' log: "The goat has got here first,
                   and is waiting for you to plant another flag."

    > gazetteer 1
    1.  (no name yet), a landing in the West End
    """)
}
