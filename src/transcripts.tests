// Whole games, with what the commands should print.
import server/scenarios
import ./main { printed_by }

with scenarios

// Types the transcript's commands at the real main. Each command follows "> ". One that has nothing
// under it is obeyed, and its reply isn't looked at.
pub fn check_transcript(seed: Int, transcript: Str) {
  expected = transcript.trim_prefix("> ").split_text("\n\n> ").map(exchange => exchange.cut('\n'))
  input = expected.map(((command, _)) => "{command}\n").join("")
  printed = printed_by(seed, input)

  // The welcome comes before the first command.
  exchanges = printed.trim_suffix("\n\n").split_text("\n\n> ").list()[1..]
  expect exchanges.size == expected.size
  for at, (command, expected_reply) in expected {
    (echo, reply) = exchanges[at].cut('\n')
    expect echo == command
    if expected_reply is not none { expect reply == expected_reply }
  }
}

test "the glossary lists an invented wave's words" {
  check_transcript(8, """
    > glossary
    Nobody has settled yet.

    > name Penny Gate

    > survey

    > settle traders
    YEAR 91. The Nonon come as traders, and settle the whole island. They pick up
    the local speech as quickly as the local debts.

    The West End
    1.  Penny Gate > Koso Lager (translated: 'penny gate')
    2.  Eel Creek > Emo Wilid (translated: 'eel creek')
    3.  Wind Hill > Kes Amod (translated: 'wind hill')
    4.  Rat Landing > Landing (cut short) > Diro (translated: 'landing')
    5.  Battle Marsh > Vath Bas (translated: 'battle marsh')

    The Midlands
    6.  Fool Creek > Emo Kopo (translated: 'fool creek')
    7.  Merry Widow Point > Gith Lorin Koth (translated: 'merry widow point')
    8.  Midnight Landing > Diro Devi (translated: 'midnight landing')
    9.  Empty Barrel Landing > Ebarlandin (borrowed)
    10. Hope Hill > Kes Geme (translated: 'hope hill')

    The East End
    11. Drum Marsh > Vath Ki (translated: 'drum marsh')
    12. Kettle Creek > Emo Bidbe (translated: 'kettle creek')
    13. Sad Cook Landing > Diro Migas Er (translated: 'sad cook landing')
    14. Honey Hill > Thonithil (borrowed)
    15. Sleepy Doctor Hill > Kes Gewe Thas (translated: 'sleepy doctor hill')

    Type settle for another wave, or guide to visit centuries later.

    > settle pilgrims
    YEAR 256. The Kache come as pilgrims, and settle the West End and the East
    End. They keep to themselves, and find a meaning in everything.

    The West End
    1.  Koso Lager > Toshu Bevi (translated: 'penny gate')
    2.  Emo Wilid > Cheta Mi (translated: 'eel creek')
    3.  Kes Amod > Keshamodo (borrowed) > Gesh Ado (mistaken for their own 'battle
        wheel')
    4.  Diro > Diro (borrowed) > Diro Gev ('landing' added again)
    5.  Vath Bas > Vavobash (borrowed)

    The East End
    11. Vath Ki > Vavoki (borrowed) > Vavoki Ke ('marsh' added again)
    12. Emo Bidbe > Emobido (borrowed)
    13. Diro Migas Er > Dirmigasher (borrowed) > Duri Gashe (mistaken for their
        own 'dragon coat')
    14. Thonithil > Vonivir (borrowed) > Vonivir Bin ('hill' added again)
    15. Kes Gewe Thas > Keshgebevash (borrowed)

    Type settle for another wave, or guide to visit centuries later.

    > glossary Sindar
    No such people have come.

    > glossary English
    No such people have come.

    > glossary
    The Kache came as pilgrims in year 256.
        battle: gesh, in no. 3
        coat: gashe, in no. 13
        creek: mi, in no. 2
        dragon: duri, in no. 13
        eel: cheta, in no. 2
        gate: bevi, in no. 1
        hill: bin, in no. 14
        landing: gev, in no. 4
        marsh: ke, in no. 11
        penny: toshu, in no. 1
        wheel: ado, in no. 3
    Other words: a=kev an=shen anchor=ov and=lav angry=azu apple=be at=kish
    axe=china baby=keshi barrel=bimi basket=nesh bear=kubon beard=bilak bed=birer
    bee=mon bell=lashi bishop=shikok bitter=lor black=tizush blind=ba blue=nimo
    boat=miti bold=tilon bone=nili book=vak boot=teko bottle=doto brave=vichish
    bread=nekon bride=kuna bridge=bush broken=lurin broom=gozov brother=bur
    bucket=tush burnt=meve butter=shibo by=shabiv cake=ega candle=chesh cart=shaka
    cat=resh chair=ezik cheese=mir clock=mima cold=ilu cook=shavu cow=nula
    crab=gechek crooked=chekok crow=mechin crown=shish cup=damo dance=zile
    dead=elen devil=shili doctor=shezuk dog=geluv door=kuresh dream=du drum=geni
    drunken=kako duck=uti early=to east=osh egg=chuv empty=no faithful=kalu
    fat=shon feather=nevu fiddle=koto fire=ede fish=lutu flag=vivgin fog=shenesh
    fool=chokir fox=chibesh frog=goke ghost=lidu giant=mucho goat=bivav gold=nagen
    goose=dun grandmother=damuv great=chav green=uvsho grey=non gull=vev
    hammer=zanshuk hare=voto harp=guchu hat=moga hen=tume heron=duk holy=vidov
    honey=shush hope=zuk horse=rer hungry=shunlen hunter=vadi in=av ink=uton
    judge=nimu kettle=luchi key=dor king=bakesh kiss=omor knife=chak ladder=men
    lamp=vadav late=zatush letter=tash little=gov lonely=alov lost=gosh loud=nav
    lower=mish lucky=levnu mad=chiri map=shev mermaid=eden merry=nelar
    midnight=dita milk=munin miller=duzo mirror=rugor moon=tunzur mouse=buv
    mud=ugan mule=nunov needle=ru net=chumu north=gek oar=ruva of=chon old=bizev
    on=gish onion=chosha otter=rin owl=shak ox=riti patient=iv pearl=gekesh
    pie=ugo pig=zage pillow=kilo pirate=zalo plough=chan poet=kegor point=chubosh
    priest=tidor proud=min quarrel=deshen queen=tuk quick=var rain=rovun
    rat=chutak red=bidev ring=kuv rope=konzar rum=shan sad=shenba sailor=ashosh
    saint=tiren salt=chichu sandy=zesh seal=mik secret=rek shadow=dozur sheep=rev
    shepherd=vurro shirt=rosh silent=dudu silver=liv sister=daba sleepy=kalav
    smoke=chotu snake=ezo soldier=mega song=ezu soup=zok south=biv spider=ziv
    spoon=vashe star=duru stony=mozuv stubborn=rush sun=chobi swan=vodi sweet=reru
    sword=vi tailor=gomu tea=zuvur tear=nov the=dukla thief=geku thunder=bushe
    to=mek toad=niv toe=vengor tooth=dosh tree=bushzov turnip=kitu uncle=nizer
    upper=zir west=ichon wet=ruvo whale=mor white=vir wicked=uv widow=ra wind=mev
    wine=cheshtek wise=shadu witch=zeshe wolf=len wool=rishkik
    """)
}

test "names that the player's words make the same are told apart with them" {
  check_transcript(22, """
    > name Goat Hill

    > name Cat Creek

    > word goat ka
    The next wave will say ka for 'goat'.

    > word hill ramon
    The next wave will say ramon for 'hill'.

    > word cat kar
    The next wave will say kar for 'cat'.

    > word creek amon
    The next wave will say amon for 'creek'.

    > word upper ar
    The next wave will say ar for 'upper'.

    > word lower nu
    The next wave will say nu for 'lower'.

    > order goat hill
    The next wave will write Goat Hill.

    > survey

    > settle traders
    YEAR 184. The Kolo come as traders, and settle the whole island. They pick up
    the local speech as quickly as the local debts.

    The West End
    1.  Goat Hill > Ka Ramon (translated: 'goat hill') > Ar Ka Ramon ('upper'
        added, to tell it apart)
    2.  Cat Creek > Kar Amon (translated: 'cat creek') > Nu Kar Amon ('lower'
        added, to tell it apart)
    3.  Sad Cook Landing > Thonal Mani Dathi (translated: 'sad cook landing')
    4.  Ring Creek > Pon Amon (translated: 'ring creek')
    5.  Quick Cheese Hill > Wipi Bis Ramon (translated: 'quick cheese hill')

    The Midlands
    6.  Sailor Creek > Basi Amon (translated: 'sailor creek')
    7.  Rum Landing > Non Dathi (translated: 'rum landing')
    8.  Smoke Point > Point (cut short) > Ther (translated: 'point')
    9.  Mud Creek > Rale Amon (translated: 'mud creek')
    10. Hat Hill > Veder Ramon (translated: 'hat hill')

    The East End
    11. Faithful Dog Point > Atho Gan Ther (translated: 'faithful dog point')
    12. Blue Creek > Nipa Amon (translated: 'blue creek')
    13. Hope Hill > Pod Ramon (translated: 'hope hill')
    14. Sleepy Seal Landing > Thothi Epad Dathi (translated: 'sleepy seal
        landing')
    15. Honey Hill > Theththan Ramon (translated: 'honey hill')

    Type settle for another wave, or guide to visit centuries later.

    > gazetteer 1
    1.  Ar Ka Ramon, a hill in the West End
        Year 1     Goat Hill. From the dredgers' log: "The doctor lies down for a
                   moment, and wakes to find the moon up and everyone gone."
        Year 184   Ka Ramon. The Kolo know the English for 'goat' and 'hill', and
                   translate it.
                   Ar Ka Ramon. It has the same name as no. 2. The Kolo add
                   'upper', because it stands higher.
        In all: ar (Kolo 'upper') + ka (Kolo 'goat') + ramon (Kolo 'hill').

    > gazetteer 2
    2.  Nu Kar Amon, a point in the West End
        Year 1     Cat Creek. From the dredgers' log: "You point out to sea with
                   your bread, and a gull accepts it."
        Year 184   Kar Amon. The Kolo know the English for 'cat' and 'creek', and
                   translate it.
                   Nu Kar Amon. It has the same name as no. 1. The Kolo add
                   'lower', because it lies lower.
        In all: nu (Kolo 'lower') + kar (Kolo 'cat') + amon (Kolo 'creek').
    """)
}

test "a suggestion's letter picks it only as a word by itself, before that same suggestion" {
  check_transcript(155, """
    > name Cold Whale Point
    You write it on the map: Cold Whale Point.

    2.  A creek in the West End, 36 feet above the tide and 350 paces across. The
        ground is already green with weed.
        An otter eats a fish at you, slowly, without once looking away.
          a) Otter Creek
          b) Fish Creek
          c) Fat Otter Creek

    > name b Fish Creek
    You write it on the map: Fish Creek.

    3.  A hill in the West End, 103 feet above the tide and 100 paces across. The
        ground is black harbour mud.
        The ship's boy buries an apple core and asks everyone to mind his tree.
          a) Apple Hill
          b) Tree Hill
          c) Hope Hill

    > name C. hope-hill.
    You write it on the map: Hope Hill.

    4.  A hill in the West End, 92 feet above the tide and 190 paces across. The
        ground is sandy.
        The wind takes the captain's hat, and it is last seen heading out to sea.
          a) Hat Hill
          b) Wind Hill
          c) Lost Hat Hill

    > name a Wind Hill
    You write it on the map: A Wind Hill.

    5.  A landing in the West End, 12 feet above the tide and 190 paces across.
        The ground is stony.
        A seal is asleep on the only good spot. It is poked with an oar, and keeps
        the oar.
          a) Seal Landing
          b) Oar Landing
          c) Sleepy Seal Landing

    > name Boar Landing
    You write it on the map: Boar Landing.

    6.  A point in the Midlands, 11 feet above the tide and 220 paces across. The
        ground is red clay.
        Somebody has a fiddle, and the purser's widow dances until the tide takes
        the floor.
          a) Fiddle Point
          b) Dance Point
          c) Merry Widow Point

    > map
    """)
}

test "a suggestion that's copied with its letter is recorded without it" {
  check_transcript(1, """
    > name b Tear Landing

    > name (c) Bold Gull Point

    > name a) Nowhere

    > gazetteer 1
    1.  Tear Landing, a landing in the West End
        Year 1     Tear Landing. From the dredgers' log: "The stores are opened.
                   Every crate holds onions, and the cook weeps."
    """)
}

test "a capital goes on the first letter, even after an apostrophe" {
  check_transcript(2, """
    > name 'arry's hill
    You write it on the map: 'Arry's Hill.

    2.  A landing in the West End, 10 feet above the tide and 220 paces across.
        The ground is sandy.
        The engineer's baby, due next month on the mainland, arrives here at
        midnight.
          a) Baby Landing
          b) Midnight Landing
          c) Early Baby Landing

    > name O'Brien

    > name Goat Hill

    > people 'ewa
    The next wave will be the 'Ewa.

    > word hill 'amon

    > translate 1
    Nobody can translate no. 1, 'Arry's Hill, because 'Arry's is taken for
    somebody's name.

    > translate 2
    Nobody can translate no. 2, O'Brien, because O'Brien is taken for somebody's
    name.

    > translate 3
    The next wave will translate no. 3, Goat Hill.

    > survey

    > settle raiders
    YEAR 176. The 'Ewa come as raiders, and settle the whole island. They ask each
    name once, of someone who is running away.

    The West End
    1.  'Arry's Hill > Arishil (borrowed)
    2.  O'Brien > Oberin (borrowed) > Obe Rim (mistaken for their own 'fiddle
        bottle')
    3.  Goat Hill > 'Amon Thofa (translated: 'goat hill')
    4.  Egg Marsh > Egmar (borrowed)
    5.  Song Creek > Sonkerik (borrowed) > Nal Sonkerik ('creek' added again)

    The Midlands
    6.  Seal Landing > Silandin (borrowed) > Ig Silandin ('landing' added again)
    7.  Burnt Ladder Hill > Burladerhil (borrowed)
    8.  Goose Marsh > Gusmar (borrowed) > Nos Gusmar ('marsh' added again)
    9.  Sleepy Seal Landing > Selsilandin (borrowed)
    10. Bitter Tea Creek > Bitikerik (borrowed) > Nal Bitikerik ('creek' added
        again)

    The East End
    11. Mud Creek > Mudkerik (borrowed) > Made Reg (mistaken for their own 'barrel
        bread')
    12. Rat Landing > Radlandin (borrowed)
    13. Ghost Marsh > Gosmar (borrowed) > Ko Sar (mistaken for their own 'wet
        mouse')
    14. Hope Hill > Hobehil (borrowed)
    15. Boot Creek > Budkerik (borrowed) > Nal Budkerik ('creek' added again)

    Type settle for another wave, or guide to visit centuries later.

    > translate 4
    Nobody can translate no. 4, Egmar, because it has a borrowed sound that the
    locals can't explain.

    > guide 3
    YEAR 476. Your guide, who is 'Ewa and has lived here always, raises an
    umbrella.

    3.  'Amon Thofa, a creek in the West End
        "'Amon Thofa is 'Ewa for 'goat hill'. In the seven-year drought, a hermit
        struck the ground with the Goat Hill, purely out of temper. Up came the
        water, and nobody has found out how to stop it. There used to be a
        plaque."

    For the truth, type gazetteer.
    """)
}
