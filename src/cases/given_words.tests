// Giving the next wave its words.
import server/scenarios
import ../transcripts { check_transcript }

with scenarios

test "word takes a meaning and a word that no other meaning has" {
  check_transcript(3, """
    > word hill
    Type word, one English word and theirs for it, as in word hill amon.

    > word hill amon hen
    Type word, one English word and theirs for it, as in word hill amon.

    > word Mabel's mab
    Type word, one English word and theirs for it, as in word hill amon.

    > word hill 7
    Type word, one English word and theirs for it, as in word hill amon.

    > word hill ka'el
    The next wave will say ka'el for 'hill'.

    > word creek Kael
    They already say ka'el for 'hill'.

    > word hill kael
    The next wave will say kael for 'hill'.
    """)
}

test "settlers translate with the latest word given for each meaning" {
  check_transcript(2, """
    > name Goat Hill

    > word goat gafr
    The next wave will say gafr for 'goat'.

    > word hill tor
    The next wave will say tor for 'hill'.

    > word Hill Brŷn
    The next wave will say bryn for 'hill'.

    > word creek tor
    The next wave will say tor for 'creek'.

    > word zeppelin awyrlong
    The next wave will say awyrlong for 'zeppelin'.

    > order hill-goat
    The next wave will write Hill-Goat.

    > survey

    > settle farmers
    YEAR 176. The Mogka come as farmers, and settle the whole island. They learn
    as much as can be learned over a fence.

    The West End
    1.  Goat Hill > Bryn-Gafr (translated: 'goat hill')
    2.  Midnight Landing > Midnalandin (borrowed) > Ig-Midnalandin ('landing'
        added again)
    3.  Map Creek > Tor-Abe (translated: 'map creek')
    4.  Heron Marsh > Heronmar (borrowed) > Nos-Heronmar ('marsh' added again)
    5.  Loud Frog Creek > Loferkerik (borrowed)

    The Midlands
    6.  Seal Landing > Silandin (borrowed) > Ig-Silandin ('landing' added again)
    7.  Burnt Ladder Hill > Bryn-Hegu-Gin (translated: 'burnt ladder hill')
    8.  Angry Goose Marsh > Anrigusmar (borrowed) > Nos-Anrigusmar ('marsh' added
        again)
    9.  Oar Landing > Orlandin (borrowed)
    10. Salt Creek > Tor-Duthu (translated: 'salt creek')

    The East End
    11. Little Boot Creek > Tor-Lolis-Ed (translated: 'little boot creek')
    12. Proud Cat Landing > Berkadlandin (borrowed) > Ber-Kadon-Don (mistaken for
        their own 'sword smoke')
    13. Ghost Marsh > Gosmar (borrowed)
    14. Hope Hill > Bryn-Hithel (translated: 'hope hill')
    15. Great Boot Creek > Budkerik (borrowed)

    Type settle for another wave, or guide to visit centuries later.

    > gazetteer 1
    1.  Bryn-Gafr, a hill in the West End
        Year 1     Goat Hill. From the dredgers' log: "The wind takes the
                   captain's hat, and it is last seen heading out to sea."
        Year 176   Bryn-Gafr. The Mogka know the English for 'goat' and 'hill',
                   and translate it.
        In all: bryn (Mogka 'hill') + gafr (Mogka 'goat').
    """)
}

test "having a word doesn't teach settlers the locals' word for it" {
  check_transcript(40, """
    > name Goat Hill

    > people Cymry
    The next wave will be the Cymry.

    > word goat gafr
    The next wave will say gafr for 'goat'.

    > word hill bryn
    The next wave will say bryn for 'hill'.

    > survey

    > settle raiders
    YEAR 164. The Cymry come as raiders, and settle the whole island. They ask
    each name once, of someone who is running away.

    The West End
    1.  Goat Hill > Gotoshir (borrowed) > Bryn Gotoshir ('hill' added again)
    2.  Heron Marsh > Sheronmar (borrowed)
    3.  Bee Hill > Bishir (borrowed)
    4.  Salt Creek > Zarkorik (borrowed)
    5.  Pig Landing > Biklandin (borrowed) > Bish Biklandin ('landing' added
        again)

    The Midlands
    6.  Angry Eel Creek > Anirkorik (borrowed) > Alo Rik (mistaken for their own
        'hungry mule')
    7.  Ghost Marsh > Goshmar (borrowed)
    8.  Lost Hat Hill > Loshatoshir (borrowed)
    9.  Tear Landing > Tirlandin (borrowed) > Chiren Dun (mistaken for their own
        'egg grandmother')
    10. Hat Hill > Shatoshir (borrowed)

    The East End
    11. Rat Landing > Ratolandin (borrowed)
    12. Faithful Dog Point > Vadokboin (borrowed)
    13. Sailor Creek > Zaikorik (borrowed)
    14. Upper Crow Hill > Koroshir (borrowed) > Gorshar (mistaken for their own
        'secret')
    15. Lower Crow Hill > Koroshir (borrowed)

    Type settle for another wave, or guide to visit centuries later.

    > gazetteer 1
    1.  Bryn Gotoshir, a hill in the West End
        Year 1     Goat Hill. From the dredgers' log: "You put up a ladder to see
                   farther, and come down just before the lightning."
        Year 164   Gotoshir. The Cymry don't know the English for 'goat' and
                   'hill', and keep the sound.
                   Bryn Gotoshir. The Cymry add their own bryn 'hill', to a name
                   that says so already.
        In all: bryn (Cymry 'hill') + goto (English 'goat') + shir (English
        'hill'). It says 'hill' twice.
    """)
}

test "a wave that's given the word that it would have coined comes as it would have" {
  check_transcript(5, """
    > survey

    > word hill jaz

    > settle
    YEAR 177. The Bayi come as traders, and settle the whole island. They pick up
    the local speech as quickly as the local debts.

    The West End
    1.  Gull Point > Kulbain (borrowed) > Kulbain-Yiba ('point' added again)
    2.  Wind Hill > Winhil (borrowed)
    3.  Bridge Creek > Baridkari (borrowed)
    4.  Letter Landing > Jibu-Shin (translated: 'letter landing')
    5.  Priest Creek > Barizkari (borrowed)

    The Midlands
    6.  Lower Cook Hill > Kukahil (borrowed) > Kukahil-Jaz ('hill' added again)
    7.  Upper Cook Hill > Kukahil (borrowed)
    8.  Dog Point > Dakabain (borrowed)
    9.  Rum Landing > Khul-Shin (translated: 'rum landing')
    10. Eel Creek > Ilkarika (borrowed) > Ilkarika-Had ('creek' added again)

    The East End
    11. Whale Point > Walbain (borrowed) > Al-Bain (mistaken for their own 'egg')
    12. Bell Landing > Khibu-Shin (translated: 'bell landing')
    13. Pig Landing > Buyan-Shin (translated: 'pig landing')
    14. Hungry Goat Hill > Hunrikadhil (borrowed) > Hun-Dika-Hil (mistaken for
        their own 'cart sword')
    15. Blue Creek > Balukari (borrowed) > Balukari-Had ('creek' added again)

    Type settle for another wave, or guide to visit centuries later.

    > glossary
    The Bayi came as traders in year 177.
        bell: khibu, in no. 12
        cart: hun, in no. 14
        creek: had, in no. 10 and no. 15
        egg: al, in no. 11
        hill: jaz (yours), in no. 6
        landing: shin, in no. 4, no. 9, no. 12 and no. 13
        letter: jibu, in no. 4
        pig: buyan, in no. 13
        point: yiba, in no. 1
        rum: khul, in no. 9
        sword: dika, in no. 14
    Other words: a=likhi an=damub anchor=ti and=zashim angry=wushu apple=jari
    at=im axe=ud baby=khubni barrel=dad basket=nazju battle=ziki bear=wasa
    beard=ira bed=kaha bee=hudju bishop=fad bitter=run black=jili blind=bilin
    blue=hasal boat=tuda bold=wish bone=niya book=tash boot=siriz bottle=usiz
    brave=habu bread=sirma bride=fi bridge=wi broken=khaju broom=ina brother=jizi
    bucket=miwu burnt=yishan butter=zuja by=du cake=dab candle=zila cat=ya
    chair=jizun cheese=rina clock=wuya coat=shi cold=katu cook=julu cow=shuban
    crab=ushu crooked=wa crow=khuz crown=yiwiz cup=aju dance=uwa dead=ib
    devil=fikha doctor=zud dog=jabu door=zayir dragon=yada dream=nud drum=mikhu
    drunken=bilkhi duck=kilri early=safu east=khi eel=mishzu empty=jufu
    faithful=wib fat=lar feather=nash fiddle=yun fire=muma fish=muwa flag=rar
    fog=kufad fool=luhal fox=kinu frog=babar ghost=mabu giant=rafa goat=yar
    gold=rush goose=dabuz grandmother=shuka great=khubu green=zin grey=bal
    gull=musi hammer=jib hare=babfid harp=shahud hat=luru hen=yabar heron=jitin
    holy=shanu honey=bushi hope=nazim horse=jalal hungry=fijal hunter=mishi in=fim
    ink=wiyu judge=jidkha kettle=yabu key=dul king=tabal kiss=yuz knife=dutin
    ladder=silash lamp=mazmash late=khil little=khid lonely=sikhi lost=ta
    loud=khaz lower=zuki lucky=duja mad=shikhud map=shihu marsh=tur mermaid=hukib
    merry=buz midnight=kamdin milk=fina miller=unul mirror=rul moon=zuwir
    mouse=khash mud=bana mule=khu needle=umi net=shukan north=ar oar=bur of=mud
    old=tanab on=sihush onion=kun otter=az owl=wilu ox=amar patient=aza pearl=dud
    pie=babu pillow=hitash pirate=tuwu plough=usha poet=lanhu priest=lu proud=zid
    quarrel=ana queen=tawu quick=wabil rain=jiyi rat=shadaz red=laja ring=kuku
    rope=ukha sad=lifi sailor=jinu saint=niri salt=ninu sandy=yuma seal=fur
    secret=ridu shadow=jisur sheep=rukhil shepherd=kub shirt=hakad silent=ni
    silver=ida sister=su sleepy=hush smoke=buju snake=milhid soldier=tid song=lina
    soup=huji south=dadu spider=khan spoon=nuna star=ruzu stony=luzsha
    stubborn=fusha sun=huyi swan=hani sweet=sam tailor=yaruz tea=ru tear=difi
    the=war thief=simi thunder=shush to=hud toad=wufi toe=bikha tooth=ibi
    tree=jadhad turnip=zaji uncle=khiru upper=nib west=diz wet=sishkam whale=isi
    wheel=kumka white=diri wicked=zazi widow=himi wind=shu wine=ja wise=khurun
    witch=zar wolf=khiba wool=tayiz
    """)
}
