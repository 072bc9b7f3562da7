// The examples in README.md, which shortens some of these replies.
import server/scenarios
import ../transcripts { check_transcript }

with scenarios

test "a whole history goes as README.md says" {
  check_transcript(3, """
    > survey

    > settle

    > settle

    > settle

    > guide 12
    YEAR 643. Your guide, who is Gibin and has lived here always, raises an
    umbrella.

    12. Lakath Nenvadothil, a hill in the East End
        "Lakath is Gibin for 'hill'. Nenvadothil was a shepherd. In the year of
        the great flood, Nenvadothil climbed on top of a featherbed and refused to
        drown. The ground was so impressed that it rose up underneath. My
        grandmother knew someone who was there."

    For the truth, type gazetteer.

    > gazetteer 12
    12. Lakath Nenvadothil, a hill in the East End
        Year 1     Sleepy Doctor Hill. From the dredgers' log: "The doctor lies
                   down for a moment, and wakes to find the moon up and everyone
                   gone."
        Year 94    Fatohila. The Uti don't know the English for 'sleepy' and
                   'hill', and keep the sound.
                   Nene Fatohila. The Uti add their own nene 'hill', to a name
                   that says so already.
        Year 343   Nenvadothil. The Gibin find nobody who can explain it, and keep
                   the sound.
                   Lakath Nenvadothil. The Gibin add their own lakath 'hill', to a
                   name that says so already.
        In all: lakath (Gibin 'hill') + nen (Uti 'hill') + va (English 'sleepy') +
        do (English 'doctor') + thil (English 'hill'). It says 'hill' 3 times.
    """)
}

test "the people in README.md settle as it says" {
  check_transcript(2, """
    > name Goat Hill

    > people Sindar

    > word hill amon

    > word goat naeth

    > sounds l m n r th -n -r e a i

    > order hill goat

    > survey

    > settle traders

    > gazetteer 1
    1.  Amon Naeth, a hill in the West End
        Year 1     Goat Hill. From the dredgers' log: "The wind takes the
                   captain's hat, and it is last seen heading out to sea."
        Year 80    Amon Naeth. The Sindar know the English for 'goat' and 'hill',
                   and translate it.
        In all: amon (Sindar 'hill') + naeth (Sindar 'goat').

    > glossary
    The Sindar came as traders in year 80.
        apple: ther, in no. 4
        boot: imi, in no. 11 and no. 15
        burnt: mali, in no. 7
        cat: rera, in no. 12
        creek: anar, in no. 3, no. 5, no. 10, no. 11 and no. 15
        goat: naeth (yours), in no. 1
        great: mi, in no. 3 and no. 15
        hill: amon (yours), in no. 1, no. 7 and no. 14
        hope: thina, in no. 14
        ladder: thema, in no. 7
        landing: rinthen, in no. 6, no. 9 and no. 12
        little: mani, in no. 5 and no. 11
        oar: amar, in no. 4 and no. 9
        proud: thari, in no. 12
        salt: nela, in no. 10
        seal: mena, in no. 6
    Other words: a=neme an=rir anchor=then and=methe angry=mithi at=nerthar
    axe=thinni baby=ramar barrel=natha basket=are battle=ethi bear=men beard=imar
    bed=mire bee=nen bell=thithan bishop=nan bitter=rale black=nine blind=leler
    blue=ranme boat=ale bold=re bone=rele book=lani bottle=remir brave=lama
    bread=ile bride=rini bridge=lima broken=rer broom=thine brother=nile bucket=ir
    butter=len by=nale cake=rithi candle=amer cart=nethi chair=larma cheese=lile
    clock=an coat=lire cold=nalin cook=mer cow=lini crab=mame crooked=nirli
    crow=mimen crown=nira cup=tha dance=than dead=matha devil=nerir doctor=lame
    dog=marar door=lithi dragon=emi dream=thimir drum=lather drunken=nemi
    duck=thir early=anli east=relir eel=ne egg=en empty=mami faithful=rethe
    fat=methen feather=rina fiddle=linen fire=mere fish=mima flag=thelir fog=rar
    fool=rana fox=lali frog=ma ghost=le giant=nila gold=reli goose=min
    grandmother=lithe green=rithe grey=nathir gull=nir hammer=thathi hare=lere
    harp=ler hat=manre hen=lirna heron=remar holy=lin honey=lirar horse=thithi
    hungry=mirren hunter=nin in=memi ink=thilir judge=lan kettle=rethir key=nanni
    king=metha kiss=lime knife=rimar lamp=lir late=tharther letter=marli
    lonely=nathe lost=lera loud=la lower=nithe lucky=thethi mad=ra map=ethen
    marsh=namen mermaid=er merry=minli midnight=memer milk=rirri miller=lithin
    mirror=lala moon=lena mouse=ni mud=marre mule=rala needle=melir net=lirren
    north=manrer of=in old=lane on=thetha onion=lale otter=nele owl=mema ox=ime
    patient=theli pearl=ran pie=ramir pig=thin pillow=mare pirate=lanthin
    plough=man poet=nemer point=thenmir priest=raner quarrel=neli queen=larer
    quick=miri rain=nitha rat=thimi red=nethan ring=ima rope=nanthi rum=linra
    sad=thena sailor=thinna saint=mar sandy=ethe secret=thili shadow=rarer
    sheep=enlar shepherd=thar shirt=lanrir silent=liler silver=mir sister=ar
    sleepy=thinir smoke=nima snake=ri soldier=leri song=ren soup=name south=mamar
    spider=mili spoon=liri star=nenthar stony=thanme stubborn=mether sun=lertha
    swan=me sweet=rinan sword=lirer tailor=rime tea=thamer tear=thatha the=arir
    thief=thithe thunder=ather to=rener toad=manla toe=rin tooth=ner tree=innir
    turnip=lethar uncle=thethe upper=eni west=ilen wet=eme whale=ranrar
    wheel=linre white=ninma wicked=thiman widow=rirer wind=mannir wine=lar
    wise=nithi witch=nar wolf=ritha wool=nimi
    """)
}

test "raiders translate a picked name, and use its words on other names too" {
  check_transcript(40, """
    > name Goat Hill

    > people Cymry

    > word goat gafr

    > word hill bryn

    > survey

    > translate 1
    The next wave will translate no. 1, Goat Hill.

    > settle raiders
    YEAR 164. The Cymry come as raiders, and settle the whole island. They ask
    each name once, of someone who is running away.

    The West End
    1.  Goat Hill > Bryn Gafr (translated: 'goat hill')
    2.  Heron Marsh > Sheronmar (borrowed)
    3.  Bee Hill > Bishir (borrowed)
    4.  Salt Creek > Zarkorik (borrowed)
    5.  Pig Landing > Biklandin (borrowed)

    The Midlands
    6.  Angry Eel Creek > Anirkorik (borrowed) > Rashan Anirkorik ('creek' added
        again)
    7.  Ghost Marsh > Goshmar (borrowed) > Gish Mar (mistaken for their own 'lucky
        candle')
    8.  Lost Hat Hill > Loshatoshir (borrowed)
    9.  Tear Landing > Tirlandin (borrowed)
    10. Hat Hill > Bryn Levu (translated: 'hat hill')

    The East End
    11. Rat Landing > Ratolandin (borrowed) > Bish Ratolandin ('landing' added
        again)
    12. Faithful Dog Point > Vadokboin (borrowed)
    13. Sailor Creek > Zaikorik (borrowed)
    14. Upper Crow Hill > Koroshir (borrowed) > Koroshir Dak ('upper' added, to
        tell it apart)
    15. Lower Crow Hill > Koroshir (borrowed) > Koroshir Bema ('lower' added, to
        tell it apart)

    Type settle for another wave, or guide to visit centuries later.

    > gazetteer 1
    1.  Bryn Gafr, a hill in the West End
        Year 1     Goat Hill. From the dredgers' log: "You put up a ladder to see
                   farther, and come down just before the lightning."
        Year 164   Bryn Gafr. The Cymry know the English for 'goat' and 'hill',
                   and translate it.
        In all: bryn (Cymry 'hill') + gafr (Cymry 'goat').
    """)
}

test "the Honka come second to island 5, if no order is given" {
  check_transcript(5, """
    > survey

    > settle

    > settle
    YEAR 356. The Honka come as traders, and settle the West End and the East End.
    They pick up the local speech as quickly as the local debts.

    The West End
    1.  Kulbain-Yiba > Kubayiba (borrowed)
    2.  Winhil > Winhiru (borrowed)
    3.  Baridkari > Barikari (borrowed) > Na-Barikari ('creek' added again) >
        Na-Barikari-Behin ('great' added, to tell it apart)
    4.  Jibu-Shin > Wu-Wito (translated: 'letter landing')
    5.  Barizkari > Barikari (borrowed) > Na-Barikari ('creek' added again) >
        Na-Barikari-Anga ('little' added, to tell it apart)

    The East End
    11. Al-Bain > Arubain (borrowed)
    12. Khibu-Shin > Wu-Kun (translated: 'bell landing')
    13. Buyan-Shin > Wu-Nuda (translated: 'pig landing')
    14. Hun-Dika-Hil > Hundihiru (borrowed)
    15. Balukari-Had > Bakahadu (borrowed) > Na-Bakahadu ('creek' added again)

    Type settle for another wave, or guide to visit centuries later.
    """)
}

test "an order for one wave may change who comes later" {
  check_transcript(5, """
    > survey

    > order hill goat

    > settle
    YEAR 177. The Bayi come as traders, and settle the whole island. They pick up
    the local speech as quickly as the local debts.

    The West End
    1.  Gull Point > Kulbain (borrowed) > Yiba Kulbain ('point' added again)
    2.  Wind Hill > Winhil (borrowed)
    3.  Bridge Creek > Baridkari (borrowed)
    4.  Letter Landing > Shin Jibu (translated: 'letter landing')
    5.  Priest Creek > Barizkari (borrowed)

    The Midlands
    6.  Lower Cook Hill > Kukahil (borrowed) > Jaz Kukahil ('hill' added again)
    7.  Upper Cook Hill > Kukahil (borrowed)
    8.  Dog Point > Dakabain (borrowed)
    9.  Rum Landing > Shin Khul (translated: 'rum landing')
    10. Eel Creek > Ilkarika (borrowed) > Had Ilkarika ('creek' added again)

    The East End
    11. Whale Point > Walbain (borrowed) > Yiba Walbain ('point' added again)
    12. Bell Landing > Shin Khibu (translated: 'bell landing')
    13. Pig Landing > Shin Buyan (translated: 'pig landing')
    14. Hungry Goat Hill > Hunrikadhil (borrowed) > Jaz Hunrikadhil ('hill' added
        again)
    15. Blue Creek > Balukari (borrowed)

    Type settle for another wave, or guide to visit centuries later.

    > settle
    YEAR 313. The Dochin come as traders, and settle the West End and the East
    End. They pick up the local speech as quickly as the local debts.

    The West End
    1.  Yiba Kulbain > Yikubain (borrowed) > Sun-Yikubain ('point' added again)
    2.  Winhil > Winhiru (borrowed)
    3.  Baridkari > Barikari (borrowed) > Gun-Barikari ('creek' added again)
    4.  Shin Jibu > Zeyo-Wito (translated: 'letter landing')
    5.  Barizkari > Barikari (borrowed)

    The East End
    11. Yiba Walbain > Yiwabain (borrowed) > Sun-Yiwabain ('point' added again)
    12. Shin Khibu > Shinhibu (borrowed)
    13. Shin Buyan > Zeyo-Nuda (translated: 'pig landing')
    14. Jaz Hunrikadhil > Dahunkahi (borrowed) > Wu-Dahunkahi ('hill' added again)
    15. Balukari > Barukari (borrowed) > Gun-Barukari ('creek' added again)

    Type settle for another wave, or guide to visit centuries later.
    """)
}
