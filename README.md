# Names on New Land

This is a terminal game for worldbuilders, which grows place names that have a history. You walk a
freshly dredged island and name its hills, creeks and landings after whatever happens there.
Settlers with invented languages then borrow your names, translate them or mistake them for words of
their own. Centuries later a guide tells you the legend of each name, and a gazetteer tells you the
truth.

An island has 15 places, five in each of three *districts*: the West End, the Midlands and the East
End. Once every place has a name, settlers come in *waves*. Each wave is one people, with its own
language and a *calling*, such as farmers, which decides how much of the local speech it learns. Two
places in a district that end up with the same name are *namesakes*, and each then gains a word to
tell it apart, as in North Haven and South Haven.

## Playing

Build the program, and run it:

    stet build
    tmp/main

It shows you the island and the first place, with three suggestions for its name, and then reads one
command from each line. `--seed N` chooses the island, and the same seed and commands always give
the same history.

This plays a whole history on island 3. The crew name every place, three waves come, and then you
ask about place 12:

    printf 'survey\nsettle\nsettle\nsettle\nguide 12\ngazetteer 12\n' | tmp/main --seed 3

That ends with:

    > guide 12
    YEAR 643. Your guide, who is Gibin and has lived here always, raises an
    umbrella.

    12. Lakath Nenvadothil, a hill in the East End
        "Lakath is Gibin for 'hill'. Nenvadothil was a shepherd. In the year of
        the great flood, Nenvadothil climbed on top of a featherbed and refused to
        drown. The ground was so impressed that it rose up underneath. My
        grandmother knew someone who was there."

    For the truth, type gazetteer.

    > gazetteer 12
    12. Lakath Nenvadothil, a hill in the East End
        Year 1     Sleepy Doctor Hill. From the dredgers' log: "The doctor lies
                   down for a moment, and wakes to find the moon up and everyone
                   gone."
        Year 94    Fatohila. The Uti don't know the English for 'sleepy' and
                   'hill', and keep the sound.
                   Nene Fatohila. The Uti add their own nene 'hill', to a name
                   that says so already.
        Year 343   Nenvadothil. The Gibin find nobody who can explain it, and keep
                   the sound.
                   Lakath Nenvadothil. The Gibin add their own lakath 'hill', to a
                   name that says so already.
        In all: lakath (Gibin 'hill') + nen (Uti 'hill') + va (English 'sleepy') +
        do (English 'doctor') + thil (English 'hill'). It says 'hill' 3 times.

### Commands
A PLACE is its number on the map, or its present name.

| Command | What it does |
|-|-|
| `name WORDS` | Names the place where you stand, and walks on. `name a`, `b` or `c` takes a suggestion, and so does its letter followed by its words. |
| `survey` | Lets the crew name the places that are left. |
| `settle [CALLING]` | Brings the next wave. `traders` understand most, then `farmers`, `pilgrims` and `raiders`. Pilgrims mishear most. |
| `people NAME` | Names the next wave. |
| `word MEANING WORD` | Gives their word for a meaning. It sounds as it's spelled, with q and c (outside ch) as k, and x as ks. |
| `sounds SOUNDS` | Gives their sounds: ch, kh, ng, sh, th, or any letter but c, q and x. A consonant begins syllables or, after a hyphen, ends them. It takes at least two vowels, and five consonants that begin syllables. Where two would meet and spell a kh, ng, sh or th that you didn't give, the first is left out. |
| `order FORM` | Says how they'd write Goat Hill: `goat hill`, `hill goat`, `goat-hill` or `hill-goat`. |
| `translate PLACE` | Has the next wave translate that place's name. |
| `guide [PLACE]` | Tells the local legend of a name, or of them all. |
| `gazetteer [PLACE]` | Gives the true descent of a name, or of them all. |
| `glossary [PEOPLE]` | Lists a wave's words, or the latest wave's, and the names that they're in. |
| `walk [PLACE]`, `look`, `map` | These take you to a place, describe it, and draw the island. |
| `help`, `quit` | These list the commands, and end the game. |

### A people of your own
`people`, `word`, `sounds` and `order` describe the next wave. Use any of them, at any time. The
next `settle` uses them up, and chance decides whatever you left out. Your people still translate
only what they've learned from the locals, unless you pick a name for them (see below). On island 2,
type:

    name Goat Hill
    people Sindar
    word hill amon
    word goat naeth
    sounds l m n r th -n -r e a i
    order hill goat
    survey
    settle traders

Then you can see what they made of it, and all of their language (shortened here):

    > gazetteer 1
    1.  Amon Naeth, a hill in the West End
        Year 1     Goat Hill. From the dredgers' log: "The wind takes the
                   captain's hat, and it is last seen heading out to sea."
        Year 80    Amon Naeth. The Sindar know the English for 'goat' and 'hill',
                   and translate it.
        In all: amon (Sindar 'hill') + naeth (Sindar 'goat').

    > glossary
    The Sindar came as traders in year 80.
        apple: ther, in no. 4
        boot: imi, in no. 11 and no. 15
        ...
        goat: naeth (yours), in no. 1
        great: mi, in no. 3 and no. 15
        hill: amon (yours), in no. 1, no. 7 and no. 14
        ...
    Other words: a=neme an=rir anchor=then and=methe angry=mithi at=nerthar
    ...

### Picking a name to be translated
`translate PLACE` *picks* a name, which makes sure that the next wave translates it, even if they're
raiders. On island 40, type:

    name Goat Hill
    people Cymry
    word goat gafr
    word hill bryn
    survey
    translate 1
    settle raiders

The words that they learn for it help them with other names too (shortened here):

    1.  Goat Hill > Bryn Gafr (translated: 'goat hill')
    ...
    10. Hat Hill > Bryn Levu (translated: 'hat hill')

Pick as many places as you like, and the next `settle` uses them all up. They translate the name
that the place has when they come, and add a word if that leaves it with a namesake. You can't pick
a name that has a borrowed part, which the locals can no longer explain, or an English word with an
apostrophe, such as "Mabel's", which is taken for somebody's name.

### Playing an island again
Nothing is saved, so to see a history again, give the same seed and the same commands.

`people` changes only what a wave is called, unless a later wave would have drawn that name. But
`word`, `sounds`, `order`, `translate` and a calling typed after `settle` may each change what
chance does from then on, including who comes later. That's so even for the calling that would have
come anyway. On island 5, `survey`, `settle`, `settle` ends with the Honka in year 356, and with
`order hill goat` before the first `settle`, it ends with the Dochin in 313.

You can keep a word that you like, though. Giving a wave the word that it would have coined for that
meaning leaves its year, its calling and its other words alone.

### Rude words
Settlers keep a few English slurs and obscenities out of the words that they coin and borrow. Only
a short list is screened, so a rude word may still slip through. What you type stays as typed, and
that includes the words that you give a people, until somebody borrows them.

## What's proved
The program keeps a record of each name: how it was first given, and every step since. The compiler
proves these things of that record, for any island and any command that finishes.

- **Nothing is lost.** No command changes or drops a place's first name or any step since. Each step
  makes its name out of the one before, and the last gives the present name.
- **A wave touches just its own districts.** It adds a step to every name there, and to no other.
- **Settlers translate only what they've learned.** They learn words only from the languages of the
  districts that they settle. A translation has the same meanings, part for part, and a name is cut
  short only to a word that they've learned.
- **Namesakes are told apart.** No two places in a district are left with the same name. Each
  namesake gains a word that's true of it, and false of the others that had the name at that moment.
- **Rude words are screened.** No coined word of a wave's language, and no borrowing, spells
  anything on the screened list.
- **A wave matches its description.** It has the name, the words, the sounds and the order that are
  in it, and no two of its meanings share a word.
- **A wave keeps to its sounds.** It coins and borrows with no others, but for a and i in a
  borrowing. If you gave the sounds, no two that meet there spell one that you didn't give.
- **A pick is kept.** The next wave translates the name that the place has by then, and at most adds
  words to tell it apart. No later wave is bound. A named place is refused only if a name that you
  meant has a borrowed part or somebody's name in it.
- **Looking is safe.** Only `name`, `survey` and `settle` change the history or its random numbers,
  and a refused command changes nothing. A game reads nothing but its seed and its commands.

## What's only tested
The proofs stop at the record. Everything else is only tested, including these:

- **Typing:** how a line is read, which command it reaches and which places it means. That includes
  how `people`, `word`, `sounds` and `order` build a description, that `settle` uses it, and that
  looking leaves it and your picks alone.
- **Printing:** all that's printed, including the guide, the gazetteer and the glossary. That
  includes whether a name's letters match its sounds and the glossary, and the order of its parts.
- **Comparing:** which letters count when two names or words are compared, which words count as
  somebody's name, and what's on the screened list.
- **Sound:** that a borrowing or a mistake sounds like the old name, which vowel the screen changes,
  which sound is left out where two meet, and that a wave's own name keeps to its sounds.
- **Chance:** that settlers ever learn, translate or cut a name short unasked, that they cut it to
  the word for its own kind of place, that no two waves share a name, and that you can keep a coined
  word without changing the rest of its wave.
- **Finishing:** that every command ends, even with a very long name, history or vocabulary.

A few things are checked as the program runs, and it stops if one is false. A place is named only
once, nobody settles until all are named, and no wave takes a name of yours that's already taken. A
language has each word that's asked of it, and indexes and arithmetic stay in range.

## Working on it
`stet prove` checks the proofs, and `stet test --scripts` runs the tests. NOTES.md lists the rules.

| Where | What's there |
|-|-|
| src/session.stet and src/session/ | These read each command and carry it out. |
| src/world.stet | This holds the history. Players' histories depend on the order of its random draws. |
| src/rules.tests and src/rules/ | These check each rule after every move of generated games. |
| src/cases/ | These are whole games, grouped by subject, with what they should print. They include the examples above, and go through the real main. |
| test/run.sh | This plays very large games through the built program. |
