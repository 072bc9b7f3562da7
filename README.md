# Names on New Land

Walk a freshly dredged island and name its hills, creeks and landings after whatever happens there.
Waves of settlers with invented languages then borrow your names, translate them or mistake them
for words of their own. Centuries later a guide tells you the legend of each name, and a gazetteer
tells you the truth.

## Playing

    stet build
    tmp/main

It reads one command from each line. `--seed N` chooses the island, and the same seed and commands
always give the same history.

| Command | What it does |
|-|-|
| `name WORDS` | Names the place where you stand, and walks on. `name a`, `b` or `c` takes a suggestion, and so does its letter followed by its words. |
| `survey` | Lets the crew name the places that are left. |
| `settle [CALLING]` | Brings the next wave. `traders` understand most, then `farmers`, `pilgrims` and `raiders`. Pilgrims mishear most. |
| `people NAME` | Names the next wave. |
| `word MEANING WORD` | Gives their word for a meaning. It sounds as it's spelled, with q and c (outside ch) as k, and x as ks. |
| `sounds SOUNDS` | Gives their sounds: ch, kh, ng, sh, th, or any letter but c, q and x. A consonant begins syllables or, after a hyphen, ends them. It takes at least two vowels, and five consonants that begin syllables. Where two would meet and spell a kh, ng, sh or th that you didn't give, the first is left out. |
| `order FORM` | Says how they'd write Goat Hill: `goat hill`, `hill goat`, `goat-hill` or `hill-goat`. |
| `translate PLACE` | Has the next wave translate that place's name. |
| `guide [PLACE]` | Tells the local legend of a name, or of them all. |
| `gazetteer [PLACE]` | Gives the true descent of a name, or of them all. |
| `glossary [PEOPLE]` | Lists a wave's words, or the latest wave's, and the names that they're in. |
| `walk [PLACE]`, `look`, `map` | Go somewhere, see it, and draw the island. |
| `help`, `quit` | List the commands, and leave. |

A PLACE is its number on the map, or its present name. For a whole history at once:

    printf 'survey\nsettle\nsettle\nsettle\nguide 12\ngazetteer 12\n' | tmp/main --seed 3

That ends with:

    > guide 12
    YEAR 643. Your guide, who is Gibin and has lived here always, raises an
    umbrella.

    12. Lakath Nenvadothil, a hill in the East End
        "Lakath is Gibin for 'hill'. Nenvadothil was a shepherd. In the year of
        the great flood, Nenvadothil climbed on top of a featherbed and refused to
        drown. The ground was so impressed that it rose up underneath. My
        grandmother knew someone who was there."

    For the truth, type gazetteer.

    > gazetteer 12
    12. Lakath Nenvadothil, a hill in the East End
        Year 1     Sleepy Doctor Hill. From the dredgers' log: "The doctor lies
                   down for a moment, and wakes to find the moon up and everyone
                   gone."
        Year 94    Fatohila. The Uti don't know the English for 'sleepy' and
                   'hill', and keep the sound.
                   Nene Fatohila. The Uti add their own nene 'hill', to a name
                   that says so already.
        Year 343   Nenvadothil. The Gibin find nobody who can explain it, and keep
                   the sound.
                   Lakath Nenvadothil. The Gibin add their own lakath 'hill', to a
                   name that says so already.
        In all: lakath (Gibin 'hill') + nen (Uti 'hill') + va (English 'sleepy') +
        do (English 'doctor') + thil (English 'hill'). It says 'hill' 3 times.

### A people of your own
`people`, `word`, `sounds` and `order` describe the next wave. Use any of them, at any time. The
next `settle` uses them up, and chance decides whatever you left out. Your people still translate
only what they've learned from the locals, unless you pick a name for them (see below). On island 2,
type:

    name Goat Hill
    people Sindar
    word hill amon
    word goat naeth
    sounds l m n r th -n -r e a i
    order hill goat
    survey
    settle traders

Then you can see what they made of it, and all of their language (shortened here):

    > gazetteer 1
    1.  Amon Naeth, a hill in the West End
        Year 1     Goat Hill. From the dredgers' log: "The wind takes the
                   captain's hat, and it is last seen heading out to sea."
        Year 80    Amon Naeth. The Sindar know the English for 'goat' and 'hill',
                   and translate it.
        In all: amon (Sindar 'hill') + naeth (Sindar 'goat').

    > glossary
    The Sindar came as traders in year 80.
        apple: ther, in no. 4
        boot: imi, in no. 11 and no. 15
        ...
        goat: naeth (yours), in no. 1
        great: mi, in no. 3 and no. 15
        hill: amon (yours), in no. 1, no. 7 and no. 14
        ...
    Other words: a=neme an=rir anchor=then and=methe angry=mithi at=nerthar
    ...

### Picking a name to be translated
`translate PLACE` makes sure that the next wave translates a name, even if they're raiders. On
island 40, type:

    name Goat Hill
    people Cymry
    word goat gafr
    word hill bryn
    survey
    translate 1
    settle raiders

The words that they pick up for it help them with other names too (shortened here):

    1.  Goat Hill > Bryn Gafr (translated: 'goat hill')
    ...
    10. Hat Hill > Bryn Levu (translated: 'hat hill')

Pick as many places as you like, and the next `settle` uses them all up. They translate the name
that the place has when they come, and add a word if that leaves it with a namesake. You can't pick
a name that has a borrowed part, which the locals can no longer explain, or a word with an
apostrophe, such as "Mabel's", which is taken for somebody's name.

### Playing an island again
`people` changes only what a wave is called, unless a later wave would have drawn that name. But
`word`, `sounds`, `order`, `translate` and a calling typed after `settle` may each change what
chance does from then on, including who comes later. That's so even for the calling that would have
come anyway. On island 5, `survey`, `settle`, `settle` ends with the Honka in year 356, and with
`order hill goat` before the first `settle`, it ends with the Dochin in 313.

You can keep a word that you like, though. Giving a wave the word that it would have coined for that
meaning leaves its year, its calling and its other words alone.

### Rude words
Settlers keep a few English slurs and obscenities out of the words that they coin and borrow. Only
a short list is screened, so a rude word may still slip through. What you type stays as typed, and
that includes the words that you give a people, until somebody borrows them.

## What's proved
The proofs are about the record that the program keeps of a history. These gaps apply to every rule:
- **Typing and printing** are only tested. That includes how a line is read, that it reaches the
  right command, which places a PLACE means, and all that's printed from the record.
- **How a name is written** is only tested. The proofs follow each part's meaning, language and
  sounds. They don't show that its letters match those sounds or the glossary, or that the parts
  come out in the right order.
- **Which letters count** when two names or words are compared is only tested.
- **That a command finishes** is only tested. The proofs say what's true once it has.

The numbers are those of the rules in NOTES.md.

1. No command changes or loses a place's original naming, or any step since. The present name is the
   result of the last step, and each step's name comes from the name before it:
   - A borrowing has only parts of the old name, none of them understood any more. That it sounds
     like the old name is only tested.
   - A mistake has one or two of the settlers' words, and may keep one part of the old name. The
     words mean something other than the parts that they replace, and sound like them by the
     program's own measure, which is only tested.
   - A name that's lengthened or told apart gains one word and keeps the rest. One that's cut short
     keeps one of its parts.

   A wave adds a step to every name in the districts that it settles, and to no other. The record
   credits those steps to the wave by its name. That no two waves share a name is only tested.
2. A wave translates a name only if it has learned every part, and none is a borrowed sound. The
   translation has the same meanings, part for part. A wave cuts a name down only to a word that it
   has learned for a kind of place, such as 'hill'. It learns words only from the languages spoken
   in the districts that it settles, and all that's understood of a name is in its district's
   language. That settlers ever learn, translate or cut by chance, and that the kind is the place's
   own, are only tested.
3. After a naming or a wave, no two places in a district have the same name. When namesakes are told
   apart, each of them gains a word.
4. A distinguishing word is true of the place, and false of every other in the district that had the
   name at that moment. The record lists just those places, and there's at least one. Each word
   means what you'd expect, and has the reason to match, as 'upper' has "it stands higher".
5. The guide, the gazetteer and the glossary are only tested.
6. A command that's refused changes nothing. Only `name`, `survey` and `settle` change the history
   or its random numbers. A game can't read the clock, a file or anything else but its seed and its
   commands. It isn't proved that looking leaves your description of the next wave alone, or that it
   picks no place.
7. No borrowing spells a screened run of letters, even across its parts, and nor does any word that
   a wave coined. That the list has the right seven runs, and that a borrowing changes just the
   right vowel, are only tested.
8. A wave has the name, the words, the sounds and the order in its description, and no two of its
   meanings share a word. A word is refused as a repeat just when you've given it for another
   meaning, and giving one changes no other. That `people`, `word`, `sounds` and `order` build that
   description, and that `settle` uses it, are only tested.
9. A wave's coined words have only its own sounds. So do its borrowings, but for a and i. If you
   gave the sounds, no two that meet in a coined word or a borrowing spell one that you didn't give,
   even where one part meets the next. That a and i come only from the screen, that just the right
   sound is left out, and that the wave's own name keeps to its sounds, are only tested.
10. `translate` picks just the places that you mean, and a pick lasts until the next wave. That wave
    translates the name that the place has by then, part for part, into its own language, and does
    nothing more to it than add distinguishing words. The translation is recorded with the wave's
    word order. A named place is refused only if a name that you meant has a borrowed part or
    somebody's name in it. Which words count as somebody's name is only tested.
11. `translate` changes nothing of the history or its random numbers, and no pick outlasts a wave.
12. That you can keep a coined word without changing the rest of the wave is only tested.

## What's only tested
Tests watch generated and fixed games, move by move (src/games.tests). Each is played with invented
waves, and again with waves that are described and may have names picked for them:
- The record is checked against rules 1 to 4 and 7 to 10, and each wave's choices against what it
  had learned.
- Every word of the gazetteer, and of the reports of waves and namesakes, is compared with what a
  witness of those moves would say, including the years, the reasons and the counts.
- The guide names the locals' language, gives the meaning that they hear, and knows nothing of what
  a borrowed part once meant.
- Every wave's glossary is compared with a search of the present names.

Other tests cover how names are read, borrowed, screened and mistaken, that `people` changes only a
wave's name, that a pick overrules chance without skipping a draw, the examples above, and a very
long name, history and vocabulary in the built program.

Some things are checked at run time, and the program stops if one is false:
- A place is named only once, and nobody settles until all are named.
- No wave settles under a name of yours that's already taken.
- A language has each word that's asked of it, including those of a picked name.
- Indexes and arithmetic stay in range, where the compiler can't prove it.
