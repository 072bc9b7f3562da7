# Names on New Land

Walk a freshly dredged island and name its hills, creeks and landings after whatever happens there.
Waves of settlers with invented languages then borrow your names, translate them or mistake them
for words of their own. Centuries later a guide tells you the legend of each name, and a gazetteer
tells you the truth.

## Playing

    stet build
    tmp/main

It reads one command from each line. `--seed N` chooses the island, and the same seed and commands
always give the same history.

| Command | What it does |
|-|-|
| `name WORDS` | Names the place where you stand, and walks on. `name a`, `b` or `c` takes a suggestion. |
| `survey` | Lets the crew name the places that are left. |
| `settle [CALLING]` | Brings the next wave. `traders` understand most, then `farmers`, `pilgrims` and `raiders`. Pilgrims mishear most. |
| `guide [PLACE]` | Tells the local legend of a name, or of them all. |
| `gazetteer [PLACE]` | Gives the true descent of a name, or of them all. |
| `walk [PLACE]`, `look`, `map` | Go somewhere, see it, and draw the island. |
| `help`, `quit` | List the commands, and leave. |

A PLACE is its number on the map, or its present name. For a whole history at once:

    printf 'survey\nsettle\nsettle\nsettle\nguide 12\ngazetteer 12\n' | tmp/main --seed 3

That ends with:

    > guide 12
    YEAR 643. Your guide, who is Gibin and has lived here always, raises an
    umbrella.

    12. Lakath Nenethila, a hill in the East End
        "Lakath is Gibin for 'hill'. Nenethila was a shepherd. In the year of the
        great flood, Nenethila climbed on top of a featherbed and refused to
        drown. The ground was so impressed that it rose up underneath. My
        grandmother knew someone who was there."

    For the truth, type gazetteer.

    > gazetteer 12
    12. Lakath Nenethila, a hill in the East End
        Year 1     Sleepy Doctor Hill. From the dredgers' log: "The doctor lies
                   down for a moment, and wakes to find the moon up and everyone
                   gone."
        Year 94    Hill. The Uti keep only the part that means 'hill'.
                   Hila. The Uti don't know the English for 'hill', and keep the
                   sound.
                   Nene Hila. The Uti add their own nene 'hill', to a name that
                   says so already.
        Year 343   Nenethila. The Gibin find nobody who can explain it, and keep
                   the sound.
                   Lakath Nenethila. The Gibin add their own lakath 'hill', to a
                   name that says so already.
        In all: lakath (Gibin 'hill') + nene (Uti 'hill') + thila (English
        'hill'). It says 'hill' 3 times.

## What's proved
- Once a naming or a wave is over, no two places in a district have the same name. That the telling
  apart always finishes, that each namesake gains a word, and the comparing of two names' letters
  are only tested.
- No naming or wave changes or loses a place's original naming, or any step recorded since. The
  present name is stored nowhere else: it's the result of the last step.
- Settlers translate a name only if they have learned every part of it, and none of it is a borrowed
  sound. The translation has the same meanings, part for part, in their own language.
- A distinguishing word is chosen only if it passes its test, such as standing higher than every
  rival, and no comparison can fit two rivals both. That the test is given the right places, and
  that each word has the right test, are only tested.

## What's only tested
Generated games are checked step by step against the rules in NOTES.md (src/rules.tests). Tests also
cover how names are borrowed, mistaken and lengthened, that the guide knows nothing of a name's
past, that the gazetteer prints every step, and that looking never changes a history. Indexes and
arithmetic that the compiler can't prove safe are checked at run time.
