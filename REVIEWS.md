# Reviews

## 2027-01-08, at afcea7a
No bug found.

### What was tried
- The 16 examples and the ticket's 7 cases, which all print exactly what they give.
- 4,000 random games through the built program, with many namesakes, look-alike words (a, aa, aaa),
  smallest accents, every order, and picks before and after naming. A separate checker read only the
  printed text. It found no name twice in a district, no false distinguishing word (12,000 checked
  against the map and the scenes), no broken pick (49,000), no translation that differed from the
  glossary, and no screened run or stray letter in a coined or borrowed word. Each game had the same
  gazetteer when played again without `map`, `guide` and `glossary`.
- By hand: quotation marks, apostrophes, accents, names such as "Hill" and "North", odd place
  numbers, CR LF, a byte-order mark, bytes that aren't text, no input, a folder as input, a bad
  seed, and the program's own transcript as input.
- Size: 2,000 waves, a 20 MB name, and 15 picked namesakes of 20,000 words. Each took under 4 s.

### For the owner to decide
README.md or NOTES.md allows each of these, but a player could mind.
1. **Slurs that aren't on the list reach the map.** On island 286, `survey` and `settle` turn Bottle
   Landing into "Nazi Tar". With three waves, island 350 has "Wa Paki", island 191 "Homo La" and
   island 285 "Dago En". One of those four words stood whole in a wave's report in 30 of 2,000
   three-wave games. Should the list grow? That would change some islands' histories.
2. **A name with an apostrophe can never be picked.** On island 1, after `name Smugglers' Cove`,
   `translate` refuses it because "Smugglers' is taken for somebody's name". A place is named only
   once, so the player has to start again, which is what `translate` was meant to spare them. This
   is the open question in NOTES.md.
3. **Giving a wave the word that it would have had anyway changes the rest of it.** On island 5,
   `survey` and `settle` bring traders in year 177, whose word for hill is jaz. With `word hill jaz`
   before `settle`, they come as pilgrims in year 168, and the names differ. So a player who replays
   an island to keep a word that they liked loses the others. The rule that a coined word equal to
   the player's is coined afresh allows it, though here no two meanings clash.
4. **North Haven can lie south of two other Havens.** On island 7, type `name Haven` four times.
   Little Haven and Great Haven both lie north of North Haven, in the same district. Rule 4 allows
   it, and the owner has settled that rule once already.

## 2027-01-08, at 828ca7b
One small bug found. This review looked where the one above didn't.

### Bug
1. **`order` or `word` for one wave can change who comes after them.**
   - Input: on island 5, type `survey`, `order hill goat`, `settle`, `settle`.
   - Right answer: the second wave is the Honka, in year 356, as it is without the `order` line.
     NOTES.md says that a displaced word or order "still counts as drawn, so no later draw comes out
     differently for it". Its exception for a coined word that equals the player's doesn't apply.
   - What it did: the second wave is the Dochin, in year 313. That one line changed a later wave's
     name, year or calling in 86 of 500 three-wave games.
   - `word` does it more rarely. On island 100, `word hill amon` before the first of three `settle`s
     turns the third wave from Aku raiders in 405 into Bego farmers in 422. The first wave doesn't
     coin amon there.
   - The ticket that added these commands said only of `people` that it changes nothing else, so the
     owner may prefer to promise less in NOTES.md.

### What was tried
- The maps of 20,000 islands. Each shows all 15 numbers, with the right symbol by each.
- 3,000 random games of up to eight waves, with described peoples, picks, and awkward words such as
  "psst", "queue" and "HERO", checked from the printed text. Every printed name, typed back, found
  just its places. The guide dealt with every word of every name, and agreed with the gazetteer.
  Each "In all" spelled its name, each borrowing was one word of one to four syllables, and no reply
  was wider than 80 columns.
- 500 games played with and without one `people`, `word` or `order`. Neither `people` nor a word for
  a meaning that isn't on the island changed any wave's year or calling, or a later wave's name.
- A real terminal, and pipes fed a piece at a time, with a letter split between two writes, an arrow
  key, Ctrl-D and an interrupt. Each reply came before the next line was typed.
- The largest and smallest seeds, replaying a random island by its number, closed input, and output
  to a full device, which is reported.

### For the owner to decide
None of these is clearly ruled out, but a player could mind. The earlier four are still open.
1. **A people seem to have sounds that they weren't given.** On island 4, after
   `sounds p t k s h m n -t -s -k a i u`, `survey` and `settle`, their word for sad is pakhi. It's k
   and then h, but it reads as the sound kh, which is how `word` would take it. With those sounds, a
   new name had kh, sh or th in 157 of 200 one-wave games.
2. **A suggestion that's copied almost exactly keeps its letter for good.** On island 1,
   `name b) Tear Landing` picks the suggestion. But `name b Tear Landing`, `name b. Tear Landing`
   and `name b) Tear Landing.` all call the place "B Tear Landing", and a place is named only once.
3. **Asking for the calling that would have come anyway changes the history.** On island 1, `survey`
   and `settle` bring Hamun traders in year 171, and then the Ludur. With `settle traders`, the
   Hamun come in year 77, and then the Pure. So a player can't replay an island from its reports,
   unless they remember which callings they typed.
4. **A word that begins with an apostrophe gets no capital.** `name 'arry's hill` gives
   "'arry's Hill", and `people 'ewa` gives "the 'ewa".
