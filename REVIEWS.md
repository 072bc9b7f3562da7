# Reviews

## 2027-01-08, at afcea7a
No bug found.

### What was tried
- The 16 examples and the ticket's 7 cases, which all print exactly what they give.
- 4,000 random games through the built program, with many namesakes, look-alike words (a, aa, aaa),
  smallest accents, every order, and picks before and after naming. A separate checker read only the
  printed text. It found no name twice in a district, no false distinguishing word (12,000 checked
  against the map and the scenes), no broken pick (49,000), no translation that differed from the
  glossary, and no screened run or stray letter in a coined or borrowed word. Each game had the same
  gazetteer when played again without `map`, `guide` and `glossary`.
- By hand: quotation marks, apostrophes, accents, names such as "Hill" and "North", odd place
  numbers, CR LF, a byte-order mark, bytes that aren't text, no input, a folder as input, a bad
  seed, and the program's own transcript as input.
- Size: 2,000 waves, a 20 MB name, and 15 picked namesakes of 20,000 words. Each took under 4 s.

### For the owner to decide
README.md or NOTES.md allows each of these, but a player could mind.
1. **Slurs that aren't on the list reach the map.** On island 286, `survey` and `settle` turn Bottle
   Landing into "Nazi Tar". With three waves, island 350 has "Wa Paki", island 191 "Homo La" and
   island 285 "Dago En". One of those four words stood whole in a wave's report in 30 of 2,000
   three-wave games. Should the list grow? That would change some islands' histories.
2. **A name with an apostrophe can never be picked.** On island 1, after `name Smugglers' Cove`,
   `translate` refuses it because "Smugglers' is taken for somebody's name". A place is named only
   once, so the player has to start again, which is what `translate` was meant to spare them. This
   is the open question in NOTES.md.
3. **Giving a wave the word that it would have had anyway changes the rest of it.** On island 5,
   `survey` and `settle` bring traders in year 177, whose word for hill is jaz. With `word hill jaz`
   before `settle`, they come as pilgrims in year 168, and the names differ. So a player who replays
   an island to keep a word that they liked loses the others. The rule that a coined word equal to
   the player's is coined afresh allows it, though here no two meanings clash.
4. **North Haven can lie south of two other Havens.** On island 7, type `name Haven` four times.
   Little Haven and Great Haven both lie north of North Haven, in the same district. Rule 4 allows
   it, and the owner has settled that rule once already.
