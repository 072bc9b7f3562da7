# Notes

## Open questions
None.

## Rules that must always hold
1. Every name leads back, through recorded steps, to one original naming. Nothing that was recorded
   is ever changed or lost.
2. Settlers translate a name only if they understand every part of it, and the translation means
   what the name meant. There are no half translations. They cut a name down only to a word that
   they understand.
3. No two places in a district are left with the same name. Capitals, spaces, hyphens and
   apostrophes don't tell names apart, so "Black Bird Hill" is "Blackbird Hill". Each namesake gains
   a word that's true of it. That's judged only against the namesakes of that moment, so a Haven
   that's named later may lie north of North Haven.
4. The guide explains the name as the locals hear it, and the gazetteer tells what really happened.
5. The same seed and the same commands give the same history, and looking never changes it.
6. No word that settlers coin or borrow has one of the screened runs of letters in it, even across
   its parts: fag, fuk, kike, kunt, nig, rape or shit. What the player typed isn't screened, but
   borrowings of it are.
7. A wave is as the player described it. It uses exactly the word that it was given for a meaning,
   and no two of its meanings share a word, whatever their capitals and apostrophes. Giving it the
   word that it would have coined for that meaning leaves its year, its calling and its other words
   alone. If it was given its sounds, it coins and borrows nothing that has or spells another,
   except for a vowel that the screen changes.
8. When the player is told that the next wave will translate a name, they do, word for word, in
   their own words and order. It's the name that the place has when they come, and rule 3 may then
   add a word to it. A pick changes nothing on the island until that wave, and binds none after it.

## Other rules
### Naming
- A place is named once, in the words typed, with capitals but no "Hill" added. A name is in the
  letters a to z. Accents are dropped, and punctuation counts as a space. Anything else is refused,
  including digits and signs such as &.
- An apostrophe is kept, and doesn't end a word, but a pair round a whole name are dropped as
  quotation marks. A word's capital goes on its first letter, as in "'Arry's Hill" and "the 'Ewa".
- A suggestion's letter always takes it, even with punctuation, as in `name b)`, so no place can be
  called just "A". If words follow, the letter has to be a word by itself, and they have to be that
  same suggestion, whatever the capitals, spaces and punctuation. Anything else is the player's own
  name, such as "Boar Landing" or "B'oar Landing" where b is Oar Landing.
- Namesakes are told apart as soon as they arise, and a third place may later take the bare name.
  One that's neither the highest, the largest nor the farthest in any useful way is told apart by
  its ground, as in "Red Hill". `survey` tells them apart too, even the player's own, but leaves the
  reasons to the gazetteer.

### Settling
- The first wave takes the whole island, and a later one may leave one district alone.
- No wave is called English, or by an earlier wave's name, whatever the capitals and apostrophes.
  `people` refuses such a name, and a drawn one is drawn again.
- Settlers can learn any word that the player used in a name, except one with an apostrophe.
- Settlers who understand a name translate it or, now and then, borrow it. They never mistake it.
- Settlers sometimes cut a name down to its word for hill or creek before they do anything else
  with it. They needn't understand what they drop, so "Mabel's Hill" may become "Hill" and then be
  translated. A name that they can't cut is dealt with whole, and nothing is said of cutting it.
- A borrowed name wears down to four syllables, and may lose whole parts. Nobody understands a
  borrowed part again.
- Screening comes last in a borrowing. The first vowel of each run becomes a, or i if it was a, and
  that's the name from then on, in sound and in spelling. There's no step or remark for it, and the
  old spelling is shown nowhere. Letters on either side of a space or a hyphen make no run.

### Describing and picking
- `people`, `word`, `sounds` and `order` each replace what they last said, and `word` only for that
  meaning. A `settle` that's refused uses up neither the description nor the picks.
- A wave's name, its words and its order are always drawn, and the player's then take their places.
  What was displaced still counts as drawn. A coined word that the player gave for a different
  meaning is coined afresh. A word for a meaning that the wave would have had no word for otherwise
  changes nothing but the glossary.
- In `word`, the first space ends the meaning, and each side is then read as a place's name is. The
  word sounds as it would without its apostrophes, and with k or ks written for its c, q and x, so
  "t'h" is the one sound th, and "qh" is kh.
- Only spaces separate the sounds in `sounds`. The reply lists the consonants that begin syllables,
  then those that end them, and then the vowels, each in the order given.
- Two given sounds may spell kh, ng, sh or th if that was given, with or without a hyphen. Otherwise
  the first is left out of the words and the name that the wave coins, and of a borrowing once it
  has worn down, even across its parts. Only then is a word screened, or compared with their others.
  No sound is left out of the player's words, or by a wave that wasn't given its sounds.
- Chance is drawn as usual for a picked place, and then overruled. The wave settles its district,
  learns the name's words on top of what chance taught it, and doesn't cut the name short, though it
  may cut its neighbours. Picking a place twice is the same as once.
- `translate` refuses a place that has no name yet, and an apostrophe anywhere in an English word. A
  word that the player gave a wave, such as "'amon", has a meaning, so it can be picked. A name
  picks every place that has it, or none if one of them is refused.

### Looking
- If places in different districts have the same name, `guide` and `gazetteer` give them all, and
  `walk` goes to the one with the lowest number.
- `glossary` gives a word as its language spells it, however it has worn down in a name, and lists a
  place once. It leaves out "Other words" if there are none.
- The guide comes 300 years after the latest wave. More waves can still follow.
