# Notes

## Open questions
None.

## Rules that must always hold
1. Every name leads back, through recorded steps, to one original naming. Nothing that was recorded
   is ever changed or lost.
2. Settlers translate a name only if they understand every part of it, and the translation means
   what the name meant. There are no half translations. They cut a name down only to a word that
   they understand.
3. No two places in a district are left with the same name. When two end up with one, each gains a
   word. Capitals, spaces, hyphens and apostrophes don't tell names apart, so "Black Bird Hill" is
   "Blackbird Hill".
4. A distinguishing word is true of the place that gains it. It's judged only against the namesakes
   of that moment, so a Haven that's named later may lie north of North Haven.
5. The guide explains the name as the locals hear it, and the gazetteer tells what really happened.
6. The same seed and the same commands give the same history, and looking never changes it.
7. No word that settlers make, by coining or by borrowing, has one of the screened runs of letters
   in it: fag, fuk, kike, kunt, nig, rape or shit.

## Other rules
- A place is named once, in the words typed, with capitals but no "Hill" added. A name is in the
  letters a to z. Accents are dropped, punctuation counts as a space, and apostrophes are kept.
  Anything else is refused, including digits and signs such as &.
- A pair of apostrophes round a whole name are taken for quotation marks, and dropped.
- `name a`, `name b` and `name c` always pick a suggestion, even with punctuation, as in `name b)`,
  so no place can be called just "A". A suggestion's whole line, with its letter, picks it too.
- Namesakes are told apart as soon as they arise. A third place may later take the bare name.
- `survey` tells namesakes apart too, including the player's own names, but lists only the results.
  The gazetteer has the reasons.
- If places in different districts have the same name, `guide` and `gazetteer` give them all, and
  `walk` goes to the one with the lowest number.
- A place that's neither the highest, the largest nor the farthest in any useful way among its
  namesakes is told apart by its ground, as in "Red Hill".
- Settlers can learn any word that the player used, except one with an apostrophe, such as
  "Mabel's", which is taken for somebody's name.
- Settlers who understand a name translate it or, now and then, borrow it. They never mistake it.
- Nobody understands a borrowed part again, so a name that has one can't be translated, and no name
  is cut down to one.
- A borrowed name wears down to four syllables, and may lose whole parts.
- Wherever a finished borrowing would spell a screened run, even across its parts, the run's first
  vowel becomes a, or i if it was a. That's the name from then on, in sound and in spelling. It has
  no step or remark of its own, and the old spelling is shown nowhere.
- What the player typed isn't screened. Letters on either side of a space or a hyphen make no run.
- Settlers sometimes cut a name down to its word for hill or creek before they do anything else
  with it. They needn't understand what they drop, so "Mabel's Hill" may become "Hill" and then be
  translated. A name that they can't cut is dealt with whole, and nothing is said of cutting it.
- Nobody settles until every place is named. The first wave takes the whole island, and a later one
  may leave one district alone.
- The guide comes 300 years after the latest wave. More waves can still follow.
- Nothing is saved. To see a history again, give the same seed and the same commands.
