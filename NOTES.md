# Notes

## Open questions
None.

## Rules that must always hold
1. Every name leads back, through recorded steps, to one original naming. Nothing that was recorded
   is ever changed or lost.
2. Settlers translate a name only if they understand every part of it, and the translation means
   what the name meant. There are no half translations. They cut a name down only to a word that
   they understand.
3. No two places in a district are left with the same name. When two end up with one, each gains a
   word. Capitals, spaces, hyphens and apostrophes don't tell names apart, so "Black Bird Hill" is
   "Blackbird Hill".
4. A distinguishing word is true of the place that gains it. It's judged only against the namesakes
   of that moment, so a Haven that's named later may lie north of North Haven.
5. The guide explains the name as the locals hear it, and the gazetteer tells what really happened.
6. The same seed and the same commands give the same history, and looking never changes it.
7. No word that settlers make, by coining or by borrowing, has one of the screened runs of letters
   in it: fag, fuk, kike, kunt, nig, rape or shit. The player's own words aren't screened, but
   borrowings of them are.
8. A wave uses exactly the word that the player gave it for a meaning, and no two of its meanings
   share a word. Capitals and apostrophes don't tell words apart.
9. A wave that was given its sounds coins and borrows nothing that has or spells another, except for
   a vowel that the screen changes.
10. When the player is told that the next wave will translate a name, they do, word for word, in
    their own words and order. It's the name that the place has when they come, and rule 3 may then
    add a word to it.
11. Picking a place changes nothing on the island until the next wave comes, and binds no wave after
    that.
12. Giving a wave the word that it would have coined for that meaning leaves its year, its calling
    and its other words alone.

## Other rules
- A place is named once, in the words typed, with capitals but no "Hill" added. A name is in the
  letters a to z. Accents are dropped, punctuation counts as a space, and apostrophes are kept.
  Anything else is refused, including digits and signs such as &.
- Wherever a word takes a capital, it goes on the first letter, as in "'Arry's Hill" and "the 'Ewa".
- A pair of apostrophes round a whole name are taken for quotation marks, and dropped.
- `name a`, `name b` and `name c` always pick a suggestion, even with punctuation, as in `name b)`,
  so no place can be called just "A". A suggestion's letter, as a word by itself, followed by that
  same suggestion, picks it too, whatever the capitals, spaces and punctuation. Anything else is the
  player's own name, such as "Boar Landing" or "B'oar Landing" where b is Oar Landing.
- Namesakes are told apart as soon as they arise. A third place may later take the bare name.
- `survey` tells namesakes apart too, including the player's own names, but lists only the results.
  The gazetteer has the reasons.
- If places in different districts have the same name, `guide` and `gazetteer` give them all,
  `translate` picks them all, and `walk` goes to the one with the lowest number.
- A place that's neither the highest, the largest nor the farthest in any useful way among its
  namesakes is told apart by its ground, as in "Red Hill".
- Settlers can learn any word that the player used, except one with an apostrophe, such as
  "Mabel's", which is taken for somebody's name.
- Settlers who understand a name translate it or, now and then, borrow it, unless it was picked.
  They never mistake it.
- Nobody understands a borrowed part again, so a name that has one can't be translated, and no name
  is cut down to one.
- A borrowed name wears down to four syllables, and may lose whole parts.
- Wherever a finished borrowing would spell a screened run, even across its parts, the run's first
  vowel becomes a, or i if it was a. That's the name from then on, in sound and in spelling. It has
  no step or remark of its own, and the old spelling is shown nowhere.
- What the player typed isn't screened. Letters on either side of a space or a hyphen make no run.
- Settlers sometimes cut a name down to its word for hill or creek before they do anything else
  with it. They needn't understand what they drop, so "Mabel's Hill" may become "Hill" and then be
  translated. A name that they can't cut is dealt with whole, and nothing is said of cutting it.
- Nobody settles until every place is named. The first wave takes the whole island, and a later one
  may leave one district alone, unless a place there was picked.
- `people`, `word`, `sounds` and `order` describe the next wave. Each replaces what it last said
  (`word` only for that meaning), and the next `settle` that succeeds uses them all up.
- No wave is called English, or by an earlier wave's name, whatever the capitals and apostrophes.
  `people` refuses such a name, and a drawn one is drawn again, so chance may then fall differently.
- A wave's name, its words and its order are always drawn, and the player's then take their places.
  What was displaced still counts as drawn. So `people` changes only what that wave is called, and
  no later draw comes out differently for it, unless a later wave would have drawn that name.
- `word`, `sounds`, `order`, `translate` and a calling typed after `settle` may each change what
  chance does from then on, including who comes later. That's so even for the calling that would
  have come anyway.
- A coined word that equals one of the player's is coined afresh only if the player's is for a
  different meaning. That's so even for a meaning that the wave would have had no word for, which
  otherwise changes nothing but the glossary.
- In `word`, the first space ends the meaning, and each side is then read as a place's name is.
- The player's word sounds as it would without its apostrophes, and with k or ks written for its
  c, q and x. So "t'h" is the one sound th, and "qh" is kh.
- Only spaces separate the sounds in `sounds`. The reply lists the consonants that begin syllables,
  then those that end them, and then the vowels, each in the order given.
- Where two of a wave's given sounds would meet and spell kh, ng, sh or th, and that sound wasn't
  given, with or without a hyphen, the first is left out. That goes for the words and the name that
  they coin, and for a borrowing once it has worn down, even across its parts. Only then is a word
  screened, or compared with their others. The player's words, and waves that weren't given sounds,
  keep both.
- Giving a wave a word doesn't teach it the locals' word for that meaning.
- Picks add up, picking a place twice is the same as once, and the next `settle` that succeeds uses
  them all up.
- Chance is drawn as usual for a picked place, and then overruled. The wave learns the name's words
  on top of what chance taught it, and can use them on other names in that language. It doesn't cut
  the name short, but may still cut its neighbours.
- `translate` refuses a place that has no name yet, or whose name has a borrowed part or an English
  word with an apostrophe anywhere in it. A wave's word that the player gave, such as "'amon", has a
  meaning, so it can be picked. If a name means several places and one of them is refused, none is
  picked.
- `glossary` gives a word as its language spells it, however it has worn down in a name, and lists a
  place once. It leaves out "Other words" if there are none.
- The guide comes 300 years after the latest wave. More waves can still follow.
- Nothing is saved. To see a history again, give the same seed and the same commands.
