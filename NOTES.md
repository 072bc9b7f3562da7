# Notes

## Open questions
- May settlers translate the half of a name that they understand? We say no: they translate all of
  a name or none of it.
- What makes "Upper" or "North" true of a place? We compare it with the places that shared its name
  when it gained the word, and not with the whole island.
- Are "Black Bird Hill" and "Blackbird Hill" the same name? We say yes: capitals, spaces, hyphens
  and apostrophes don't tell two names apart.

## Rules that must always hold
1. Every name leads back, through recorded steps, to one original naming. Nothing that was recorded
   is ever changed or lost.
2. Settlers translate a name only if they understand every part of it, and the translation means
   what the name meant.
3. No two places in a district are left with the same name. When two end up with one, each gains a
   word.
4. A distinguishing word is true of the place that gains it.
5. The guide explains the name as the locals hear it, and the gazetteer tells what really happened.
6. The same seed and the same commands give the same history, and looking never changes it.
