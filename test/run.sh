#!/bin/sh
# Plays the built program, $PROGRAM, from a pipe. It runs in an empty folder.
set -eu

expect_text() {
  grep -qF -- "$1" out || { echo "expected '$1', but got: $(head -c 2000 out)"; exit 1; }
}

# A whole game fits an 80-column terminal, and goes the same way twice.
printf 'name Haven\nname haven\nsurvey\nsettle\nsettle\nsettle\nmap\nguide\ngazetteer\nhelp\n' > game
"$PROGRAM" --seed 7 < game > out
expect_text 'becomes North Haven'
expect_text 'raises an'
expect_text "Haven. From the dredgers' log"
awk 'length > 80 { print "too wide: " $0; exit 1 }' out
"$PROGRAM" --seed 7 < game | cmp - out

# Bytes that aren't text are refused, and the game goes on.
printf 'name \377\nname a\n' | "$PROGRAM" --seed 7 > out
expect_text 'Spell it out'
expect_text 'You write it on the map: Letter Landing.'

# Nothing limits the length of a name or the number of waves.
{ printf 'name '; yes goat | head -n 50000 | tr '\n' ' '; printf '\nsurvey\n'; } > game
{ yes settle | head -n 300; printf 'guide\ngazetteer\nquit\n'; } >> game
"$PROGRAM" --seed 1 < game > out
expect_text 'The tide comes in.'

# Nor does anything limit how many words a people are given, or how long one is.
seq 50000 | tr 0-9 a-j > meanings
{ sed 's/.*/word & &o/' meanings; printf 'name '; tr '\n' ' ' < meanings; } > game
{ printf '\nword hill '; yes qua | head -n 50000 | tr -d '\n'; } >> game
printf '\npeople Sindar\nsounds p t k m n a i\nsurvey\nsettle\nsettle\nglossary Sindar\n' >> game
"$PROGRAM" --seed 1 < game > out
expect_text 'faaaa: faaaao (yours)'
test "$(grep -cF '(yours)' out)" -eq 50001

# A very long name can be picked, and stays understood for as long as each wave is told to translate
# it.
{ printf 'name '; tr '\n' ' ' < meanings; printf '\nsurvey\n'; } > game
for wave in 1 2 3; do printf 'translate 1\nsettle raiders\n'; done >> game
printf 'gazetteer 1\n' >> game
"$PROGRAM" --seed 1 < game > out
test "$(grep -cF 'The next wave will translate no. 1,' out)" -eq 3
test "$(tr -s '\n ' '  ' < out | grep -oF "and 'faaaa', and translate it." | wc -l)" -eq 3
