#!/bin/sh
# Plays the built program at its largest: a rope woven through the whole meadow, a long sitting,
# very long lines, and bytes that aren't text.
set -e

# Five rows, and then nine columns across them, which make 45 crossings.
weave="n2 e11 s w10 s e10 s w10 s e10 s w n6 w s6 w n6 w s6 w n6 w s6 w n6 w s6 w n6"
answers=$(awk 'BEGIN { for (i = 0; i < 45; i++) printf "%s ", i % 2 ? "over" : "under" }')

{
  printf '%s\n%s\npull\n' "$weave" "$answers"
  awk 'BEGIN { for (i = 0; i < 300; i++) print "again\nflip " 1 + i * 7 % 45 "\npull" }'
  echo adventures
} | "$PROGRAM" > sitting.txt
grep -q "^Adventure 1 took 121 hops, made 45 crossings and left 44 crossings.$" sitting.txt
grep -q "^Adventure 301 took 121 hops, made 45 crossings" sitting.txt

{
  awk 'BEGIN { for (i = 0; i < 200000; i++) printf "very "; print "far east 2" }'
  printf '\377\376\033[2J\npull\n'
} | "$PROGRAM" > odd.txt
grep -q "2 hops east" odd.txt
grep -q "but which way" odd.txt  # The escape code has a digit in it.
grep -q "Nothing held" odd.txt

# Each "over" has to be cleared by the rope at the far end of its clause before "under" is doubted.
awk 'BEGIN { for (i = 0; i < 200000; i++) printf "over the "; print "rope not under" }' \
  | "$PROGRAM" > doubt.txt
grep -q 'sure that you mean "under"' doubt.txt
