#!/bin/sh
# Plays the built program at its largest: a rope woven through the whole meadow, long sittings of
# pulls, of wiggles and of backs and forwards, very long lines, and bytes that aren't text.
set -e

# Five rows, and then nine columns across them, which make 45 crossings.
weave="n2 e11 s w10 s e10 s w10 s e10 s w n6 w s6 w n6 w s6 w n6 w s6 w n6 w s6 w n6"
answers=$(awk 'BEGIN { for (i = 0; i < 45; i++) printf "%s ", i % 2 ? "over" : "under" }')

{
  printf '%s\n%s\npull\n' "$weave" "$answers"
  awk 'BEGIN { for (i = 0; i < 300; i++) print "again\nflip " 1 + i * 7 % 45 "\npull" }'
  echo adventures
} | "$PROGRAM" > sitting.txt
grep -q "^Adventure 1 took 121 hops, made 45 crossings and left 44 crossings.$" sitting.txt
grep -q "^Adventure 301 took 121 hops, made 45 crossings" sitting.txt

# The first choices are the slowest to wiggle that a search found. Each flip then makes new ones.
# All 1,001 take about a second, so the limit would notice a wait of 30 ms for each.
slowest="o o u o u o o u o o u o u o o u o u o u o o o o u u u o u u o u u u o u o o o o o u o u o"
{
  printf '%s\n%s\npull\nwiggle\n' "$weave" "$slowest"
  awk 'BEGIN { for (i = 0; i < 1000; i++) print "again\nflip " 1 + i * i % 997 % 45 "\npull\nwiggle" }'
  echo adventures
} | timeout 30 "$PROGRAM" > wiggles.txt
test "$(grep -c "WIGGLES it.$\|nothing to wiggle.$" wiggles.txt)" = 1001
grep -q "^The strand on top at crossings" wiggles.txt
grep -q "^Adventure 1001 took 121 hops, made 45 crossings" wiggles.txt

# The whole rope is taken back a step at a time and put back, 50 times over. Its 121 hops take 76
# backs, since the rabbit never stops on one of the 45 crossings.
{
  printf '%s\n%s\n' "$weave" "$answers"
  awk 'BEGIN { for (i = 0; i < 50 * 160; i++) print i % 160 < 80 ? "back" : "forward" }'
  echo pull
} | timeout 30 "$PROGRAM" > forwards.txt
test "$(grep -c "^The rabbit puts back" forwards.txt)" = 3800
printf '%s\n%s\npull\n' "$weave" "$answers" | "$PROGRAM" > plain.txt
test "$(sed -n '/^With 45 crossings/,$p' forwards.txt)" = "$(sed -n '/^With 45 crossings/,$p' plain.txt)"
grep -q "^With 45 crossings" forwards.txt

{
  awk 'BEGIN { for (i = 0; i < 200000; i++) printf "very "; print "far east 2" }'
  printf '\377\376\033[2J\npull\n'
} | "$PROGRAM" > odd.txt
grep -q "2 hops east" odd.txt
grep -q "but which way" odd.txt  # The escape code has a digit in it.
grep -q "Nothing held" odd.txt

# Each "over" has to be cleared by the rope at the far end of its clause before "under" is doubted.
awk 'BEGIN { for (i = 0; i < 200000; i++) printf "over the "; print "rope not under" }' \
  | "$PROGRAM" > doubt.txt
grep -q 'sure that you mean "under"' doubt.txt

# A long line of ways that are named twice, and then a number in doubt at the end of a long word.
awk 'BEGIN {
  for (i = 0; i < 200000; i++) printf "up 2 hops to the north "; print ""
  for (i = 0; i < 200000; i++) printf "very-"; print "two east 3"
}' | timeout 30 "$PROGRAM" > numbers.txt
test "$(grep -c "^The rabbit .* hops\{0,1\} north, " numbers.txt)" = 2
grep -q 'very-two"' numbers.txt

# Each of 300 ropes has 45 crossings. The line starts with 36 choices for each, and a column's own
# choice goes to the last of its five strands.
awk 'BEGIN {
  for (i = 0; i < 300 * 36; i++) printf "over "
  for (i = 0; i < 300; i++) {
    printf "n2 e11 s w10 s e10 s w10 s e10 s w n6 u "
    for (j = 0; j < 4; j++) printf "w s6 u w n6 u "
    printf "pull, "
  }
  print ""
}' | timeout 30 "$PROGRAM" > shared.txt
test "$(grep -c "^With 45 crossings" shared.txt)" = 300
test "$(grep -c "UNDER .* crossing [0-9]*[05]\.$" shared.txt)" = 2700
test "$(grep -c "OVER .* crossing" shared.txt)" = 10800
