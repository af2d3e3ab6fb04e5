#!/bin/sh
# Plays the built program, $PROGRAM. It runs in an empty folder.
set -e

# A game on a random island can be played again from the number that it prints.
printf 'fly\nfly\nfly\nfly\nfly\nfly\n' > passes
"$PROGRAM" < passes > first
grep -q 'The island slips under the waves' first
seed=$(sed -n '1s/.*(island \([0-9]*\))$/\1/p' first)
"$PROGRAM" --seed "$seed" < passes > second
diff first second

# A name is found after a million other words.
{
  printf 'bid '
  yes A | head -n 1000000 | tr '\n' ' '
  printf 'Dab 5\n'
} | "$PROGRAM" --seed 44 | grep -x 'Dab is in family D. Name families by their letters.' > found

# Damaged and very long lines are refused, and the game goes on.
{
  printf 'bid \377\376 5\nbid '
  head -c 5000000 /dev/zero | tr '\0' Z
  printf ' 5\n'
  cat passes
} | "$PROGRAM" --seed "$seed" > third
grep -v -e '^Families are named by' -e "^Family Z isn't on the shore" third | diff first -
