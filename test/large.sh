#!/bin/sh
# Runs recipes far larger than any real one through the built program, $PROGRAM.
set -eu

# 30,000 steps, with 10,000 different ingredients and one that they all share.
awk 'BEGIN {
  print "Serves 4"
  for (i = 1; i <= 10000; i++) {
    printf "\nWeigh [100 g spice-x%d] and [1 g salt] into a {bowl}.\n", i
    printf "\nFry [a third of the spice-x%d] for <2 minutes>.\n", i
    printf "\nAdd [the remaining spice-x%d].\n", i
  }
}' > long
"$PROGRAM" long --serves 6 > out
grep -q '^  15000 g  salt$' out
grep -q '^  30000\. Add the remaining spice-x10000 (100 g)\.$' out
if grep -q Warnings out; then echo "a recipe that adds up had warnings"; exit 1; fi

# Thirds of thirds, whose denominators have hundreds of digits, still add up exactly.
awk 'BEGIN {
  print "Serves 1\n\nWeigh [1 kg flour] and add [1 g of the flour]."
  for (i = 1; i <= 1000; i++) print "\nAdd [a third of the remaining flour]."
  print "\nAdd [the remaining flour]."
}' > deep
"$PROGRAM" deep --serves 9223372036854775807 > out
grep -q '^  9223372036854775807 kg  flour$' out
if grep -q Warnings out; then echo "exact thirds had warnings"; exit 1; fi
