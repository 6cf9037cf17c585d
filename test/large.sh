#!/bin/sh
# Runs recipes far larger than any real one through the built program, $PROGRAM.
set -eu

# 30,000 steps, with 10,000 different ingredients and one that they all share.
awk 'BEGIN {
  print "Serves 4"
  for (i = 1; i <= 10000; i++) {
    printf "\nWeigh [100 g spice-x%d] and [1 g salt] into a {bowl}.\n", i
    printf "\nFry [a third of the spice-x%d] for <2 minutes>.\n", i
    printf "\nAdd [the remaining spice-x%d].\n", i
  }
}' > long
"$PROGRAM" long --serves 6 > out
grep -q '^  15000 g  salt$' out
grep -q '^  30000\. Add the remaining spice-x10000 (100 g)\.$' out
if grep -q Warnings out; then echo "a recipe that adds up had warnings"; exit 1; fi

# The same steps, with a word for what's been done in every part.
sed -e 's/of the spice/of your toasted spice/' -e 's/remaining spice/remaining cooled spice/' long > treated
"$PROGRAM" treated --serves 6 > out
grep -q '^  30000\. Add the remaining cooled spice-x10000 (100 g)\.$' out
if grep -q Warnings out; then echo "parts with such words had warnings"; exit 1; fi

# The same steps, with the rest reserved, and then with words that find no ingredient.
sed -e 's/the remaining spice/your reserved spice/' long > reserved
"$PROGRAM" reserved --serves 6 > out
grep -q '^  30000\. Add your reserved spice-x10000 (100 g)\.$' out
if grep -q Warnings out; then echo "reserved parts had warnings"; exit 1; fi
sed -e 's/of the spice/of your lightly toasted spice/' long > unlisted
"$PROGRAM" unlisted --serves 6 > out
[ "$(grep -c '^  ! Step .* uses the lightly toasted spice' out)" = 10000 ]
if grep -q ' g  your' out; then echo "a part was listed"; exit 1; fi

# Thirds of thirds, whose denominators have hundreds of digits, still add up exactly.
awk 'BEGIN {
  print "Serves 1\n\nWeigh [1 kg flour] and add [1 g of the flour]."
  for (i = 1; i <= 1000; i++) print "\nAdd [a third of the remaining flour]."
  print "\nAdd [the remaining flour]."
}' > deep
"$PROGRAM" deep --serves 9223372036854775807 > out
grep -q '^  9223372036854775807 kg  flour$' out
if grep -q Warnings out; then echo "exact thirds had warnings"; exit 1; fi

# 10,000 ranges are taken from one range, and 10,000 sizes of can are listed. Only the last step may
# run out.
awk 'BEGIN {
  print "Serves 1\n\nWarm [20000-30000 ml milk]."
  for (i = 1; i <= 10000; i++) printf "\nAdd [1-2 ml of the milk] and [a %d g can of peas].\n", i
  print "\nAdd [the remaining milk]."
}' > ranges
"$PROGRAM" ranges --serves 2 > out
grep -q ' 20000 g  peas (buy 2 x 10000 g cans)$' out
grep -q '^  10002\. Add the remaining milk (up to 40000 ml)\.$' out
grep -q '^  ! Step 10002 may overuse the milk' out
[ "$(grep -c '^  ! ' out)" = 1 ]

# One mark of 10,000 terms.
awk 'BEGIN {
  printf "Serves 1\n\nWeigh [1 lb 2 oz"
  for (i = 2; i <= 5000; i++) printf " plus 1 lb 2 oz"
  print " flour]."
}' > terms
"$PROGRAM" terms --serves 2 > out
grep -q '^  11250 lb  flour$' out
