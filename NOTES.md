# Notes

## Rules that must always hold
1. My amounts are scaled exactly, and never rounded. No number in digits with a weight or a volume is left unscaled in a mark, unless it's fixed or a pack's size.
2. My times, temperatures, pans, fixed amounts and pack sizes never scale.
3. Mentioning part of an ingredient never makes me buy more of it, and nor does saying what's been done to that part. Before words that find an earlier ingredient, "reserved" never makes me buy more than "remaining" would. Before words that find none, it may be listed as part of the name, as in [a splash of reserved pasta water], since that's common.
4. A weight is never added to a volume, or taken from one. Nor is a heaped spoon added to a level one, or taken from one.
5. The list has all that I measured, so I don't run out halfway. The packs on a line hold enough, with less than one to spare.
6. Whatever I choose within the ranges, I never run out without a warning, and what's left is within what the card says. If no choice makes a step take more than is left, I'm not warned of overuse.
7. A sentence on the card never tells me to take a different amount from the one that was counted as taken, and never loses my word for what's been done to a part.
8. A part is never taken from another ingredient when one with exactly its name was marked earlier.
9. A dozen of something gives me the same list, leftovers and warnings as 12 of it.

## Other rules

### Units, and how amounts are shown
- Cups and spoons are American ones, at their kitchen sizes. A teaspoon is 5 ml, a tablespoon 15 ml, a fluid ounce 30 ml, a cup 240 ml, a pint 480 ml and an ounce 28.35 g.
- A total that mixes metric with other units is shown in metric, and any other in the largest of its units. What's left follows the same rules, over the amount and the parts taken from it.
- A number is awkward unless it's in quarters or thirds of a cup, quarters of a pound, halves of a tablespoon or a quart, or whole gallons. A metric one is awkward if it's below 1, or needs more than three decimal places.
- An awkward number moves to a smaller unit (7/8 cup is "3/4 cup plus 2 tbsp"), but never to a larger one. Pints and fluid ounces never move. In the smallest unit it stays a fraction, as in "66 2/3 g" or "1 1/2 eggs".
- Except in a level or heaped spoon or cup, a word between a number and its unit makes the unit part of the name. So [2 rounded tbsp flour] and [2 large cloves garlic] are scaled, but aren't listed as flour or garlic.

### Reading an amount
- A mark is refused if it has a comma in its number, or if it's a time or a temperature in square brackets. A name may begin like a time if it has a unit, as in [1 cup minute rice].
- A weight or a volume in digits is refused in a name whatever signs join it up, as in [flour-200-g], and so is a heaped spoon or cup. Raised and lowered digits count there, but may otherwise be part of a name, as in "H₂O".
- An article, a weight or a volume that runs on to a second number in words is refused, as in [another two eggs], [a further two eggs], [a good dozen eggs] and [one cup two tbsp flour].
- For a number in words in a part's name, "half of" and "50 g of" are amounts, and "the", "all", "some" and "the remaining" aren't. Case, and ASCII punctuation around the word, make no difference, and "zero" and "twenty-one" are whole numbers.
- "Dozen" needs no number before it, as in [the remaining dozen eggs], and may have hyphens, as in [a half-dozen eggs]. A fraction of a dozen is never a share. In [a baker's dozen rolls], [a few dozen peas] and [half of the dozen eggs], it's part of the name.
- [A third egg], [the fourth egg] and [a third 400 g can of peas] are refused, since they may be a fraction or a whole one. [A third of an egg] and [a third cup milk] are fractions.
- A dash in a range may have spaces around it. A first number that has its own "dozen" keeps it, as in [half a dozen to a dozen eggs]. [Ten or a dozen eggs] is refused, since "dozen" covers both numbers.
- A range gives its unit once, so [2 tbsp to 3 tbsp oil] and [500 g to 1 kg flour] are refused.
- A pack's "x" may be "×", and needs no spaces. A number before a unit is all size, so [2 1/2 lb bags rice] is one bag.
- A pack's word straight after a weight or a volume in digits always makes a pack, so the vegetable is written [500 g of bottle gourd].
- Any number of terms may be joined by "plus", and none may be zero.

### Names and the list
- Names match whatever their case, and in the singular or the plural, by the rules of English. Words at the end count, so "eggs beaten" isn't "eggs".
- A range is a count of two or more if its upper end is. The list has the first plural that I wrote for a name, in any of its marks. A sentence, "Left" and "Never used" go by their own mark.
- Packs of one kind that hold the same, such as 1 kg and 1000 g bags, share a line, which gives the size as it first came. A size is never split with "plus".
- A pan is listed once, however often it's marked with the same words.

### Pointing back
- "This", "that", "these", "those" and "both" point back as "the" does. "The other" means "the remaining".
- "Reserved" makes a part wherever "the remaining" could stand, so [1 cup reserved pasta water] is warned of as unlisted. Anywhere else in a new name, it's refused if the words after it find an earlier ingredient, as in [50 g of your reserved butter] after unsalted butter. If they find none, the name is listed, as in [1 cup of your reserved pasta water].
- "The" or "remaining" further into a name is refused, and so is a word that means one of them. That refuses [1 tbsp oil for your eggs] and [1 tbsp oil for your beaten eggs] after eggs, [the melted leftover butter] after butter, and [half of your remaining butter] after only unsalted butter.
- A part has to name its ingredient, so [50 g of it], [2 of them] and [its juice] are refused. So is a percentage of something.
- A part may say only one thing that was done to it. After almonds, [the chopped toasted almonds] and [50 g of your chopped toasted almonds] are warned of as unlisted.
- To decide whether "your" means "the", several words such as "melted" may be left out, and punctuation around one makes no difference, as in [50 g of your butter (melted)].
- If "your cheese" was listed, and then "cheese", [half of your cheese] is the plain cheese. But once "leftover rice" is listed, [100 g leftover rice] is more of it, even if "rice" has been listed since.

### What a part takes
- If the very same name is marked both with an amount and without, parts come from the amount.
- A measured part of a fixed amount doesn't scale.
- A fraction with no "of", as in [the remaining half lemon], is of one thing if the ingredient has no unit. Otherwise it's a share of the whole, as in [the remaining 1/3 cheese].
- [The rest of all the butter] and [the rest of both eggs] are what's left.
- [Remaining cup of flour] and [the reserved cup of flour] are one cup. [Half of the remaining cup of flour] is refused, as it is with a 1.
- A part with no unit is a share if its range begins below one, so [1/2-1 of the eggs] is refused. If scaling takes it there, it's printed as "1/2 to 1 egg".
- A part that's a pack, as in [a 400 g can of the tomatoes], takes its contents, however the ingredient was bought. A warning of overuse gives cans as their contents.
- After an overuse, none is left. A part gets one warning at most, so if it may be overuse and also can't be compared, I'm told of the overuse.
- A step's "Left" line has only the ingredients that it took a part of, and that aren't used up, in the order that it first took from them.

### Steps and the card
- A line such as "2. Bake" begins a step if it begins a paragraph, or is next in a list that goes 1, 2, 3 or 1, 1, 1. After the end of a sentence, so does any number up to two past the last step's. Any other number is kept as text, since it may end a wrapped "gas mark 2".
- Only a recipe's first mistake is reported, with its line, and no card is printed.
- The card's sentences are wrapped at 78 columns, and control characters are replaced.
