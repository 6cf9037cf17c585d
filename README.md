# recipe

`recipe` is a command for home cooks who want to write a recipe once, without keeping a separate
list of ingredients in step with it. You write the method as sentences, and mark the ingredients,
pans and timers where they come up. It prints a cooking card for any number of servings, with a
gathered list, the rewritten sentences, what's left after each step, and warnings about anything
that's overused.

## Printing a card

This recipe is in examples/shortbread.txt:

    Shortbread
    Serves 4

    Weigh out [200 g butter], and grease a {20 cm tin} with [10 g of the butter, fixed].

    Rub [the remaining butter] into [2 cups flour]. Bake at 160 °C for <40 minutes>.

From this folder, build the program and ask for six servings:

    stet build
    tmp/main examples/shortbread.txt --serves 6

It prints this card:

    Shortbread
    ==========
    Serves 6
    Scaled from 4. Pans, times and temperatures are as written.

    Ingredients
       300 g  butter
      3 cups  flour

    Pans
      20 cm tin

    Timers
      Step 2: 40 minutes

    Method
      1. Weigh out 300 g butter, and grease a 20 cm tin with 10 g of the butter.
         Left: 290 g butter
      2. Rub the remaining butter (290 g) into 3 cups flour. Bake at 160 °C for 40
         minutes.

Without `--serves` (or `-s`), the card is for the recipe's own servings. With no file, the program
reads standard input. It exits with 0 if it printed a card, even one with warnings, 1 for a mistake
in the recipe, 2 for a wrong option or a file that can't be read, and 3 if output was lost.
There's a longer recipe in examples/crumble.txt.

## Writing a recipe

A recipe begins with an optional title, and then a line such as "Serves 4". Each paragraph after
that is a step, and so is each line of a numbered list. Text outside the marks never changes, so
temperatures need no mark. Write `\[`, `\{` or `\<` for a plain bracket.

| Mark | Meaning |
|-|-|
| `[200 g butter]`, `[2 eggs]`, `[1 1/2 cups of milk]`, `[half a lemon]` | An amount, which is scaled and listed |
| `[2-3 tbsp oil]`, `[two or three eggs]` | A range, whose ends are both scaled |
| `[2 x 400 g cans tomatoes]`, `[a 14-ounce can of beans]` | Packs, whose count is scaled, and whose size never is |
| `[1 bay leaf, fixed]` | An amount that's listed, and never scaled |
| `[salt]`, `[a little oil]` | Listed with no amount |
| `[half of the butter]`, `[2/3 of the butter]`, `[the butter]` | A share of an earlier amount, or all of it |
| `[the remaining butter]`, `[a third of the rest of the butter]` | What's left of it, or a share of that |
| `[50 g of the butter]`, `[1 of the eggs]` | A measured part of it, which may be `fixed` too |
| `[some of the flour]` | A part of unknown size, after which the rest has no amount |
| `[half of the melted butter]` | Any of those parts, with a word for what's been done to it |
| `[50 g sugar, divided]` | The amount that parts come from, if sugar is measured more than once |
| `{large pan}`, `<25-30 minutes>` | A pan and a timer, which are listed and never scaled |

### Numbers and units

A number may be `2`, `1.5`, `3/4`, `1 1/2`, `1½`, or in words up to twelve. A dozen is the number
twelve, so `[two dozen eggs]` is 24 eggs, `[half a dozen of the eggs]` is 6 of them, and
`[a dozen cloves garlic]` is 12 cloves. The card gives plain numbers, but a sentence keeps your words
if scaling doesn't change the amount.

The weights are g, kg, oz and lb, and the volumes are ml, cl, dl, l, tsp, tbsp, fl oz, cup, pint,
quart and gallon. Anything else is counted, such as cloves, cans or pinches. An ingredient that's
both weighed and spooned gets a line on the list for each.

### Using part of an ingredient

It's the word "the" that makes a mention a part, and a part is never added to the list. So
`[50 g of the butter]` comes from the butter that you marked earlier, but `[50 g of butter]` is more
to buy. Only a share or the rest can do without "the", as in `[half of butter]` or
`[remaining butter]`. "Half of the butter" is half of all that was measured, even if some has gone.

A part may use the end of a name, as `[the butter]` does for unsalted butter. A whole name wins, and
if two longer names fit, the recipe is refused. If you measure an ingredient twice, mark the amount
that its parts come from as `divided`, or a recipe that takes a part is refused.

### Warnings

The card warns you in these cases:
- A step takes more than is left.
- No earlier mark lists a part's ingredient.
- A part can't be compared with its amount, as with a spoonful of weighed flour.
- "The remaining" comes before any other part.
- Some of an amount is never used, though you took a part of it or marked it `divided`.

If you listed an ingredient with no amount, its parts aren't counted or warned of. So `[flour]` and
then `[200 g of the flour]` just lists "some flour".

### Ranges

A range is two numbers joined by "to" or "or", or in digits by a hyphen or an en dash. A unit or
"dozen" after the second covers both. The first has to be above zero and below the second, so
`[1-1/2 cups milk]` is refused. A measured part may be a range, but a share may not.

The list adds up the lower ends, and the upper ends. You may choose any amount within each range,
whatever you chose in the others, so the card gives the least and the most that a share or what's
left can be, as in "50 ml to 100 ml" or "up to 50 ml". If a part is too much for only some choices,
it warns that the step "may overuse" it. "Never used" appears only if some is left whatever you
choose.

### Cans and other packs

A pack is a count, a weight or a volume in digits, and then can, tin, jar, packet, bag, bottle, box,
carton, package or tub. A count in digits needs an "x" or brackets, as in `[2 (14 oz) cans beans]`,
and `[400 g can tomatoes]` is one. If the count scales to a whole number, the sentence has
"3 x 400 g cans of tomatoes", and otherwise "600 g of tomatoes".

Each size and kind of pack has its own line on the list, with the exact contents and then
"(buy 2 x 400 g cans)". Parts come from the scaled contents, and not from all that's bought. After
cans, `[1 can of the tomatoes]` is one can's contents, but `[1 jar of the tomatoes]` can't be
compared.

### Amounts in two units

Weights joined by "plus", volumes joined by "plus", and pounds followed by ounces are one amount,
which is shown as their total would be. So you can write `[1 lb 2 oz flour]`, or the card's own
`[3/4 cup plus 2 tbsp milk]`. Any other mixture is refused, such as `[1 cup plus 50 g flour]`, and so
is a mark that mixes ranges, packs and two units.

### Level and heaped spoons

"Level", "heaped" or "heaping" may come between a number and tsp, tbsp or cup. `[1 level tsp salt]`
is 1 tsp of salt. A heaped or heaping one is counted, like a clove, and is printed as "heaped tsp",
"heaped tbsp" or "heaped cup". So `[100 g flour]` and `[2 heaped tbsp flour]` measure flour twice,
and a later part is refused unless one of them is `divided`.

### Saying what's been done to a part

A part may have one of these words straight before its ingredient's name, in any case: beaten,
browned, chilled, chopped, cooked, cooled, diced, drained, grated, hot, melted, sifted, sliced,
softened, toasted, warm. So `[half of the melted butter]` is a part of the butter, and
`[the hot stock]` finds chicken stock as `[the stock]` does. Any other word belongs to the name, so
`[the smoked paprika]` doesn't find plain paprika.

The sentence keeps your word, and so does a warning about that part. The list, "Left" and "Never
used" give the name that you listed. A new amount, such as `[100 g grated cheddar]`, is listed as you
wrote it, and then `[the grated cheddar]` means that, and not any plain cheddar.

## Finer points

### "Your", "leftover" and "reserved"

Before the whole of a name that was marked earlier, "your" means "the", "your other" means "the
other", and "leftover" and "reserved" mean "remaining". So after `[200 g butter]`,
`[50 g of your melted butter]`, `[leftover butter]` and `[half of your reserved butter]` are parts,
and `[a knob of reserved butter]` is refused.

"Your" also means "the" if what follows it has a word such as "melted" and, with that word left out,
has a whole earlier name anywhere in it. So `[1 of your lightly beaten eggs]` and
`[50 g of your butter melted]` are never listed after eggs and butter. They find no ingredient, and
the card warns of that.

Otherwise "your" and "leftover" belong to the name. `[200 g of your favorite cheese]` is listed, and
so is `[300 g leftover rice]` if only wild rice came before. If "leftover rice" was itself listed,
`[the leftover rice]` means that.

### An amount after "the remaining" or "the rest of"

`[the remaining 50 g butter]` is a measured part. So is `[the remaining cup of flour]`, since after
"the remaining" or "the other", a singular unit before a name is one of that unit. But "the rest of"
and "the remainder of" are refused before an amount, a pack or a dozen, as in
`[the rest of the 200 g butter]`.

If the words after "the", "the remaining" or "the rest of" are an earlier name, or the end of one,
they're all read as that name, even if it begins like an amount. That covers "all purpose flour",
"five spice" and "cup noodles".

### Singulars and plurals

A name that you wrote with no unit after a count of two or more keeps your words wherever its count
is above one. So `[2 rashers bacon]` doubles to "4 rashers bacon", in the sentence, the list, "Left"
and the warnings.

A measured part with no unit that comes to less than one is printed with its name in the singular.
So halving `[1 of the eggs]` gives "1/2 egg", since "1/2 of the eggs" would be a share of them all.

### A second number in a mark

Only the amount at the start of a mark is scaled, so a mark with a second number is refused. Write
`the juice of [1 lemon]` in place of `[juice of 1 lemon]`. A mark with no number at all, such as
`[scant cup flour]`, isn't scaled.

A weight or a volume in digits is refused even if it's run on to the word before it, as in
`[200 g–250 g flour]`, `[1 lb-2 oz flour]` or `[flour-200g]`. So are `[eggs x2]`, in either case, and
a fraction with raised or lowered digits, such as `¹/₃`. "⅓", "V8 juice", "omega-3 eggs",
"70% chocolate" and "00 flour" are fine.

"A", "an" or a whole number in words is refused if it stands as a word of its own in the
ingredient's name, and either the mark has no amount at its start or that word comes straight after
"and". That refuses `[juice of one lemon]`, `[about a cup of flour]` and `[1 egg and one yolk]`, and
allows `[1 tsp five spice]`, `[five-spice powder]`, `[2 cups half and half]` and `[a little oil]`.
A part is let off this rule if its name is an earlier name, or the end of one, so
`[the remaining five spice]` can follow `[2 tsp Chinese five spice]`.

## Limits

The card seldom warns of these, so each comes with a way round it.

### Parts that take the wrong thing

- `[half of a remaining lemon]` is half of all the lemons that are left. Write
  `[the remaining half lemon]`.
- `[the reserved butter]` is what's left, and not what you set aside. Mark the part where you set it
  aside, and leave the later words unmarked.
- `[1 of your reserved large eggs]` after eggs, and `[200 ml of your hot stock]` after chicken stock,
  are bought again. Write `[1 of the eggs]` and `[200 ml of the hot stock]`.
- `[the hot sauce]` finds soy sauce, if that's the only sauce. Mark `[hot sauce]` first.
- "Garlic cloves" isn't "garlic", so each has its own line, and `[the garlic]` doesn't find
  `[2 garlic cloves]`. Write `[2 cloves garlic]`.
- Only a number below one is a share, so `[3/3 of the eggs]` is one egg. Write `[all of the eggs]`.

### Amounts that are misread

- `[1 bay leaf (fixed)]` is scaled. Write `[1 bay leaf, fixed]`.
- `[half-pound beef]` isn't scaled. Write `[1/2 lb beef]`.
- `[1.500 g flour]` is a gram and a half. Write `[1500 g flour]`.
- `[2 1/4-ounce packets yeast]` is one packet of 2 1/4 oz. Write `[2 x 1/4-ounce packets yeast]`.
- `[five spice powder]` is five of "spice powder". Write `[five-spice powder]`.
- `[9 inch pie crust]` doubles to 18 inches. Write `[1 pie crust] (9 inch)`.
- `[1 egg and half a yolk]` and `[juice of half lemon]` leave the inner amount unscaled. Write
  `[1 egg] and [half a yolk]`, and `the juice of [half a lemon]`.
- A count that's run on to a word is part of the name, as in "omega-3". So
  `[2 cloves-3 cloves garlic]` leaves the 3 unscaled. Write `[2-3 cloves garlic]`.

### Steps and wording

- The card numbers its steps afresh, so "repeat step 2" may mislead. Name the job instead, as in
  "repeat the folding".
- A file holds one recipe, and a second would be scaled as more steps of the first. Give each its own
  file.
- A plain "<" and a later ">" make a timer, and a Markdown link makes an ingredient. Write `\<`, and
  `\[` and `\]`.
- If you wrote a count below two, or a count comes to one or less, the card guesses which word to
  make plural or singular. `[1 piece ginger]` doubles to "2 piece gingers", and `[2 pieces ginger]`
  halves to "1 pieces ginger". Write `[1 piece of ginger]` and `[2 pieces of ginger]`.

## What's proved, and what's tested

The proofs start from a recipe that has been read into its words and marks, and stop at the card's
contents, before they're put into words and laid out. They're about runs that finish, and don't
rule out a crash. These are proved of the whole card:
- The list has one line for each ingredient and each way that it's measured, such as by weight or in
  400 g cans, and no others. A line's total is exactly the sum of those amounts, at each end of their
  ranges, each scaled by the servings wanted over the servings written, unless it's fixed. Parts,
  pans, timers and unmarked words add nothing to it.
- A part is taken from the ingredient with its own name if that was marked earlier, with an amount
  or without, and otherwise from one whose name ends with it. Only if there's neither is a word such
  as "melted" set aside, and then the same goes for the rest of its name. It comes from the latest
  `divided` amount, or else the only one. A recipe that has been read is refused exactly if a part
  could mean two ingredients or two amounts.
- A step is warned of for overuse exactly when a part is more than is left of its amount, or none is
  left. With ranges, the best case is that you measure the most and take the least, and the worst is
  the reverse. It says "overuses" if you run out even in the best case, and "may overuse" if only in
  the worst.
- Each amount that's given as left after a step, or as never used, is exactly what's left then of an
  amount with that name, in the worst case and the best. "Never used" is only said if some is left
  in both.
- Whatever you choose within the ranges, what's left is between the worst case and the best. You
  never run out without a warning, and you do run out wherever the warning has no "may". This takes
  every amount to be above zero. Refusing one that isn't is only tested.
- A weight is never added to a volume, or taken from one. Nor are different counts, such as cloves
  and heads. A heaped tsp, tbsp or cup is only ever added to, or taken from, the same heaped unit.

Those rules on running out and on what's left need amounts that are known. After a part such as
`[some of the flour]`, or one that can't be compared, the card only knows an upper limit, which it
gives as "less than". It warns if a measured part or a share of the whole reaches that limit, but a
smaller one may run you out with no warning. Parts of an ingredient with no amount aren't counted at
all.

These are proved of smaller pieces:
- Rewriting an unmarked stretch of words, a pan, a timer or a new fixed amount leaves it unchanged.
- Rewriting a part that says what's been done to it keeps either all of the mark's words, or that
  word as it was written.
- The count of packs to buy for some contents is whole, and holds enough, with less than one to
  spare. Putting that count on the list is only tested.
- The terms that an amount is split into, as in "3/4 cup plus 2 tbsp", add up to exactly that
  amount, and are all of its measure.
- Fractions are added, subtracted, multiplied and divided exactly. That reducing one doesn't change
  its value is checked on every call.

The rest is only tested:
- Splitting the steps, and reading the marks and `--serves`, are only tested. That includes whether
  a mark is a part or something to buy, that a dozen is twelve, whether a spoon is level or heaped, a
  range's ends, a pack's count and size, the total of an amount in two units, and refusing a mark
  that would be scaled wrongly.
- Only tests check which spellings are the same name, which packs are alike enough to share a line
  on the list, and each unit's size and whether it's a weight or a volume.
- Only tests check which words say what's been done, how one is split from a name, and that a mark
  with one is still read as a part.
- The amounts and the packs in the rewritten sentences are only tested, and so is joining a step's
  pieces together.
- Only tests check which ingredients get a "Left" line or a "Never used" warning, the other
  warnings, the amounts that a warning of overuse quotes, and the lists of pans and timers.
- Choosing the unit that an amount is shown in, writing its digits, making plurals, and wording and
  laying out the card are only tested.

The tests compare whole cards with a separate model, on generated recipes that mix all the weights
and volumes, with ranges, packs, two units and words for what's been done, and have several marks to
a step. The model follows every choice of a whole number within the ranges. They read a part's
sentence back to see that it gives the amount that was counted, and add the sentences up to see that
a cook runs out just when the card warns. They compare dozens with the same numbers in digits, and
"your", "leftover" and "reserved" with "the" and "remaining". They run every weight and volume on to
other words, to see that it's scaled or refused, and look for your own plurals all over the card.
They also damage a recipe at random, and run one of 30,000 steps.

## Working on the program

`stet prove` checks the claims, and `stet test --scripts` runs the tests. NOTES.md has the rules that
must always hold, and the small ones that this page leaves out.

In src/, recipe.stet splits a recipe into steps and marks, and marks.stet reads each ingredient's
mark into the types in mentions.stet. card.stet then follows the steps, with shopping.stet for the
list and pantry.stet for what's left. wording.stet and layout.stet turn the result into text.

Each .tests file has one subject, such as parts, pointers, dozens or warnings, and has that subject's
whole recipes too. main.tests has only the command. The claims are stated in terms of ledger.stet,
expected.stet and rational.stet. Those, the other spec functions and model.tests have to stay
independent of the code that they check.
