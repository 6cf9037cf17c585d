# Reviews

## 2027-01-07, at 4b5fa20

I ran about 80 small recipes by hand through the built program: words such as "melted" meeting
"your", "leftover" and "reserved", look-alike names, numbers in words, packs, ranges, numbered steps
and two recipes in one file. For 1,638 pairs of an amount and a mark, wherever the mark bought
nothing, I put "cooled" at each place before its name and compared the cards. Apart from word orders
that nobody writes, that showed only bugs 1 and 3. In 20,000 marks of random words there was no
crash. 30,000 steps whose parts use the end of a name took under a second. Bad files and options,
and a full disk, gave the right exit codes.

Each recipe below begins with "Serves 4", has a paragraph for each sentence, and isn't scaled.
Every one exits with 0.

### Bugs

**1. "Reserved" butter is bought again, after "your" or a word such as "melted".**

    Weigh [200 g butter]. Rub in [150 g of the butter]. Brush with [50 g of your reserved butter].

- Right: 200 g of butter on the list, and no warning. NOTES.md says that "reserved" means "the
  remaining", and that a part never makes me buy more (rule 3). Both [50 g of your remaining butter]
  and [50 g of the reserved butter] give that card.
- Seen: the list has "200 g butter" and "50 g your reserved butter", and the card warns
  "Never used: 50 g butter". [Your other egg] after eggs is listed too.
- With [50 g of melted reserved butter] as the last mark, the list gains "50 g melted reserved
  butter", though [50 g of reserved butter] is a part. So saying what's been done makes me buy more,
  against rule 13. It should be a part, or be refused as [50 g of melted remaining butter] is.
- [A knob of reserved butter] is bought as well, while [a knob of remaining butter] is refused.

**2. Half of one lemon is counted as half of all the lemons that are left.**

    Take [4 lemons]. Juice [1 of the lemons]. Slice [half of a remaining lemon].
    Juice [2 of the lemons].

- Right: step 3 takes 1/2 lemon and leaves 2 1/2, as [the remaining half lemon] does, so there's
  enough for step 4. Or else the mark is refused. A sentence mustn't give a different amount from
  the one that was counted (rule 7), and a step that has enough isn't warned of (rule 6).
- Seen: "Slice half of a remaining lemon (1 1/2)", "Left: 1 1/2 lemons", and "Step 4 overuses the
  lemons: it takes 2, with only 1 1/2 left". [Half a leftover lemon] does the same.

**3. Saying that listed leftovers are "cooked" buys more of them.**

    Take [300 g leftover rice]. Fry [100 g of your leftover cooked rice].

- Right: just 300 g of leftover rice on the list, or else a refusal. [100 g of your leftover rice]
  is a part, saying what's been done never makes me buy more (rule 13), and NOTES.md says that such
  a word comes after "leftover".
- Seen: the list also has "100 g your leftover cooked rice", with no warning. If [200 g rice] is
  listed too, the 100 g is taken from that, and not from the leftover rice.

### Gaps that could hurt, for the owner to decide

These follow README.md or NOTES.md, or aren't covered by them. The card warns of none of them. A
result that's called doubled is with `--serves 8`.

- **A part is bought again if "your" isn't right before a whole name or one of the sixteen words.**
  That happens to [1 of your lightly beaten eggs] after eggs, [50 g of your melted and cooled butter]
  after butter, and [200 ml of your hot stock] after chicken stock. Rules 3 and 13 read as if it
  couldn't.
- **"Reserved" isn't what was set aside.** After [200 g butter] and "Set aside [50 g of the butter]",
  [the reserved butter] is given as the other 150 g.
- **A part can find the wrong ingredient.** After [pepper] and [2 red peppers], [3 of the peppers] is
  of the seasoning, so the overuse is missed. After [40 g butter] and [a little melted butter],
  [half of the melted butter] takes nothing. [The hot sauce] takes all of the soy sauce, if that's
  the only sauce.
- **A measured part of a name with no amount isn't counted.** [Flour] and then [200 g of the flour]
  lists "some flour", although README.md says that the card warns "if a part has no earlier amount".
- **Some numbers in words stay unscaled.** Doubled, [one-and-a-half cups flour] and [half-pound beef]
  don't change, and are listed as "some". [200 g (one cup) flour] becomes "400 g (one cup) flour",
  and [an egg or two] "2 egg or twos". The owner has already settled that this rule goes no further,
  but README.md's limits don't give these forms.
- **A name or a size may be read as the amount.** Doubled, [five spice powder] is "10 spice powders",
  [half fat milk] is "1 fat milk" and [9 inch pie crust] is "18 inches pie crust".
  [A little gem lettuce] is listed as "some gem lettuce".
- **[1 bay leaf (fixed)] is scaled,** to "2 bay leaves (fixed)".
- **A wrapped "gas mark" can lose its number.** If item 3 of a list has "gas mark" at the end of one
  line and "4. Grease a tin." on the next, the card says just "Heat the oven to gas mark".
- **A second recipe in the same file is scaled by the first one's servings.** Its own title and
  "Serves 2" become a step.
