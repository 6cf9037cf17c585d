# Reviews

## 2027-01-07, at 4b5fa20

I ran about 80 small recipes by hand through the built program: words such as "melted" meeting
"your", "leftover" and "reserved", look-alike names, numbers in words, packs, ranges, numbered steps
and two recipes in one file. For 1,638 pairs of an amount and a mark, wherever the mark bought
nothing, I put "cooled" at each place before its name and compared the cards. Apart from word orders
that nobody writes, that showed only bugs 1 and 3. In 20,000 marks of random words there was no
crash. 30,000 steps whose parts use the end of a name took under a second. Bad files and options,
and a full disk, gave the right exit codes.

Each recipe below begins with "Serves 4", has a paragraph for each sentence, and isn't scaled.
Every one exits with 0.

### Bugs

**1. "Reserved" butter is bought again, after "your" or a word such as "melted".**

    Weigh [200 g butter]. Rub in [150 g of the butter]. Brush with [50 g of your reserved butter].

- Right: 200 g of butter on the list, and no warning. NOTES.md says that "reserved" means "the
  remaining", and that a part never makes me buy more (rule 3). Both [50 g of your remaining butter]
  and [50 g of the reserved butter] give that card.
- Seen: the list has "200 g butter" and "50 g your reserved butter", and the card warns
  "Never used: 50 g butter". [Your other egg] after eggs is listed too.
- With [50 g of melted reserved butter] as the last mark, the list gains "50 g melted reserved
  butter", though [50 g of reserved butter] is a part. So saying what's been done makes me buy more,
  against rule 13. It should be a part, or be refused as [50 g of melted remaining butter] is.
- [A knob of reserved butter] is bought as well, while [a knob of remaining butter] is refused.

**2. Half of one lemon is counted as half of all the lemons that are left.**

    Take [4 lemons]. Juice [1 of the lemons]. Slice [half of a remaining lemon].
    Juice [2 of the lemons].

- Right: step 3 takes 1/2 lemon and leaves 2 1/2, as [the remaining half lemon] does, so there's
  enough for step 4. Or else the mark is refused. A sentence mustn't give a different amount from
  the one that was counted (rule 7), and a step that has enough isn't warned of (rule 6).
- Seen: "Slice half of a remaining lemon (1 1/2)", "Left: 1 1/2 lemons", and "Step 4 overuses the
  lemons: it takes 2, with only 1 1/2 left". [Half a leftover lemon] does the same.

**3. Saying that listed leftovers are "cooked" buys more of them.**

    Take [300 g leftover rice]. Fry [100 g of your leftover cooked rice].

- Right: just 300 g of leftover rice on the list, or else a refusal. [100 g of your leftover rice]
  is a part, saying what's been done never makes me buy more (rule 13), and NOTES.md says that such
  a word comes after "leftover".
- Seen: the list also has "100 g your leftover cooked rice", with no warning. If [200 g rice] is
  listed too, the 100 g is taken from that, and not from the leftover rice.

### Gaps that could hurt, for the owner to decide

These follow README.md or NOTES.md, or aren't covered by them. The card warns of none of them. A
result that's called doubled is with `--serves 8`.

- **A part is bought again if "your" isn't right before a whole name or one of the sixteen words.**
  That happens to [1 of your lightly beaten eggs] after eggs, [50 g of your melted and cooled butter]
  after butter, and [200 ml of your hot stock] after chicken stock. Rules 3 and 13 read as if it
  couldn't.
- **"Reserved" isn't what was set aside.** After [200 g butter] and "Set aside [50 g of the butter]",
  [the reserved butter] is given as the other 150 g.
- **A part can find the wrong ingredient.** After [pepper] and [2 red peppers], [3 of the peppers] is
  of the seasoning, so the overuse is missed. After [40 g butter] and [a little melted butter],
  [half of the melted butter] takes nothing. [The hot sauce] takes all of the soy sauce, if that's
  the only sauce.
- **A measured part of a name with no amount isn't counted.** [Flour] and then [200 g of the flour]
  lists "some flour", although README.md says that the card warns "if a part has no earlier amount".
- **Some numbers in words stay unscaled.** Doubled, [one-and-a-half cups flour] and [half-pound beef]
  don't change, and are listed as "some". [200 g (one cup) flour] becomes "400 g (one cup) flour",
  and [an egg or two] "2 egg or twos". The owner has already settled that this rule goes no further,
  but README.md's limits don't give these forms.
- **A name or a size may be read as the amount.** Doubled, [five spice powder] is "10 spice powders",
  [half fat milk] is "1 fat milk" and [9 inch pie crust] is "18 inches pie crust".
  [A little gem lettuce] is listed as "some gem lettuce".
- **[1 bay leaf (fixed)] is scaled,** to "2 bay leaves (fixed)".
- **A wrapped "gas mark" can lose its number.** If item 3 of a list has "gas mark" at the end of one
  line and "4. Grease a tin." on the next, the card says just "Heat the oven to gas mark".
- **A second recipe in the same file is scaled by the first one's servings.** Its own title and
  "Serves 2" become a step.

## 2027-01-07, at dbf26f2

I looked where the review above didn't, and ran about 100 small recipes through the built program:
a second number in a mark, pasted fractions, "the rest of" before an amount, counts that aren't
known units, and text that resembles a mark. I also joined two amounts in 1,360 ways, which showed
bug 1. The program hasn't changed since that review, so its bugs are still open.

These showed nothing wrong: 6,000 totals in mixed units, read back from the list and compared with
exact sums; 1,000 steps of odd unmarked text, which all came through whole; the example cut short
at every byte; links, pipes, CRLF, a byte order mark and control characters; and a card fed back in.

Each recipe below begins with "Serves 4", has a paragraph for each sentence, and exits with 0.
A result that's called doubled is with `--serves 8`.

### Bugs

**1. A range with a unit at both ends has only its first number scaled, with no warning.**

    Weigh [200 g–250 g flour].

- Right: a refusal. NOTES.md says that a range gives its unit once, and that a mark with any other
  second number is refused. [200g-250g flour], [200 g - 250 g flour] and [200 g to 250 g flour] all
  are. Failing that, it doubles to 400 g to 500 g (rule 1).
- Seen: doubled, the list and the sentence both say "400 g–250 g flour".
- A hyphen does the same. Doubled, [500 g-1 kg potatoes] is "1000 g-1 kg potatoes", and
  [1 lb-2 oz flour] is "2 lb-2 oz flour". With `--serves 2`, [2 tbsp-3 tbsp oil] is "1 tbsp-3 tbsp
  oil". Those three look plausible, so a cook may not notice.
- [Flour-200g], [approx.200 g flour] and [eggs X2] aren't refused either, and stay unscaled.
  [Eggs x2] is refused.

**2. "The rest of the 200 g butter" takes all 200 g.**

    Weigh [200 g butter]. Rub in [50 g of the butter]. Melt [the rest of the 200 g butter].

- Right: step 3 takes the 150 g that's left, with no warning, or else the mark is refused, as
  [half of the rest of the 200 g butter] is. A step that has enough isn't warned of (rule 6), and
  a sentence mustn't give a different amount from the one that was counted (rule 7).
- Seen: "Step 3 overuses the butter: it takes 200 g, with only 150 g left". Doubled, the sentence
  loses "the rest" and says "Melt 400 g of the butter", when 300 g is left.
- [The rest of the 400 g can of tomatoes], [the rest of the dozen eggs] and [the remainder of the
  2 cups milk] do the same.
- It can go unwarned. After [2 x 400 g cans tomatoes] and [100 g of the tomatoes], [the rest of the
  400 g can of tomatoes] is counted as 400 g and not 300 g, so "Left" says 300 g and not 400 g.

**3. A fraction in raised and lowered digits isn't scaled, with no warning.**

    Pour in [1 ¹⁄₃ cups milk].

That's U+00B9, U+2044 and U+2083, as text pasted from an e-book or a web page may have.

- Right: 2 2/3 cups when doubled, as [1 ⅓ cups milk] gives (rule 1), or else a refusal, as
  [1¹⁄₃ cups milk] and [1 1⁄3 cups milk] get. NOTES.md says that a mark that might be scaled wrongly
  is refused.
- Seen: doubled, the list and the sentence both say "2 ¹⁄₃ cups milk". [1 ¹/₂ cups milk] becomes
  "2 ¹/₂ cups milk" and not 3 cups. [¹⁄₃ cup milk] stays as it is, and is listed as "some".

**4. Scaling makes the wrong word plural.** The numbers are right, so this only spoils the wording.

    Fry [2 rashers bacon] with [2 ribs celery] and [2 ears corn].

- Right: doubled, "4 rashers bacon", "4 ribs celery" and "4 ears corn". README.md says that anything
  that isn't a weight or a volume is counted, and these words were plural already.
- Seen: "4 rashers bacons", "4 ribs celeries" and "4 ears corns", on the list and in the sentence.
- Doubled, [1 piece ginger] is "2 piece gingers", [2 eggs well beaten] "4 eggs wells beaten",
  [1 onion sliced thin] "2 onion sliced thins", [a twelve inch tortilla] "2 twelve inches tortilla"
  and [4 chicken feet] "8 chicken feets". With `--serves 2`, [2 bries] is "1 bry".

### Gaps that could hurt, for the owner to decide

These follow README.md or NOTES.md, or aren't covered by them.

- **"Repeat step 2" can point at the wrong step.** The card numbers its steps afresh, and a line such
  as "A quick supper." before a numbered list becomes step 1. Every later step moves down by one,
  with no warning.
- **Plain "<" and ">" can vanish.** "Roll to < 5 mm if the tin is > 20 cm" is printed as "Roll to
  5 mm if the tin is 20 cm", with a timer of "5 mm if the tin is". The text of a Markdown link goes
  on the list as an ingredient. Neither is warned of.
- **[2 1/4-ounce packets yeast] is one packet of 2 1/4 oz,** and not two of 1/4 oz, although
  "packets" is plural. That's four and a half times the yeast, with no warning.
- **[1.500 g flour] is a gram and a half,** and doubles to "3 g flour". Much of Europe writes 1500
  that way, and a comma in a number is refused for being unclear.
- **[A generous two cups flour] is counted as one thing.** With `--serves 2` it's "1/2 generous two
  cup flour". [A further two eggs] is refused, but "generous", "scant" and "heaped" get through.
- **[The other half] can take another ingredient.** It's meant to need a name, but after
  [100 g walnut halves] or [1 cup half and half] it takes all that's left of those.
- **"The other half of the remaining butter" is a quarter.** With 100 g left, [half of the remaining
  butter] takes 50 g, and then [the other half of the remaining butter] takes 25 g. The only warning is
  "Never used".
- **[The remaining 1/3 strawberries] is a third of one strawberry,** although the name is plural.
  After [12 strawberries] and [2/3 of the strawberries], it doubles to "2/3 strawberry", and not 8.
  Again the only warning is "Never used".
