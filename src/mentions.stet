// What a mark says about an ingredient, once it has been read.
import ./fraction { Fraction }
import ./nouns { Noun }
import ./pack { Pack }
import ./range { End, Range }
import ./rational { Rational }

// An amount as the recipe gives it. If it's a count of packs, `range` is their contents.
pub data Measured { range: Range, is_fixed: Bool = false, pack: Pack? = none }

// `ratio` is the servings wanted, over the servings that the recipe was written for.
pub spec fn Measured.size_at(self, ratio: Fraction, end: End) -> Rational {
  size = rational.of(@range.at(end).size)
  if @is_fixed { size } else { size.times(rational.of(ratio)) }
}

pub fn Measured.scaled(self, ratio: Fraction) -> Range {
  claim @size_at(ratio, :least).is_value_of(result.least)
  claim @size_at(ratio, :most).is_value_of(result.most)
  claim result.unit == @range.unit
  claim if @is_fixed { result == @range } else { result.is_product(@range, ratio) }

  if @is_fixed { @range } else { @range.times(ratio) }
}

// A name that's written after a count of two or more is its author's own plural.
pub fn Measured.noun(self, name: Str) -> Noun {
  is_plural = @range.unit is :item and not Fraction(2).exceeds(@range.most)
  Noun { text: name, plural: if is_plural { :as_written } else { :guessed } }
}

// Something to buy, such as "200 g butter", or "salt" with no amount. `is_divided` says that later
// parts come from this amount, and not from another of the same ingredient.
pub data Supply { name: Text, amount: Measured?, is_divided: Bool = false }

pub fn Supply.noun(self) -> Noun { @amount?.noun(@name) else Noun { text: @name } }

pub type Portion =
  | share(Fraction)          // half of the butter
  | share_of_rest(Fraction)  // half of the remaining butter
  | bare_fraction(Fraction)  // the remaining half lemon, or the remaining 1/3 cheese
  | amount(Measured)         // 50 g of the butter
  | vague                    // some of the butter

// Says whether it was given as a number, as "half" and "50 g" are and "all" and "some" aren't.
pub fn Portion.is_amount(self) -> Bool {
  self is :amount(_) | :bare_fraction(_) or (self is :share(share) and share.is_proper())
}

// A later mention, which takes from an earlier supply. `name` has any word such as "melted".
pub data Part { name: Text, portion: Portion }

pub type Meaning = supply(Supply) | part(Part)

// `written` is the mark without its flags, and `has_of` is true of "a pinch of salt".
pub data Mention { written: Text, meaning: Meaning, has_of: Bool = false }
