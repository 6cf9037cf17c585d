// The units that a recipe may use, and which of them can be added together.
import ./fraction { Fraction }

pub type Kind = weight | volume | count

// `hundredths` is the unit's size in hundredths of a gram, of a milliliter or of one thing. `item`
// is the unit of "2 eggs".
pub table Unit | kind: Kind | hundredths: Int | one: Str      | many: Str | other_names: Str = "" {
  gram         | :weight    | 100             | "g"           | "g"       | "gr gram grams gramme grammes"
  kilogram     | :weight    | 100_000         | "kg"          | "kg"      | "kilo kilos kilogram kilograms"
  ounce        | :weight    | 2835            | "oz"          | "oz"      | "ounce ounces"
  pound        | :weight    | 45_360          | "lb"          | "lb"      | "lbs pound pounds"
  milliliter   | :volume    | 100             | "ml"          | "ml"      | "milliliter milliliters millilitre millilitres"
  centiliter   | :volume    | 1000            | "cl"          | "cl"
  deciliter    | :volume    | 10_000          | "dl"          | "dl"
  liter        | :volume    | 100_000         | "l"           | "l"       | "liter liters litre litres"
  teaspoon     | :volume    | 500             | "tsp"         | "tsp"     | "tsps teaspoon teaspoons"
  tablespoon   | :volume    | 1500            | "tbsp"        | "tbsp"    | "tbs tbsps tablespoon tablespoons"
  fluid_ounce  | :volume    | 3000            | "fl oz"       | "fl oz"   | "floz fluidounce fluidounces"
  cup          | :volume    | 24_000          | "cup"         | "cups"
  pint         | :volume    | 48_000          | "pint"        | "pints"   | "pt"
  quart        | :volume    | 96_000          | "quart"       | "quarts"  | "qt"
  gallon       | :volume    | 384_000         | "gallon"      | "gallons" | "gal"
  item         | :count     | 100             | ""            | ""
  bag          | :count     | 100             | "bag"         | "bags"
  bottle       | :count     | 100             | "bottle"      | "bottles"
  box          | :count     | 100             | "box"         | "boxes"
  bunch        | :count     | 100             | "bunch"       | "bunches"
  can          | :count     | 100             | "can"         | "cans"
  carton       | :count     | 100             | "carton"      | "cartons"
  centimeter   | :count     | 100             | "cm"          | "cm"
  clove        | :count     | 100             | "clove"       | "cloves"
  dash         | :count     | 100             | "dash"        | "dashes"
  drop         | :count     | 100             | "drop"        | "drops"
  handful      | :count     | 100             | "handful"     | "handfuls"
  head         | :count     | 100             | "head"        | "heads"
  heaped_tsp   | :count     | 100             | "heaped tsp"  | "heaped tsp"
  heaped_tbsp  | :count     | 100             | "heaped tbsp" | "heaped tbsp"
  heaped_cup   | :count     | 100             | "heaped cup"  | "heaped cups"
  inch         | :count     | 100             | "inch"        | "inches"
  jar          | :count     | 100             | "jar"         | "jars"
  package      | :count     | 100             | "package"     | "packages"
  packet       | :count     | 100             | "packet"      | "packets"
  pinch        | :count     | 100             | "pinch"       | "pinches"
  sheet        | :count     | 100             | "sheet"       | "sheets"
  slice        | :count     | 100             | "slice"       | "slices"
  sprig        | :count     | 100             | "sprig"       | "sprigs"
  stalk        | :count     | 100             | "stalk"       | "stalks"
  stick        | :count     | 100             | "stick"       | "sticks"
  tin          | :count     | 100             | "tin"         | "tins"
  tub          | :count     | 100             | "tub"         | "tubs"
}

// Two amounts can be added only if they have the same measure. Cloves and heads of garlic don't.
pub type Measure = weight | volume | count(Unit)

pub fn Unit.measure(self) -> Measure {
  match @kind {
    :weight => :weight
    :volume => :volume
    :count => :count(self)
  }
}

// The other claims rely on `measure`, so it mustn't run two kinds of thing together.
claim every one: Unit, other: Unit {
  (one.measure() == other.measure())
    == (one == other or (one.kind == other.kind and one.kind is not :count))
}

pub table heaped(unit: Unit) -> Unit? {
  :teaspoon   => :heaped_tsp
  :tablespoon => :heaped_tbsp
  :cup        => :heaped_cup
  else        => none
}

// Nobody knows how much a heap holds, so it's never mixed with a level one, or with any other unit.
claim every level: Unit, other: Unit {
  if heaped(level) is some(heap) {
    heap.measure() != level.measure()
      and (other == heap or other.measure() != heap.measure())
      and (other == level or heaped(other) != heap)
  }
}

pub fn Unit.is_metric(self) -> Bool {
  self is :gram | :kilogram | :milliliter | :centiliter | :deciliter | :liter
}

pub fn Unit.size(self) -> Fraction { Fraction(@hundredths, 100) }

fn Unit.names(self) -> List<Str> { [@one, @many] + @other_names.words().list() }

const by_name: Map<Text, Unit> =
  Map.of_pairs(Unit.all.flat_map(unit => unit.names().map(name => ("{name}", unit))))

// `word` is in lower case. A unit of two words is looked up without its space.
pub fn Unit.named(word: Str) -> Unit? {
  if word.is_empty() { none } else { by_name.get(word) }
}

// `word` names a unit, in lower case.
pub table is_abbreviation(word: Str) -> Bool {
  "g" or "gr" or "kg" or "oz" or "lb" or "ml" or "cl" or "dl" or "l" or "cm" => true
  "tsp" or "tbs" or "tbsp" or "floz" or "pt" or "qt" or "gal" => true
  else => false
}

// The unit in which to show a sum or a difference. Metric wins, since ounces and spoons are tidy in
// grams and milliliters, and the reverse isn't true.
pub fn Unit.shared_with(self, other: Unit) -> Unit {
  claim result == self or result == other

  if @is_metric() != other.is_metric() {
    return if @is_metric() { self } else { other }
  }

  if @hundredths >= other.hundredths { self } else { other }
}

// The unit to fall back on when a number is awkward in this one. A pint has none, since British
// and American pints hold different numbers of cups.
pub table next_smaller(unit: Unit) -> Unit? {
  :kilogram                           => :gram
  :pound                              => :ounce
  :liter or :deciliter or :centiliter => :milliliter
  :gallon                             => :quart
  :quart                              => :cup
  :cup                                => :tablespoon
  :tablespoon                         => :teaspoon
  else                                => none
}
