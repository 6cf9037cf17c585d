// Compares whole cards with a slow model that's written from README.md. The model has its own
// fractions and its own wording, and calls none of the program's code.
import ./card { Card }
import ./layout
import ./mistakes { Mistake }
import ./recipe

table Food           | text: Str {
  flour              | "flour"
  eggs               | "eggs"
  rye_flour          | "rye flour"
  white_flour        | "white flour"
  sifted_flour       | "sifted flour"
  twice_sifted_flour | "twice sifted flour"
}

// What a part may say has been done to its food. "Smoked" isn't one of README.md's words.
table Done | text: Str {
  sifted   | "sifted"
  warm     | "Warm"
  smoked   | "smoked"
}

type Measure =
  | weight
  | volume
  | things
  | cloves
  | heads
  | tsp_heaps
  | tbsp_heaps
  | cup_heaps
  | cans
  | jars

// `hundredths` is the size in hundredths of a gram, of a milliliter or of one thing.
table Unit    | measure: Measure | hundredths: Int | is_metric: Bool | one: Str      | many: Str {
  g           | :weight          | 100             | true            | "g"           | "g"
  kg          | :weight          | 100_000         | true            | "kg"          | "kg"
  oz          | :weight          | 2835            | false           | "oz"          | "oz"
  lb          | :weight          | 16 * 2835       | false           | "lb"          | "lb"
  ml          | :volume          | 100             | true            | "ml"          | "ml"
  cl          | :volume          | 1000            | true            | "cl"          | "cl"
  dl          | :volume          | 10_000          | true            | "dl"          | "dl"
  l           | :volume          | 100_000         | true            | "l"           | "l"
  tsp         | :volume          | 500             | false           | "tsp"         | "tsp"
  tbsp        | :volume          | 1500            | false           | "tbsp"        | "tbsp"
  fl_oz       | :volume          | 3000            | false           | "fl oz"       | "fl oz"
  cup         | :volume          | 24_000          | false           | "cup"         | "cups"
  pint        | :volume          | 48_000          | false           | "pint"        | "pints"
  quart       | :volume          | 2 * 48_000      | false           | "quart"       | "quarts"
  gallon      | :volume          | 8 * 48_000      | false           | "gallon"      | "gallons"
  item        | :things          | 100             | false           | ""            | ""
  clove       | :cloves          | 100             | false           | "clove"       | "cloves"
  head        | :heads           | 100             | false           | "head"        | "heads"
  heaped_tsp  | :tsp_heaps       | 100             | false           | "heaped tsp"  | "heaped tsp"
  heaped_tbsp | :tbsp_heaps      | 100             | false           | "heaped tbsp" | "heaped tbsp"
  heaped_cup  | :cup_heaps       | 100             | false           | "heaped cup"  | "heaped cups"
  can         | :cans            | 100             | false           | "can"         | "cans"
  jar         | :jars            | 100             | false           | "jar"         | "jars"
}

type Number = Int where 1 <= it <= 30
type Servings = Int where 1 <= it <= 12

table Share  | words: Str      | top: Int | bottom: Int {
  all        | "all of"        | 1        | 1
  half       | "half of"       | 1        | 2
  two_thirds | "two thirds of" | 2        | 3
}

type Spread = Int where 1 <= it <= 2
type Count = Int where 1 <= it <= 3
type Container = can | jar

type Form =
  | plain
  | range(spread: Spread)                      // from the number, up to `spread` more
  | packs(count: Count, container: Container)  // each of which holds the number
  | plus_one(other: Unit)
  | unnumbered  // one of the unit, which a part gives as "the other cup of"

// `is_verbatim` says that the author doesn't make the name agree, as in "2 flour".
data Amount {
  number: Number,
  unit: Unit,
  is_fixed: Bool,
  form: Form = :plain,
  is_verbatim: Bool = false,
}

type Action =
  | measure(amount: Amount, is_divided: Bool)
  | mention  // with no amount
  | take_share(Share)
  | take_share_of_rest(Share)
  | take_amount(Amount)
  | take_some

// Only a part says what's been done.
data Mark { food: Food, action: Action, done: Done? = none }

fn Mark.name(self) -> Text {
  if @done is some(done) and @action is not :measure(_, _) | :mention {
    "{done.text} {@food.text}"
  } else {
    @food.text
  }
}

type Pan = wok | griddle

// What may stand before a mark in its step.
type Aside = pan(Pan) | timer(Number)

// The first clause begins a step, whatever `begins_step` says.
data Clause { mark: Mark, begins_step: Bool = true, aside: Aside? = none }

fn steps_of(clauses: [Clause]) -> List<List<Clause>> {
  var steps = List<List<Clause>>()
  for clause in clauses {
    if clause.begins_step or steps.is_empty() { steps.push([]) }
    steps[steps.size - 1].push(clause)
  }

  steps
}

// Every amount is a whole number of these grains, which lets ten marks each halve it or take
// thirds.
const max_marks = 10
const grains: i128 = 100 * 27_720 * 60_466_176  // 100 times lcm(1, ..., 12) times 6 to the power 10

fn Unit.size(self) -> i128 { grains / 100 * @hundredths }

// The unit of a sum or a difference.
fn unit_for(units: [Unit]) -> Unit {
  units.max_by(unit => (unit.is_metric, unit.hundredths)) else panic("there's a unit")
}

fn gcd(a: i128, b: i128) -> i128 {
  if b == 0 { a } else { gcd(b, a % b) }
}

// Writes a size in just this unit, however awkward the number.
fn in_unit(size: i128, unit: Unit) -> Text {
  common = gcd(size, unit.size())
  (top, bottom) = (size / common, unit.size() / common)
  label = if unit is :item { "" } else { " {if top > bottom { unit.many } else { unit.one }}" }
  is_decimal = bottom == 1 or (unit.is_metric and 1000 % bottom == 0)
  if is_decimal { return "{F64(Int(top)) / F64(Int(bottom))}{label}" }
  "{if top > bottom { "{top / bottom} " } else { "" }}{top % bottom}/{bottom}{label}"
}

// The unit that takes what's left over, and how many marks there are on this one's measure.
table leftover_unit(unit: Unit) -> (Unit, Int)? {
  :lb     => (:oz, 4)
  :gallon => (:quart, 1)
  :quart  => (:cup, 2)
  :cup    => (:tbsp, 4)
  :tbsp   => (:tsp, 2)
  else    => none
}

fn shown(size: i128, unit: Unit) -> Text {
  if unit.is_metric and (size < unit.size() or size * 1000 % unit.size() != 0) {
    return in_unit(size, if unit.measure is :weight { :g } else { :ml })
  }

  (smaller, marks) = leftover_unit(unit) else return in_unit(size, unit)
  rest = size % (unit.size() / marks)
  if rest == 0 or (unit is :cup and size * 3 % unit.size() == 0) { return in_unit(size, unit) }
  if rest == size { return shown(size, smaller) }
  "{in_unit(size - rest, unit)} plus {shown(rest, smaller)}"
}

fn least(sizes: [i128]) -> i128 { sizes.min() else panic("there's a choice") }
fn most(sizes: [i128]) -> i128 { sizes.max() else panic("there's a choice") }

// Writes the least and the most of the possible sizes.
fn spanned(sizes: [i128], unit: Unit) -> Text {
  upper = shown(most(sizes), unit)
  if least(sizes) == most(sizes) { return upper }
  if least(sizes) == 0 { "up to {upper}" } else { "{shown(least(sizes), unit)} to {upper}" }
}

// `plural` is the name as the author wrote it after a count of two or more, if they did.
fn named(sizes: [i128], unit: Unit, food: Str, plural: Text? = none) -> Text {
  if unit is not :item { return "{spanned(sizes, unit)} {food}" }
  if plural is some(words) and most(sizes) > grains { return "{spanned(sizes, unit)} {words}" }
  "{spanned(sizes, unit)} {food.trim_suffix("s")}{if most(sizes) > grains { "s" } else { "" }}"
}

fn measured_part(sizes: [i128], unit: Unit, food: Str, plural: Text? = none) -> Text {
  if unit is :item and least(sizes) < grains { return named(sizes, unit, food, plural) }
  "{spanned(sizes, unit)} of the {food}"
}

fn Amount.size(self) -> i128 { @unit.size() * @number }

// The sizes that the cook may choose: each end of a range, and any whole number between them.
fn Amount.choices(self) -> List<i128> {
  match @form {
    :plain | :unnumbered => [@size()]
    :range(spread) => List.filled_by(spread + 1, more => @size() + @unit.size() * more)
    :packs(count, _) => [@size() * count]
    :plus_one(other) => [@size() + other.size()]
  }
}

// The name that the author writes after it, if it's a count of two or more.
fn Amount.plural(self, food: Str, is_part: Bool = false) -> Text? {
  if @unit is not :item or most(@choices()) < 2 * grains { return none }
  if is_part or @is_verbatim { "{food}" } else { "{food.trim_suffix("s")}s" }
}

// The size and the kind of its packs, if it has any.
fn Amount.pack(self) -> (i128, Container)? {
  if @form is :packs(_, container) { (@size(), container) } else { none }
}

fn Amount.packs_text(self, count: i128, container: Container) -> Text {
  "{count} x {shown(@size(), @unit)} {container.name}{if count > 1 { "s" } else { "" }}"
}

fn followed_by(amount: Str, food: Str, is_part: Bool) -> Text {
  "{amount} {if is_part { "of the " } else { "" }}{food}"
}

// The amount as its author writes it, and the words after it.
fn Amount.text(self, food: Str, is_part: Bool) -> Text {
  upper = if @form is :range(_) { [most(@choices())] } else { [@size()] }
  words = if is_part {
    measured_part(upper, @unit, food)
  } else {
    named(upper, @unit, food, @plural(food))
  }

  match @form {
    :plain => words
    :range(_) => "{@number}-{words}"
    :packs(count, container) => followed_by(@packs_text(count, container), food, is_part)
    :plus_one(other) => "1 {other.one} plus {words}"
    :unnumbered => if is_part and @unit is not :item {
      "the other {@unit.one} of {food}"
    } else {
      words
    }
  }
}

fn Mark.text(self) -> Text {
  food = @name()
  match @action {
    :measure(amount, is_divided) =>
      "[{amount.text(food, false)}{flag(amount.is_fixed, "fixed")}{flag(is_divided, "divided")}]"
    :mention => "[a little {food}]"
    :take_share(share) => "[{share.words} the {food}]"
    :take_share_of_rest(share) => "[{share.words} the remaining {food}]"
    :take_amount(amount) => "[{amount.text(food, true)}{flag(amount.is_fixed, "fixed")}]"
    :take_some => "[some of the {food}]"
  }
}

fn Clause.text(self) -> Text {
  opening = match @aside {
    some(:pan(pan)) => "in a \{20 cm {pan.name}}, "
    some(:timer(minutes)) => "after <{minutes} minutes>, "
    none => ""
  }

  "{opening}add {@mark.text()}"
}

fn flag(is_set: Bool, name: Str) -> Text {
  if is_set { ", {name}" } else { "" }
}

// How things stand after one way of choosing within the ranges.
data Case { total: i128, left: i128 }

// The model doesn't reason about which choices leave the least. It follows them all.
data Bowl {
  food: Food,
  amount: Amount,
  cases: List<Case>,
  left_unit: Unit,
  is_divided: Bool,
  is_started: Bool = false,
  is_exact: Bool = true,
}

fn Bowl.totals(self) -> List<i128> { @cases.map(case => case.total) }
fn Bowl.lefts(self) -> List<i128> { @cases.map(case => case.left) }

fn Bowl.named(self, sizes: [i128]) -> Text {
  named(sizes, @left_unit, @food.text, @amount.plural(@food.text))
}

// Says whether a part is counted in the cans or the jars that the bowl was filled from.
fn Bowl.came_in(self, unit: Unit) -> Bool { @amount.pack()?.1.name == unit.one }

// `measure` is none for a name with no amount.
data Listing { food: Food, measure: Measure?, pack: (i128, Container)? = none }

data Model {
  from: Servings,
  to: Servings,
  listings: List<Listing> = [],
  bowls: List<Bowl> = [],
  drawn_from: List<Int> = [],  // The bowls that this step has taken from.
  pans: List<Pan> = [],
  timers: Text = "",
  warnings: Text = "",
}

type Unclear = which_name | which_amount

fn Model.sizes(self, amount: Amount, is_fixed: Bool) -> List<i128> {
  amount.choices().map(size => if is_fixed { size } else { size / @from * @to })
}

// The words on the card for a new amount or a measured part.
fn Model.reworded(self, amount: Amount, is_fixed: Bool, food: Str, is_part: Bool) -> Text {
  if is_fixed or @from == @to { return amount.text(food, is_part) }
  sizes = @sizes(amount, false)
  if amount.pack() is some((size, container)) and sizes[0] % size == 0 {
    return followed_by(amount.packs_text(sizes[0] / size, container), food, is_part)
  }

  plural = amount.plural(food, is_part)
  if is_part { return measured_part(sizes, amount.unit, food, plural) }
  named(sizes, amount.unit, food, plural)
}

// What the cook may take in one case. A part of unknown size is given as nothing.
fn Model.takings(self, action: Action, bowl: Bowl, case: Case) -> List<i128> {
  match action {
    :take_share(share) => [case.total / share.bottom * share.top]
    :take_share_of_rest(share) => [case.left / share.bottom * share.top]
    :take_amount(amount) => @sizes(amount, amount.is_fixed or bowl.amount.is_fixed).map(size => {
      if bowl.came_in(amount.unit) {
        size / 100 * bowl.amount.unit.hundredths * bowl.amount.number
      } else {
        size
      }
    })
    else => [0]
  }
}

// The listed ingredient that has this name, or else one that ends with it.
fn Model.called(self, name: Str) -> Food? {
  foods = Set.of(@listings.map(listing => listing.food)).keys()
  if foods.first_where(food => food.text == name) is some(food) { return food }
  longer = foods.filter(food => food.text.ends_with(" {name}"))
  if longer.size > 1 { fail Unclear.which_name }
  longer.first()
}

// The ingredient that a part means by `name`, if any has been listed.
fn Model.meant_by(self, name: Str) -> Food? {
  if @called(name) is some(food) { return food }
  @called(try (name.strip_prefix("sifted ") else name.strip_prefix("Warm ")))
}

fn Model.bowl_of(self, name: Str) -> Int? {
  food = try @meant_by(name)
  if @bowls.find_last_where(bowl => bowl.food == food and bowl.is_divided) is some(at) { return at }
  if @bowls.count(bowl => bowl.food == food) > 1 { fail Unclear.which_amount }
  @bowls.find_where(bowl => bowl.food == food)
}

// Returns the mark's words on the card. `number` is its step's.
fn Model.follow(edit self, mark: Mark, number: Int) -> Text {
  food = mark.name()
  if mark.action is :measure(amount, is_divided) {
    @listings.push(Listing { food: mark.food, measure: amount.unit.measure, pack: amount.pack() })
    @bowls.push(Bowl {
      food: mark.food,
      amount,
      cases: @sizes(amount, amount.is_fixed).map(total => Case { total, left: total }),
      left_unit: amount.unit,
      is_divided,
    })

    return @reworded(amount, amount.is_fixed, food, false)
  }

  var words = "{mark.text().trim_prefix("[").trim_suffix("]")}"
  if mark.action is :mention {
    @listings.push(Listing { food: mark.food, measure: none })
    return words
  }

  at = @bowl_of(food) else {
    if @meant_by(food) is none {
      @warnings.add("! Step {number} uses the {food}, but no earlier mark lists any. ")
    }

    :take_amount(amount) = mark.action else return words
    return @reworded(amount, amount.is_fixed, food, true)
  }

  bowl = @bowls[at]
  wanted = bowl.cases.flat_map(case => @takings(mark.action, bowl, case))
  is_of_rest = mark.action is :take_share_of_rest(_)
  var wanted_unit = if is_of_rest { bowl.left_unit } else { bowl.amount.unit }
  if mark.action is :take_amount(amount) {
    if not bowl.came_in(amount.unit) { wanted_unit = amount.unit }
    words = @reworded(amount, amount.is_fixed or bowl.amount.is_fixed, food, true)
  } else if mark.action is :take_share(_) or (is_of_rest and bowl.is_exact and most(wanted) > 0) {
    words.add(" ({spanned(wanted, wanted_unit)})")
  }

  is_like = wanted_unit.measure == bowl.left_unit.measure
  var cases = Set<Case>(), overuses = 0
  for case in bowl.cases {
    for taking in @takings(mark.action, bowl, case) {
      size = if is_like { taking } else { 0 }
      is_overuse = case.left == 0
        or size > case.left
        or (size == case.left and not bowl.is_exact and not is_of_rest)
      if is_overuse { overuses += 1 }
      cases.add(Case { ..case, left: if is_overuse { 0 } else { case.left - size } })
    }
  }

  var warning = ""
  if most(bowl.lefts()) == 0 {
    warning = "overuses the {food}: there's none left."
  } else if overuses == wanted.size {
    left = if bowl.is_exact {
      "only {spanned(bowl.lefts(), bowl.left_unit)}"
    } else {
      "less than {shown(most(bowl.lefts()), bowl.left_unit)}"
    }

    warning = "overuses the {food}: it takes {spanned(wanted, wanted_unit)}, with {left} left."
  } else if overuses > 0 {
    warning = "may overuse the {food}, depending on the amounts chosen."
  } else if not is_like {
    warning = "takes {spanned(wanted, wanted_unit)} of the {food} from {spanned(bowl.totals(), bowl.amount.unit)}."
    warning.add(" Those can't be compared, so what's left isn't known.")
  } else if is_of_rest and not bowl.is_started {
    warning = "uses the remaining {food}, but no earlier mark takes any of it."
  }

  if not warning.is_empty() { @warnings.add("! Step {number} {warning} ") }
  @drawn_from.push_unique(at)
  @bowls[at] = Bowl {
    ..bowl,
    cases: cases.keys(),
    left_unit: if is_like { unit_for([bowl.left_unit, wanted_unit]) } else { bowl.left_unit },
    is_exact: bowl.is_exact and is_like and mark.action is not :take_some,
    is_started: true,
  }

  words
}

// Returns the step's words on the card, with its "Left" line.
fn Model.follow_step(edit self, clauses: [Clause], number: Int) -> Text {
  var words = "{number}. At 180 °C, "
  @drawn_from = []
  for clause in clauses {
    if clause.aside is some(:pan(pan)) {
      @pans.push_unique(pan)
      words.add("in a 20 cm {pan.name}, ")
    } else if clause.aside is some(:timer(minutes)) {
      @timers.add("Step {number}: {minutes} minutes ")
      words.add("after {minutes} minutes, ")
    }

    words.add("add {@follow(clause.mark, number)} ")
  }

  left = @drawn_from.map(at => @bowls[at]).filter(bowl => most(bowl.lefts()) > 0).map(bowl => {
    if bowl.is_exact { return bowl.named(bowl.lefts()) }
    "less than {bowl.named([most(bowl.lefts())])}"
  })

  if left.is_empty() { words } else { "{words}Left: {left.join(", ")} " }
}

fn Model.list(self) -> Text {
  var list = ""
  for food in Set.of(@listings.map(listing => listing.food)) {
    bowls = @bowls.filter(bowl => bowl.food == food)
    for listing in Set.of(@listings.filter(listing => listing.food == food)) {
      measure = listing.measure else {
        list.add("some {food.text} ")
        continue
      }

      alike = bowls.filter(
        bowl => bowl.amount.unit.measure == measure and bowl.amount.pack() == listing.pack
      )
      total = [alike.sum(bowl => least(bowl.totals())), alike.sum(bowl => most(bowl.totals()))]
      plural = alike.filter_map(bowl => bowl.amount.plural(food.text)).first()
      list.add("{named(total, unit_for(alike.map(bowl => bowl.amount.unit)), food.text, plural)} ")
      if listing.pack is some((size, container)) {
        list.add("(buy {alike[0].amount.packs_text((total[1] + size - 1) / size, container)}) ")
      }
    }
  }

  list
}

fn expected_card(clauses: [Clause], from: Servings, to: Servings) -> Text {
  var model = Model { from, to }, method = ""
  for index, step in steps_of(clauses) { method.add(model.follow_step(step, index + 1)) }

  var warnings = copy model.warnings
  for bowl in model.bowls {
    if (bowl.is_started or bowl.is_divided) and bowl.is_exact and least(bowl.lefts()) > 0 {
      warnings.add("! Never used: {bowl.named(bowl.lefts())}. ")
    }
  }

  var card = "Serves {to} "
  if from != to {
    card.add("Scaled from {from}. Pans, times and temperatures are as written. ")
  }

  if not warnings.is_empty() { card.add("Warnings {warnings}") }
  if not model.listings.is_empty() { card.add("Ingredients {model.list()}") }
  if not model.pans.is_empty() { card.add("Pans ") }
  for pan in model.pans { card.add("20 cm {pan.name} ") }
  if not model.timers.is_empty() { card.add("Timers {model.timers}") }
  "{card}Method {method}".trim_end()
}

fn actual_card(clauses: [Clause], from: Servings, to: Servings) -> Text {
  method = steps_of(clauses)
    .map(step => "At 180 °C, {step.map(clause => clause.text()).join(" ")}")
    .join("\n\n")
  layout.text(Card(recipe.read("Serves {from}\n{method}"), to)).words().list().join(" ")
}

fn expect_same_card(clauses: [Clause], from: Servings, to: Servings) {
  expected = expected_card(clauses, from, to) catch unclear {
    match unclear {
      :which_name => expect actual_card(clauses, from, to) fails Mistake {
        problem: :several_names,
        ..,
      }
      :which_amount => expect actual_card(clauses, from, to) fails Mistake {
        problem: :several_amounts,
        ..,
      }
    }

    return
  }

  expect actual_card(clauses, from, to) == expected
}

// A recipe draws on only some of the units, or its parts could seldom be compared with its amounts.
type Palette = basic | weights | volumes | spoons | heaps | counts | containers | everything

fn Palette.units(self) -> List<Unit> {
  match self {
    :basic => [:g, :ml, :item]
    :weights => Unit.all.filter(unit => unit.measure is :weight)
    :volumes => Unit.all.filter(unit => unit.measure is :volume)
    :spoons => [:tsp, :tbsp, :cup]
    :heaps => [:tbsp, :heaped_tsp, :heaped_tbsp, :heaped_cup]
    :counts => [:item, :clove, :head]
    :containers => [:g, :oz, :ml, :can, :jar]
    :everything => Unit.all.filter(_ => true)
  }
}

// Only a weight or a volume can be a pack's size or have a second term, which is of its measure.
fn Amount.limited_to(self, units: [Unit]) -> Amount {
  unit = units[Int(@unit) % units.size]
  if @form is :unnumbered { return Amount { ..self, unit, number: 1 } }
  if unit.measure is not :weight | :volume and @form is not :range(_) {
    return Amount { ..self, unit, form: :plain }
  }

  :plus_one(drawn) = @form else return Amount { ..self, unit }
  lesser = units.filter(other => other.measure == unit.measure and unit_for([other, unit]) == unit)
  Amount { ..self, unit, form: :plus_one(lesser[Int(drawn) % lesser.size]) }
}

fn Clause.limited_to(self, units: [Unit]) -> Clause {
  action: Action = match @mark.action {
    :measure(amount, is_divided) => :measure(amount.limited_to(units), is_divided)
    :take_amount(amount) => :take_amount(amount.limited_to(units))
    else => @mark.action
  }

  Clause { ..self, mark: Mark { ..@mark, action } }
}

fn step_with(food: Food, action: Action) -> Clause { Clause { mark: Mark { food, action } } }

// Most recipes begin by measuring, so that their parts have something to take from.
test "the card matches the model" (
  opening: Amount?,
  first: Clause,
  more: List<Clause>,
  from: Servings,
  to: Servings,
) {
  var clauses = List<Clause>()
  if opening is some(amount) {
    clauses.push(step_with(first.mark.food, :measure(amount, true)))
  }

  clauses.push(first)
  clauses.extend(more.first_items(max_marks - 2))
  units = each(Palette.all).units()
  expect_same_card(clauses.map(clause => clause.limited_to(units)), from, to)
}

// Every food is measured first, so most "Left" lines have several of them.
test "steps that take from several ingredients match the model" (
  amounts: [Amount; 6],
  more: List<Clause>,
  from: Servings,
  to: Servings,
) {
  var clauses = Food.all.map(food => step_with(food, :measure(amounts[Int(food)], true)))
  clauses.extend(more.first_items(max_marks))
  units = each(Palette.all).units()
  expect_same_card(clauses.map(clause => clause.limited_to(units)), from, to)
}

test "any three parts of two ingredients match the model, wherever the steps end" {
  ten = Amount { number: 10, unit: :item, is_fixed: false }
  five = Amount { ..ten, number: 5 }
  parts: List<Action> = [:take_amount(five), :take_share_of_rest(:all), :take_some]
  var clauses: List<Clause> = [
    step_with(:flour, :measure(ten, false)),
    step_with(:eggs, :measure(ten, false)),
  ]
  for _ in 0..3 {
    mark = Mark { food: each(Food.eggs, Food.flour), action: each(parts) }
    clauses.push(Clause { mark, begins_step: each(true, false) })
  }

  expect_same_card(clauses, 4, 6)
}

test "any two units are added, taken from each other or kept apart as in the model" {
  whole = Amount { number: 29, unit: each(Unit.all), is_fixed: false }
  other = Amount { number: 2, unit: each(Unit.all), is_fixed: false }
  actions: List<Action> = [
    :measure(whole, true),
    :measure(other, false),
    :take_amount(other),
    :take_share(:half),
    :take_share_of_rest(:two_thirds),
  ]
  expect_same_card(actions.map(action => step_with(:flour, action)), 8, 3)
}

test "a part finds its ingredient as in the model, after any three marks of similar names" {
  flours: List<Food> = [:flour, :rye_flour, :white_flour]
  var clauses = List<Clause>()
  for number in 1..=3 {
    measure = Action.measure(Amount { number, unit: :g, is_fixed: false }, false)
    clauses.push(step_with(each(flours), each(measure, Action.mention)))
  }

  clauses.push(step_with(each(flours), :take_share(:half)))
  expect_same_card(clauses, 4, 8)
}

test "a part that says what's been done finds its ingredient as in the model, after any two marks" {
  flours: List<Food> = [:flour, :rye_flour, :sifted_flour, :twice_sifted_flour]
  var clauses = List<Clause>()
  for number in 1..=2 {
    measure = Action.measure(Amount { number, unit: :g, is_fixed: false }, false)
    clauses.push(step_with(each(flours), each(measure, Action.mention)))
  }

  mark = Mark { food: each(flours), action: :take_share(:half), done: each(Done.all) }
  expect_same_card(clauses + [Clause { mark }], 4, 8)
}

test "any three parts of a range match the model, which tries every choice" {
  ten_to_twelve = Amount { number: 10, unit: :g, is_fixed: false, form: :range(2) }
  parts: List<Action> = [
    :take_amount(Amount { ..ten_to_twelve, number: 4 }),
    :take_amount(Amount { ..ten_to_twelve, number: 5, form: :plain }),
    :take_amount(Amount { ..ten_to_twelve, unit: :ml }),
    :take_share(:half),
    :take_share_of_rest(:half),
    :take_share_of_rest(:all),
    :take_some,
  ]
  actions = [Action.measure(ten_to_twelve, false), each(parts), each(parts), each(parts)]
  expect_same_card(actions.map(action => step_with(:flour, action)), 4, 6)
}

test "any two packs are listed, and a part is taken from them, as in the model" {
  two_cans = Amount { number: 16, unit: :oz, is_fixed: each(true, false), form: :packs(2, :can) }
  (number, unit) = each((16, Unit.oz), (1, Unit.lb), (8, Unit.oz), (16, Unit.fl_oz))
  other = Amount { number, unit, is_fixed: false, form: :packs(1, each(Container.all)) }
  one = Amount { number: 1, unit: :can, is_fixed: false }
  part = each(one, Amount { ..one, unit: :jar }, Amount { ..one, form: :range(2) }, other)
  actions: List<Action> = [
    :measure(two_cans, true),
    :measure(other, false),
    :take_amount(part),
    :take_share(:half),
  ]
  expect_same_card(actions.map(action => step_with(:flour, action)), 4, each(4, 5, 6, 8))
}
