// Compares whole cards with a slow model that's written from README.md. The model has its own
// fractions and its own wording, and calls none of the program's code.
import ./card { Card }
import ./layout
import ./mistakes { Mistake }
import ./recipe

table Food    | text: Str {
  flour       | "flour"
  eggs        | "eggs"
  rye_flour   | "rye flour"
  white_flour | "white flour"
}

type Unit = g | ml | item
type Number = Int where 1 <= it <= 30
type Servings = Int where 1 <= it <= 12

table Share  | words: Str      | top: Int | bottom: Int {
  all        | "all of"        | 1        | 1
  half       | "half of"       | 1        | 2
  two_thirds | "two thirds of" | 2        | 3
}

data Amount { number: Number, unit: Unit, is_fixed: Bool }

type Action =
  | measure(amount: Amount, is_divided: Bool)
  | mention  // with no amount
  | take_share(Share)
  | take_share_of_rest(Share)
  | take_amount(Amount)
  | take_some

data Step { food: Food, action: Action }

// Every amount is a whole number of these grains, which lets ten steps each halve it or take
// thirds.
const max_steps = 10
const grains = 27_720 * 60_466_176  // That's lcm(1, ..., 12) times 6 to the power 10.

fn shown(size: Int, unit: Unit) -> Text {
  common = size.gcd(grains)
  (top, bottom) = (size / common, grains / common)
  label = if unit is :item { "" } else { " {unit.name}" }
  is_decimal = bottom == 1 or (unit is not :item and 1000 % bottom == 0)
  if is_decimal { return "{F64(top) / F64(bottom)}{label}" }
  "{if top > bottom { "{top / bottom} " } else { "" }}{top % bottom}/{bottom}{label}"
}

fn named(size: Int, unit: Unit, food: Food) -> Text {
  if unit is not :item { return "{shown(size, unit)} {food.text}" }
  "{shown(size, unit)} {food.text.trim_suffix("s")}{if size > grains { "s" } else { "" }}"
}

fn measured_part(size: Int, unit: Unit, food: Food) -> Text {
  if unit is :item and size < grains { return named(size, unit, food) }
  "{shown(size, unit)} of the {food.text}"
}

fn Step.mark(self) -> Text {
  food = @food.text
  match @action {
    :measure(amount, is_divided) => "[{named(amount.number * grains, amount.unit, @food)}{flag(amount.is_fixed, "fixed")}{flag(is_divided, "divided")}]"
    :mention => "[a little {food}]"
    :take_share(share) => "[{share.words} the {food}]"
    :take_share_of_rest(share) => "[{share.words} the remaining {food}]"
    :take_amount(amount) =>
      "[{shown(amount.number * grains, amount.unit)} of the {food}{flag(amount.is_fixed, "fixed")}]"
    :take_some => "[some of the {food}]"
  }
}

fn flag(is_set: Bool, name: Str) -> Text {
  if is_set { ", {name}" } else { "" }
}

data Bowl {
  food: Food,
  amount: Amount,
  total: Int,
  left: Int,
  is_divided: Bool,
  is_started: Bool = false,
  is_exact: Bool = true,
}

// `unit` is none for a name with no amount.
data Listing { food: Food, unit: Unit? }

data Model {
  from: Servings,
  to: Servings,
  listings: List<Listing> = [],
  bowls: List<Bowl> = [],
  warnings: Text = "",
}

type Unclear = which_name | which_amount

fn Model.size(self, number: Int, is_fixed: Bool) -> Int {
  if is_fixed { number * grains } else { number * grains / @from * @to }
}

// The ingredient that a part means by `name`, if any has been listed.
fn Model.meant_by(self, name: Food) -> Food? {
  foods = Set.of(@listings.map(listing => listing.food)).keys()
  if foods.has(name) { return name }
  longer = foods.filter(food => name is :flour and food is :rye_flour | :white_flour)
  if longer.size > 1 { fail Unclear.which_name }
  longer.first()
}

fn Model.bowl_of(self, name: Food) -> Int? {
  food = try @meant_by(name)
  if @bowls.find_last_where(bowl => bowl.food == food and bowl.is_divided) is some(at) { return at }
  if @bowls.count(bowl => bowl.food == food) > 1 { fail Unclear.which_amount }
  @bowls.find_where(bowl => bowl.food == food)
}

// Returns the step's words on the card.
fn Model.follow(edit self, step: Step, number: Int) -> Text {
  food = step.food.text
  if step.action is :measure(amount, is_divided) {
    total = @size(amount.number, amount.is_fixed)
    @listings.push(Listing { food: step.food, unit: amount.unit })
    @bowls.push(Bowl { food: step.food, amount, total, left: total, is_divided })
    return named(total, amount.unit, step.food)
  }

  var words = "{step.mark().trim_prefix("[").trim_suffix("]")}"
  if step.action is :mention {
    @listings.push(Listing { food: step.food, unit: none })
    return words
  }

  at = @bowl_of(step.food) else {
    if @meant_by(step.food) is none {
      @warnings.add("! Step {number} uses the {food}, but no earlier mark lists any. ")
    }

    :take_amount(amount) = step.action else return words
    return measured_part(@size(amount.number, amount.is_fixed), amount.unit, step.food)
  }

  bowl = @bowls[at]
  unit = bowl.amount.unit
  var wanted = 0, wanted_unit = unit
  if step.action is :take_share(share) {
    wanted = bowl.total / share.bottom * share.top
    words.add(" ({shown(wanted, unit)})")
  } else if step.action is :take_share_of_rest(share) {
    wanted = bowl.left / share.bottom * share.top
    if bowl.is_exact and wanted > 0 { words.add(" ({shown(wanted, unit)})") }
    if not bowl.is_started {
      @warnings.add(
        "! Step {number} uses the remaining {food}, but no earlier mark takes any of it. "
      )
    }
  } else if step.action is :take_amount(amount) {
    wanted = @size(amount.number, amount.is_fixed or bowl.amount.is_fixed)
    wanted_unit = amount.unit
    words = measured_part(wanted, wanted_unit, step.food)
  }

  var left = bowl.left, is_exact = bowl.is_exact
  if left == 0 {
    @warnings.add("! Step {number} overuses the {food}: there's none left. ")
  } else if wanted_unit != unit {
    @warnings.add("! Step {number} takes {shown(wanted, wanted_unit)} of the {food} from ")
    @warnings.add(
      "{shown(bowl.total, unit)}. Those can't be compared, so what's left isn't known. "
    )
    is_exact = false
  } else if wanted > left {
    @warnings.add("! Step {number} overuses the {food}: it takes {shown(wanted, unit)}, with ")
    @warnings.add("{if is_exact { "only" } else { "less than" }} {shown(left, unit)} left. ")
    left = 0
  } else {
    left -= wanted
    if step.action is :take_some { is_exact = false }
  }

  if left > 0 {
    words.add(" Left: {if is_exact { "" } else { "less than " }}{named(left, unit, bowl.food)}")
  }

  @bowls[at] = Bowl { ..bowl, left, is_exact, is_started: true }
  words
}

fn Model.list(self) -> Text {
  var list = ""
  for food in Set.of(@listings.map(listing => listing.food)) {
    bowls = @bowls.filter(bowl => bowl.food == food)
    for listing in Set.of(@listings.filter(listing => listing.food == food)) {
      unit = listing.unit else {
        list.add("some {food.text} ")
        continue
      }

      total = bowls.filter(bowl => bowl.amount.unit == unit).sum(bowl => bowl.total)
      list.add("{named(total, unit, food)} ")
    }
  }

  list
}

fn expected_card(steps: [Step], from: Servings, to: Servings) -> Text {
  var model = Model { from, to }, method = ""
  for index, step in steps {
    method.add("{index + 1}. At 180 °C, add {model.follow(step, index + 1)} ")
  }

  var warnings = copy model.warnings
  for bowl in model.bowls {
    if (bowl.is_started or bowl.is_divided) and bowl.is_exact and bowl.left > 0 {
      warnings.add("! Never used: {named(bowl.left, bowl.amount.unit, bowl.food)}. ")
    }
  }

  var card = "Serves {to} "
  if from != to {
    card.add("Scaled from {from}. Pans, times and temperatures are as written. ")
  }

  if not warnings.is_empty() { card.add("Warnings {warnings}") }
  if not model.listings.is_empty() { card.add("Ingredients {model.list()}") }
  "{card}Method {method}".trim_end()
}

fn actual_card(steps: [Step], from: Servings, to: Servings) -> Text {
  method = steps.map(step => "At 180 °C, add {step.mark()}").join("\n\n")
  layout.text(Card(recipe.read("Serves {from}\n{method}"), to)).words().list().join(" ")
}

fn expect_same_card(steps: [Step], from: Servings, to: Servings) {
  expected = expected_card(steps, from, to) catch unclear {
    match unclear {
      :which_name => expect actual_card(steps, from, to) fails Mistake {
        problem: :several_names,
        ..,
      }
      :which_amount => expect actual_card(steps, from, to) fails Mistake {
        problem: :several_amounts,
        ..,
      }
    }

    return
  }

  expect actual_card(steps, from, to) == expected
}

// Most recipes begin by measuring, so that their parts have something to take from.
test "the card matches the model" (
  opening: Amount?,
  first: Step,
  more: List<Step>,
  from: Servings,
  to: Servings,
) {
  var steps = List<Step>()
  if opening is some(amount) {
    steps.push(Step { food: first.food, action: :measure(amount, true) })
  }

  steps.push(first)
  steps.extend(more.first_items(max_steps - 2))
  expect_same_card(steps, from, to)
}

test "a part finds its ingredient as in the model, after any three marks of similar names" {
  flours: List<Food> = [:flour, :rye_flour, :white_flour]
  var steps = List<Step>()
  for number in 1..=3 {
    measure = Action.measure(Amount { number, unit: :g, is_fixed: false }, false)
    steps.push(Step { food: each(flours), action: each(measure, Action.mention) })
  }

  steps.push(Step { food: each(flours), action: :take_share(:half) })
  expect_same_card(steps, 4, 8)
}
