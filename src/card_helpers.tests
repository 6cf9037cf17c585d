// What the tests share for making a card and reading it back.
import server/scenarios
import ./amounts { Words }
import ./card { Card }
import ./fraction { Fraction }
import ./layout
import ./main
import ./quantity { glue }
import ./range { Range }
import ./recipe { Servings }
import ./wording

// Turns the no-break spaces inside an amount into plain ones.
pub fn unglued(text: Str) -> Text { text.replace(glue, " ") }

// The card for a method that's written for four.
pub fn card_for(servings: Servings, method: Str) -> Card {
  Card(recipe.read("Serves 4\n{method}"), servings)
}

pub fn rewritten(servings: Servings, method: Str) -> Text {
  unglued(card_for(servings, method).method.map(step => step.sentences).join(" "))
}

pub fn listed(servings: Servings, method: Str) -> List<Text> {
  card_for(servings, method).ingredients.map(item => match item.total {
    some(total) => unglued("{total.text()} {wording.listed_name(item)}")
    none => item.name.text
  })
}

pub fn left_after_each(servings: Servings, steps: [Str]) -> List<Text> {
  card_for(servings, steps.join("\n\n")).method
    .map(step => unglued(step.leftovers.map(left => wording.leftover(left)).join(", ")))
}

pub fn warnings(servings: Servings, steps: [Str]) -> List<Text> {
  layout.warnings(card_for(servings, steps.join("\n\n"))).map(warning => unglued(warning))
}

// How much a cook takes from `total` on reading "2 cups plus 1 tbsp of the milk", "1/2 egg" or
// "1/2 of the eggs". A bare fraction of something is a share of it.
pub fn size_as_read(phrase: Str, total: Range) -> Fraction {
  var size = Fraction(0)
  for term in phrase.split_text(" plus ") {
    words = Words(term.words().list())
    found = words.amount(0) else panic("a term begins with an amount")
    amount = found.value
    is_share = amount.unit is :item and amount.number.is_proper() and words.at(found.length) == "of"
    size = size.plus(amount.number.times(if is_share { total.most } else { amount.unit.size() }))
  }

  size
}

pub type Few = Int where 1 <= it <= 12
pub fn pick(choices: [Text], at: u8) -> Text { choices[Int(at) % choices.size] }

// Lets the scene run the real command, on a simulated machine.
pub fn with_tool(scene: fn()) { scenarios.run(main.main, autostart: false, scene) }
