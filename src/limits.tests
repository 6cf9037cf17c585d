// The limits in README.md that belong to no rule, as they are today and with the ways round them.
import ./card_helpers { left_after_each, listed, rewritten, warnings }

test "half of a remaining lemon is half of all that are left" {
  lemons = "[4 lemons] [1 of the lemons]"
  expect left_after_each(4, ["{lemons} [half of a remaining lemon]"]) == ["1 1/2 lemons"]
  expect left_after_each(4, ["{lemons} [the remaining half lemon]"]) == ["2 1/2 lemons"]
}

test "the reserved butter is what's left" {
  expect rewritten(4, "[200 g butter] [50 g of the butter] [the reserved butter]")
    .ends_with("the reserved butter (150 g)")
}

test "your large eggs and your hot stock are bought again" {
  bought = "[3 eggs] [500 ml chicken stock]"
  expect listed(4, "{bought} [1 of your reserved large eggs] [200 ml of your hot stock]")[2..]
    == ["1 your reserved large egg", "200 ml your hot stock"]
  expect listed(4, "{bought} [1 of the eggs] [200 ml of the hot stock]") == listed(4, bought)
}

test "the hot sauce finds soy sauce, unless it was marked" {
  expect rewritten(4, "[2 tbsp soy sauce] [the hot sauce]").ends_with("the hot sauce (2 tbsp)")
  expect rewritten(4, "[2 tbsp soy sauce] [hot sauce] [the hot sauce]").ends_with("the hot sauce")
}

test "a part of an ingredient with no amount isn't counted or warned of" {
  expect listed(4, "[flour] [200 g of the flour]") == ["flour"]
  expect warnings(4, ["[flour] [200 g of the flour]"]) == []
}

fn doubled(method: Str) -> Text { rewritten(8, method) }

test doubled {
  "[1 bay leaf (fixed)]"          => "2 bay leaves (fixed)"
  "[1 bay leaf, fixed]"           => "1 bay leaf"
  "[half-pound beef]"             => "half-pound beef"
  "[1/2 lb beef]"                 => "1 lb beef"
  "[1.500 g flour]"               => "3 g flour"
  "[1500 g flour]"                => "3000 g flour"
  "[2 1/4-ounce packets yeast]"   => "2 x 2 1/4 oz packets yeast"
  "[2 x 1/4-ounce packets yeast]" => "4 x 1/4 oz packets yeast"
  "[five spice powder]"           => "10 spice powder"
  "[five-spice powder]"           => "five-spice powder"
  "[9 inch pie crust]"            => "18 inches pie crust"
  "[1 pie crust] (9 inch)"        => "2 pie crusts (9 inch)"
  "< 5 mm if > 20 cm"             => "5 mm if 20 cm"
  `\< 5 mm if > 20 cm`            => "< 5 mm if > 20 cm"
  "[Delia](link)"                 => "Delia(link)"
  `\[Delia\](link)`               => "[Delia](link)"
}
