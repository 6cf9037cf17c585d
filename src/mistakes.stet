// The reasons that a recipe can be refused, each with advice on how to mend it.

pub table Problem   | advice: Str {
  not_utf8          | "the recipe isn't UTF-8 text"
  no_servings       | "a recipe begins with its title, and then a line such as \"Serves 4\""
  bad_servings      | "the number of servings has to be a whole number from 1 up, as in \"Serves 4\""
  no_steps          | "the recipe has no steps"
  unclosed_mark     | "this mark isn't closed. If it isn't a mark, put a backslash before it"
  unopened_mark     | "this closes no mark. If it isn't meant to, put a backslash before it"
  empty_mark        | "this mark is empty"
  no_name           | "this needs an ingredient's name, as in [200 g flour]"
  zero_amount       | "an amount has to be more than zero"
  comma_in_number   | "a number can't have a comma. Write 1.5 or 1500"
  small_fraction    | "a fraction can't have raised or lowered digits. Write 1/3 or ⅓"
  stray_number      | "a mark has one amount, at its start. Put a second number outside it"
  mixed_units       | "\"plus\" joins a weight to a weight, or a volume to a volume. Give anything else its own mark"
  mixed_forms       | "a mark may have only one of a range, a pack and an amount in two units"
  bad_range         | "a range goes from above zero up to a larger number. Write one and a half as 1 1/2"
  ranged_share      | "a share can't be a range. Write [half of the milk] or [50-100 ml of the milk]"
  unknown_flag      | "a mark may end with \", fixed\" or \", divided\". Put any other words outside it"
  unclear_part      | "a part is written as [half of the flour], [50 g of the flour] or [the remaining flour]"
  rest_of_amount    | "\"the rest of\" can't come before an amount. Write [the rest of the butter] or [the remaining 50 g butter]"
  fixed_share       | "only an amount can be fixed, as in [20 g of the butter, fixed]"
  several_amounts   | "this was measured more than once. Mark the amount that's meant, as in [50 g sugar, divided]"
  several_names     | "this could be more than one ingredient, so give its whole name"
  misplaced_divided | "only a new amount can be divided, as in [50 g sugar, divided]"
  number_in_words   | "write a number above twelve in digits"
  unclear_fraction  | "this may or may not be a fraction. Write [a third of an egg], [1 egg] or [1 of the eggs]"
  unclear_unit      | "write tsp, tbsp or cup, since a single letter is easily misread"
  not_an_ingredient | "this would be scaled. Write a time as <10 minutes>, and a temperature with no mark"
}

// `excerpt` is the text at fault, or is empty if something is missing.
pub data Mistake { line: Int, excerpt: Text = "", problem: Problem }

pub fn Mistake.message(self) -> Text {
  place = if @excerpt.is_empty() { "line {@line}" } else { "line {@line}: {@excerpt}" }
  "{place}: {@problem.advice}"
}
