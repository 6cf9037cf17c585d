// Reads the name that ends a mark, and refuses one that's more than an ingredient.
import ./amounts
import ./mistakes { Problem }
import ./nouns
import ./pointers
import ./stray_numbers

// What the rest of the mark says about a name.
pub type Context =
  | alone           // salt, or some of the salt
  | after_amount    // 2 eggs, or 50 g of the butter
  | after_new_unit  // 1 cup minute rice, which can't be a time
  | earlier         // a part's name that finds an ingredient, whatever comes before it

table is_time_or_temperature(word: Str) -> Bool {
  "second" or "seconds" or "sec" or "secs" or "minute" or "minutes" or "min" or "mins" => true
  "hour" or "hours" or "hr" or "hrs" or "h" or "day" or "days" or "week" or "weeks" => true
  "s" or "night" or "nights" or "month" or "months" => true
  "degree" or "degrees" or "deg" or "c" or "f" or "celsius" or "centigrade" or "fahrenheit" => true
  else => word.chars.first() is some('°' | 'º' | '˚' | '℃' | '℉')
}

const digits = ascii_set("0123456789")

pub fn read(words: [Str], context: Context) -> Text {
  first = words.first() else fail Problem.no_name
  unit = nouns.bare(words.first_where(word => not amounts.is_filler(nouns.bare(word))) else first)
  if unit is "t" | "c" and words.size > 1 { fail Problem.unclear_unit }
  if context is :alone | :after_amount and is_time_or_temperature(unit.trim_chars(digits)) {
    fail Problem.not_an_ingredient
  }

  if words.any(word => word.lower_ascii() is "fixed" | "divided") { fail Problem.unknown_flag }
  name = words.join(" ")
  stray_numbers.refuse_in_digits(name)

  // This is a part in words that we can't read, and it mustn't be listed as something to buy.
  if pointers.is_within(words) { fail Problem.unclear_part }

  // A part can point back to "five spice" wherever that could be listed.
  if context is not :earlier { stray_numbers.refuse_in_words(name, context is not :alone) }

  name
}
