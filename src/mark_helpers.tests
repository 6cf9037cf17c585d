// What the tests share for making a mark and reading it.
import ./earlier_names { EarlierNames }
import ./fraction { Fraction }
import ./marks
import ./mentions { Meaning, Measured, Part, Portion, Supply }
import ./mistakes { Problem }
import ./quantity { Quantity }
import ./range { Range }
import ./units { Unit }

pub fn measured(number: Int, unit: Unit, is_fixed: Bool = false) -> Measured {
  Measured { range: Range.only(Quantity(Fraction(number), unit)), is_fixed }
}

pub fn supply(name: Str, amount: Measured?) -> Meaning { :supply(Supply { name, amount }) }
pub fn butter(portion: Portion) -> Meaning { :part(Part { name: "butter", portion }) }
pub type Reading = means(Meaning) | refused(Problem)

// How a mark is read, after these names have been listed.
pub fn reading(mark: Str, earlier: [Str]) -> Reading {
  var listed_names = EarlierNames()
  for name in earlier { listed_names.add(name) }
  mention = marks.read(mark, listed_names) catch problem { return :refused(problem) }
  :means(mention.meaning)
}

// What may come before a name. `has_amount` says that it has a number.
pub table Opening | text: Str            | has_amount: Bool {
  bare            | ""                   | false
  vague           | "a little"           | false
  counted         | "2"                  | true
  article         | "a"                  | true
  spooned         | "one tsp of"         | true
  whole           | "the"                | false
  all_of          | "all of the"         | false
  rest            | "the rest of the"    | false
  vague_part      | "some of the"        | false
  share           | "half of the"        | true
  weighed_part    | "50 g of the"        | true
  weighed_rest    | "the remaining 50 g" | true
}

// Words for a name, some of which are whole numbers.
pub table NameWord | text: Str    | is_number: Bool {
  joiner           | "and"        | false
  loud_joiner      | "AND"        | false
  article          | "a"          | true
  loud_article     | "An"         | true
  five             | "five"       | true
  compound         | "twenty-one" | true
  aside            | "(one)"      | true
  half             | "half"       | false
  five_spice       | "five-spice" | false
  sixty_day        | "sixty-day"  | false
  anise            | "anise"      | false
}

// Other ways to point back, and the plain words that each stands for.
pub table Synonym | words: Str       | plain: Str {
  your            | "your"           | "the"
  leftover        | "leftover"       | "remaining"
  the_leftover    | "the leftover"   | "the remaining"
  your_leftover   | "Your Leftover"  | "the remaining"
  your_rest       | "your Remaining" | "the remaining"
  reserved        | "Reserved"       | "remaining"
  your_reserved   | "your reserved"  | "the remaining"
  your_other      | "Your Other"     | "the Other"
}

// Words to make marks from at random.
pub table Word | text: Str {
  half         | "half"
  of           | "of"
  the          | "the"
  a            | "a"
  all          | "all"
  rest         | "rest"
  few          | "few"
  remaining    | "remaining"
  two          | "2"
  fraction     | "1/2"
  zero         | "0"
  joined       | "4fl"
  ounce        | "oz"
  cloves       | "cloves"
  butter       | "butter"
  fixed        | ", fixed"
  comma        | ","
}

// The words as the start of a mark, which has no comma.
pub fn opening_of(words: [Word]) -> Text {
  words.map(word => word.text).filter(text => not text.has(',')).join(" ")
}
