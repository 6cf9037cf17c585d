// The words after a mark's comma, as in "50 g sugar, divided".
import ./mentions { Portion }
import ./mistakes { Problem }

pub data Flags { is_fixed: Bool = false, is_divided: Bool = false }

// `text` is none if the mark has no comma.
pub fn Flags.read(text: Str?) -> Flags {
  var flags = Flags {}
  listed = text else return flags
  for flag in listed.split(',') {
    match flag.trim().lower_ascii() {
      "fixed" => flags.is_fixed = true
      "divided" => flags.is_divided = true
      else => fail Problem.unknown_flag
    }
  }

  flags
}

// Refuses the flags that a part with this portion can't have.
pub fn Flags.check_part(self, portion: Portion) {
  if @is_divided { fail Problem.misplaced_divided }
  if @is_fixed and portion is not :amount(_) { fail Problem.fixed_share }
}
