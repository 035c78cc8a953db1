// Reads what was typed into a form.
import ./geometry { Side, max_side }
import ./pitch { Name }

pub data Invalid { message: Text }

pub fn name(typed: Str) -> Name {
  Name.of(typed.trim()) else fail Invalid { message: "It needs a name that can be printed." }
}

pub fn whole_number(typed: Str, what: Str, low: Int, high: Int) -> Int {
  claim if succeeds { low <= result <= high }

  if typed.trim().to_int() is some(number) and low <= number <= high { return number }
  fail Invalid { message: "The {what} has to be a whole number from {low} to {high}." }
}

pub fn side(typed: Str, what: Str) -> Side { whole_number(typed, what, 1, max_side) }
