// Finds small moves of one pitch that make the current layout cheaper.
part shift_search, shift_turns, proofs/shifts

import ./bill { exact_cost, worn_squares }
import ./geometry { Metres }
import ./pitch { Pitch }
import ./plan { Plan, with_pitch }
import ./rates { Money, Rates }
import ./wear

// How far a pitch may be shifted each way, in metres.
pub const reach = 5

// Each suggestion is chosen by a digit.
const max_suggestions = 9

type Offset = Int where -reach <= it <= reach

pub data Shift { index: Size, east: Offset, south: Offset }

pub data Suggestion { shift: Shift, saving: Money }

fn Shift.moved_pitch(self, plan: Plan) -> Pitch? {
  pitch = try plan.pitches().get(@index)
  if pitch.is_fixed { return none }
  (x, y) = (pitch.x + @east, pitch.y + @south)
  if plan.field.bounds().has(x, y) { Pitch { ..pitch, x, y } } else { none }
}

pub fn Shift.text(self) -> Text {
  var parts = List<Text>()
  if @east != 0 {
    parts.push("{@east.abs()} m {if @east > 0 { "east" } else { "west" }}")
  }

  if @south != 0 {
    parts.push("{@south.abs()} m {if @south > 0 { "south" } else { "north" }}")
  }

  parts.join(", ")
}

// The shift is allowed, and the bill falls by just the saving.
spec fn Suggestion.is_sound(self, plan: Plan) -> Bool {
  pitch = @shift.moved_pitch(plan) else return false
  before = worn_squares(plan.field, plan.pitches(), plan.rates)
  after = worn_squares(plan.field, plan.pitches().with_item_at(@shift.index, pitch), plan.rates)
  plan.allows(@shift.index, pitch)
    and after < before
    and @saving.units == plan.rates.turf_price.units * (before - after)
}

// How many squares the shift takes off the bill, or 0 if it isn't allowed.
spec fn Shift.gain(self, plan: Plan) -> Int {
  opaque
  pitch = @moved_pitch(plan) else return 0
  if not plan.allows(@index, pitch) { return 0 }
  worn_squares(plan.field, plan.pitches(), plan.rates)
    - worn_squares(plan.field, plan.pitches().with_item_at(@index, pitch), plan.rates)
}

// No other shift of the same pitch saves more, or saves as much and wins the tie.
spec fn Shift.is_best(self, plan: Plan) -> Bool {
  every other: Shift {
    if other.index == @index {
      other.gain(plan) < @gain(plan)
        or (other.gain(plan) == @gain(plan) and not other.wins_tie_with(self))
    }
  }
}

// The shorter wins, then the one furthest north, and then the one furthest west.
spec fn Shift.wins_tie_with(self, other: Shift) -> Bool {
  if @squared_length() != other.squared_length() {
    return @squared_length() < other.squared_length()
  }

  if @south != other.south { @south < other.south } else { @east < other.east }
}

spec fn Shift.squared_length(self) -> Int { @east * @east + @south * @south }

// Returns the best shift for each pitch that has one, with the largest saving first. They're
// alternatives: after one is made, the others have to be worked out again.
pub fn suggest(plan: Plan) -> List<Suggestion> {
  claim every suggestion in result { suggestion.is_sound(plan) }
  claim every suggestion in result { suggestion.shift.is_best(plan) }
  claim every suggestion in result { not plan.pitches()[suggestion.shift.index].is_fixed }
  claim result.size <= 9
  claim every j in 0..result.size {
    every i in 0..j {
      result[i].shift.index != result[j].shift.index and result[i].saving >= result[j].saving
    }
  }

  // A pitch that could save anything is only left out for nine that save at least as much.
  claim every other: Shift {
    other.gain(plan) <= 0
      or any offered in result { offered.shift.index == other.index }
      or (result.size == 9
        and every offered in result { offered.shift.gain(plan) >= other.gain(plan) })
  }

  proposed = propose(plan)
  var suggestions = List<Suggestion>()
  for done, shift in proposed.first_items(max_suggestions) {
    invariant suggestions.size == done
    invariant every i in 0..done {
      suggestions[i].shift == proposed[i] and suggestions[i].is_sound(plan)
    }

    if price(plan, shift) is some(suggestion) { suggestions.push(suggestion) }
  }

  suggestions
}

// `Plan.bill` claims to give this cost.
spec fn cost_of(plan: Plan) -> Int { exact_cost(plan.field, plan.pitches(), plan.rates) }

pub fn apply(edit plan: Plan, suggestion: Suggestion) {
  claim if suggestion.is_sound(old plan) {
    succeeds
      and cost_of(plan) < cost_of(old plan)
      and cost_of(plan) == cost_of(old plan) - suggestion.saving.units
  }

  make(edit plan, suggestion.shift)
}

fn make(edit plan: Plan, shift: Shift) {
  pitch = shift.moved_pitch(plan) else panic("the shift was found for this plan")

  // allow(slow-guard): it only compares one pitch's bookings.
  plan.place(shift.index, pitch)
}

// The search only looks at the squares under one pitch. What the user is told comes from the same
// estimate as the bill.
fn price(plan: Plan, shift: Shift) -> Suggestion? {
  claim if result is some(suggestion) { suggestion.is_sound(plan) and suggestion.shift == shift }
  claim (result is not none) == (shift.gain(plan) > 0)

  pitch = try shift.moved_pitch(plan)
  if plan.conflict(shift.index, pitch) is not none { return none }
  saving = plan.bill().cost - plan.bill_for(with_pitch(plan.pitches(), shift.index, pitch)).cost
  if saving > 0 { Suggestion { shift, saving } } else { none }
}
