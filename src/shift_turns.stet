// Shifts every pitch of a layout, one after another.
part of shifts

// A turn for each pitch, by its number. `plans` has the plan before each turn, and after the last.
pub data Round { turns: List<Shift?>, plans: ProofOnly<List<Plan>> }

pub fn Round.shifts(self) -> List<Shift> { @turns.filter_map(turn => turn) }

pub spec fn Round.leads(self, from: Plan, to: Plan) -> Bool {
  @turns.size == from.pitches().size
    and @plans.size == @turns.size + 1
    and @plans[0] == from
    and @plans[@turns.size] == to
    and every index, turn in @turns { is_turn(@plans[index], index, turn, @plans[index + 1]) }
}

// The pitch makes the shift that `suggest` would choose for it, which is one that's allowed.
spec fn is_turn(before: Plan, index: Int, turn: Shift?, after: Plan) -> Bool {
  shift = turn
    else return after == before
      and every other: Shift { other.index != index or other.gain(before) <= 0 }

  moved = shift.moved_pitch(before) else return false
  shift.index == index
    and shift.gain(before) > 0
    and shift.is_best(before)
    and before.allows(shift.index, moved)
    and after.is_rearranged(before, before.pitches().with_item_at(index, moved))
}

// No pitch is added or lost, and those that are fixed are just as they were.
pub spec fn keeps_fixed(before: [Pitch], after: [Pitch]) -> Bool {
  after.size == before.size
    and every index, pitch in before { not pitch.is_fixed or after[index] == pitch }
}

// Gives each pitch its turn, in the layout that the earlier ones have left.
pub fn shift_each(edit plan: Plan) -> Round {
  claim result.leads(old plan, plan)
  claim keeps_fixed((old plan).pitches(), plan.pitches())
  claim cost_of(plan) <= cost_of(old plan)

  var total = wear.forecast(plan.field, plan.pitches(), plan.rates)
  var round = Round { turns: [], plans: proof_only([plan]) }
  for index in 0..plan.pitches().size {
    round.turns.push(take_turn(edit plan, index, edit total))
    round.plans = proof_only(round.plans + [plan])
  }

  round
}

// `total` is the wear on each square. It's kept up to date, since forecasting the whole field again
// for each pitch is far slower.
fn take_turn(edit plan: Plan, index: Size, edit total: List<List<Int>>) -> Shift? {
  proved require index < plan.pitches().size
  proved require wear.is_forecast(total, plan.field, plan.pitches(), plan.rates)

  claim is_turn(old plan, index, result, plan)
  claim wear.is_forecast(total, plan.field, plan.pitches(), plan.rates)

  footprint = wear.footprint(plan.pitches()[index], plan.rates)
  add_footprint(edit total, footprint, plan.pitches()[index], -1)
  best = Search { plan, index, footprint, other_wear: total }.best_shift()?.shift
  if best is some(shift) {
    make(edit plan, shift) catch _ { panic("the search only finds shifts that are allowed") }
  }

  add_footprint(edit total, footprint, plan.pitches()[index], 1)
  best
}
