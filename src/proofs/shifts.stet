// Why the search can price a shift by looking only at the squares under one pitch, and why it
// misses none.
part of shifts

// Whether `rows` is the wear on each square, leaving out the pitch at `index`.
spec fn is_wear_without(rows: [List<Int>], plan: Plan, index: Size) -> Bool {
  index < plan.pitches().size
    and rows.size == plan.field.height
    and every y in 0..plan.field.height {
      rows[y].size == plan.field.width and every x in 0..plan.field.width {
        rows[y][x] + wear.from_pitch(plan.pitches()[index], plan.rates, x, y)
          == wear.total_at(plan.field, plan.pitches(), plan.rates, x, y)
      }
    }
}

// Whether `sum` is `row` with `times` each amount added to it, from `left` on.
spec fn is_sum(sum: [Int], row: [Int], amounts: [Int], left: Int, times: Int) -> Bool {
  sum.size == row.size and every x in 0..row.size {
    sum[x] == row[x] + if left <= x < left + amounts.size { times * amounts[x - left] } else { 0 }
  }
}

// The square would last the season if it weren't for this pitch.
spec fn is_lost(pitch: Pitch, rates: Rates, other_wear: [List<Int>], x: Int, y: Int) -> Bool {
  0 <= y < other_wear.size
    and 0 <= x < other_wear[y].size
    and other_wear[y][x]
      < wear.limit(rates)
      <= other_wear[y][x] + wear.from_pitch(pitch, rates, x, y)
}

spec fn lost_in_row(pitch: Pitch, rates: Rates, other_wear: [List<Int>], y: Int) -> Int {
  range_list(0, pitch.area().right).count(x => is_lost(pitch, rates, other_wear, x, y))
}

spec fn lost_to(pitch: Pitch, rates: Rates, other_wear: [List<Int>]) -> Int {
  range_list(0, pitch.area().bottom).sum(y => lost_in_row(pitch, rates, other_wear, y))
}

// A shift gains the squares that were lost to the pitch, less those that are lost to it afterwards.
proof fn gain_is_local(plan: Plan, shift: Shift, moved: Pitch, other_wear: [List<Int>]) {
  require is_wear_without(other_wear, plan, shift.index)
  require shift.moved_pitch(plan) == moved, plan.allows(shift.index, moved)

  claim shift.gain(plan)
    == lost_to(plan.pitches()[shift.index], plan.rates, other_wear)
      - lost_to(moved, plan.rates, other_wear)

  pitch = plan.pitches()[shift.index]
  after = plan.pitches().with_item_at(shift.index, moved)
  prove every y in 0..plan.field.height {
    bill.worn_in_row(plan.field, plan.pitches(), plan.rates, y)
        - bill.worn_in_row(plan.field, after, plan.rates, y)
      == lost_in_row(pitch, plan.rates, other_wear, y)
        - lost_in_row(moved, plan.rates, other_wear, y)
  } by {
    gain_in_row(plan, shift.index, moved, other_wear, y)
  }

  nothing_is_lost_to_the_south(pitch, plan.rates, other_wear, plan.field.height)
  nothing_is_lost_to_the_south(moved, plan.rates, other_wear, plan.field.height)
}

proof fn gain_in_row(plan: Plan, index: Size, moved: Pitch, other_wear: [List<Int>], y: Int) {
  require is_wear_without(other_wear, plan, index), 0 <= y < plan.field.height
  require plan.allows(index, moved)

  spec pitch = plan.pitches()[index]
  spec after = plan.pitches().with_item_at(index, moved)
  claim bill.worn_in_row(plan.field, plan.pitches(), plan.rates, y)
      - bill.worn_in_row(plan.field, after, plan.rates, y)
    == lost_in_row(pitch, plan.rates, other_wear, y) - lost_in_row(moved, plan.rates, other_wear, y)

  prove every x in 0..plan.field.width {
    Int(bill.wears_out(plan.field, plan.pitches(), plan.rates, x, y))
        - Int(bill.wears_out(plan.field, after, plan.rates, x, y))
      == Int(is_lost(pitch, plan.rates, other_wear, x, y))
        - Int(is_lost(moved, plan.rates, other_wear, x, y))
  }

  prove every n in 0..=plan.field.width {
    range_list(0, n).count(x => bill.wears_out(plan.field, plan.pitches(), plan.rates, x, y))
        - range_list(0, n).count(x => bill.wears_out(plan.field, after, plan.rates, x, y))
      == range_list(0, n).count(x => is_lost(pitch, plan.rates, other_wear, x, y))
        - range_list(0, n).count(x => is_lost(moved, plan.rates, other_wear, x, y))
  }

  nothing_is_lost_to_the_east(pitch, plan.rates, other_wear, plan.field.width, y)
  nothing_is_lost_to_the_east(moved, plan.rates, other_wear, plan.field.width, y)
}

proof fn nothing_is_lost_to_the_east(
  pitch: Pitch,
  rates: Rates,
  other_wear: [List<Int>],
  width: Int,
  y: Int,
) {
  require width >= pitch.area().right

  claim range_list(0, width).count(x => is_lost(pitch, rates, other_wear, x, y))
    == lost_in_row(pitch, rates, other_wear, y)
}

proof fn nothing_is_lost_to_the_south(
  pitch: Pitch,
  rates: Rates,
  other_wear: [List<Int>],
  height: Int,
) {
  require height >= pitch.area().bottom

  claim range_list(0, height).sum(y => lost_in_row(pitch, rates, other_wear, y))
    == lost_to(pitch, rates, other_wear)
}

// The shift is among the proposals, unless it saves nothing.
spec fn is_listed(shift: Shift, proposals: [Proposal], plan: Plan) -> Bool {
  shift.gain(plan) <= 0 or any proposal in proposals { proposal.shift == shift }
}

// The shifts that are compared cover every place within 5 m where the user could put the pitch
// down, unless it's fixed.
pub proof fn no_nearby_place_is_cheaper(plan: Plan, best: Shift, x: Metres, y: Metres) {
  require best.index < plan.pitches().size, best.is_best(plan)
  require not plan.pitches()[best.index].is_fixed

  spec pitch = plan.pitches()[best.index]
  spec moved = Pitch { ..pitch, x, y }
  spec before = worn_squares(plan.field, plan.pitches(), plan.rates)
  spec after = worn_squares(plan.field, plan.pitches().with_item_at(best.index, moved), plan.rates)
  spec is_nearby = -5 <= x - pitch.x <= 5 and -5 <= y - pitch.y <= 5
  claim if is_nearby and plan.allows(best.index, moved) { before - after <= best.gain(plan) }

  if is_nearby {
    other = Shift { index: best.index, east: x - pitch.x, south: y - pitch.y }
    prove other.gain(plan) <= best.gain(plan)
  }
}
