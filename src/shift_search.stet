// Tries every shift of every pitch, and keeps each pitch's best.
part of shifts

data Proposal { shift: Shift, squares_saved: Int }

spec fn Proposal.is_right(self, plan: Plan) -> Bool {
  0 < @squares_saved and @squares_saved == @shift.gain(plan)
}

fn propose(plan: Plan) -> List<Shift> {
  claim every shift in result { shift.gain(plan) > 0 and shift.is_best(plan) }
  claim every j in 0..result.size {
    every i in 0..j { result[i].gain(plan) >= result[j].gain(plan) }
  }

  claim every j in 0..result.size {
    every i in 0..j { result[i].index != result[j].index }
  }

  claim every other: Shift {
    other.gain(plan) <= 0 or any shift in result { shift.index == other.index }
  }

  var total = wear.forecast(plan.field, plan.pitches(), plan.rates)
  var proposals = List<Proposal>()
  for index, pitch in plan.pitches() {
    invariant wear.is_forecast(total, plan.field, plan.pitches(), plan.rates)
    invariant every found in proposals {
      found.shift.index < index and found.is_right(plan) and found.shift.is_best(plan)
    }

    invariant every j in 0..proposals.size {
      every i in 0..j { proposals[i].shift.index != proposals[j].shift.index }
    }

    invariant every other: Shift {
      other.index >= index
        or other.gain(plan) <= 0
        or any found in proposals { found.shift.index == other.index }
    }

    footprint = wear.footprint(pitch, plan.rates)
    add_footprint(edit total, footprint, pitch, -1)
    search = Search { plan, index, footprint, other_wear: total }
    if search.best_shift() is some(proposal) { proposals.push(proposal) }
    add_footprint(edit total, footprint, pitch, 1)
  }

  proposals.sorted_by(proposal => -proposal.squares_saved).map(proposal => proposal.shift)
}

fn add_footprint(edit total: List<List<Int>>, footprint: [List<Int>], pitch: Pitch, times: Int) {
  claim total.size == old total.size
  claim every y in 0..total.size {
    if pitch.y <= y < pitch.y + footprint.size {
      is_sum(total[y], (old total)[y], footprint[y - pitch.y], pitch.x, times)
    } else {
      total[y] == (old total)[y]
    }
  }

  for y, row in footprint { add_row(edit total[pitch.y + y], row, pitch.x, times) }
}

fn add_row(edit total: List<Int>, amounts: [Int], left: Size, times: Int) {
  claim is_sum(total, old total, amounts, left, times)

  for x, amount in amounts { total[left + x] += times * amount }
}

// One pitch, lifted off the field so that it can be tried in other places.
type Search { plan: read Plan, index: Size, footprint: [List<Int>], other_wear: [List<Int>] }
  claim is_wear_without(@other_wear, @plan, @index)
  claim @index < @plan.pitches().size
    and wear.is_footprint(@footprint, @plan.pitches()[@index], @plan.rates)

fn Search.best_shift(self) -> Proposal? {
  claim if result is some(best) {
    best.shift.index == @index and best.is_right(@plan) and best.shift.is_best(@plan)
  }

  claim if result is none {
    every other: Shift { other.index != @index or other.gain(@plan) <= 0 }
  }

  before = @squares_lost(@plan.pitches()[@index])
  var proposals = List<Proposal>()
  for south in -reach..reach + 1 {
    invariant every found in proposals { found.shift.index == @index and found.is_right(@plan) }
    invariant every tried: Shift {
      if tried.index == @index and tried.south < south { is_listed(tried, proposals, @plan) }
    }

    for east in -reach..reach + 1 {
      invariant every tried: Shift {
        if tried.index == @index
            and (tried.south < south or (tried.south == south and tried.east < east)) {
          is_listed(tried, proposals, @plan)
        }
      }

      shift = Shift { index: @index, east, south }
      pitch = shift.moved_pitch(@plan) else continue
      if @plan.conflict(@index, pitch) is not none { continue }
      proof wear.footprint_moves(@footprint, @plan.pitches()[@index], pitch, @plan.rates)
      after = @squares_lost(pitch)
      proof gain_is_local(@plan, shift, pitch, @other_wear)
      if after < before {
        proposals.push(Proposal { shift, squares_saved: before - after })
      }
    }
  }

  proposals.min_by(proposal => {
    (east, south) = (proposal.shift.east, proposal.shift.south)
    (-proposal.squares_saved, east.pow(2) + south.pow(2), south, east)
  })
}

// Counts the squares that would last the season if it weren't for this pitch.
fn Search.squares_lost(self, pitch: Pitch) -> Int {
  spec is_its_footprint = wear.is_footprint(@footprint, pitch, @plan.rates)
  claim if is_its_footprint { result == lost_to(pitch, @plan.rates, @other_wear) }

  limit = wear.limit(@plan.rates)
  var lost = 0
  for y, row in @footprint {
    invariant if is_its_footprint {
      lost == range_list(0, pitch.y + y)
        .sum(done => lost_in_row(pitch, @plan.rates, @other_wear, done))
    }

    beneath = @other_wear[pitch.y + y][pitch.x..]
    spec before = lost
    for x, amount in row {
      invariant if is_its_footprint {
        lost
          == before + range_list(0, pitch.x + x)
            .count(done => is_lost(pitch, @plan.rates, @other_wear, done, pitch.y + y))
      }

      if beneath[x] < limit <= beneath[x] + amount { lost += 1 }
    }
  }

  lost
}
