// The form in which a plan is saved.
part proofs/plan_json

import json { Json }
import ./booking
import ./field { Field, Square }
import ./geometry { Side, max_side }
import ./plan { Layout, Plan, Season }
import ./rates { Rates }
import ./tape { Posts }

data SavedPlan {
  season: Season,
  rates: Rates,
  posts: Posts,
  current: Size,
  layouts: List<Layout>,
  width: Side,
  height: Side,
  ground: List<Run>,  // row by row, from the north-west corner
}

SavedPlan is Json { is_saved = true }

type RunLength = Int where 1 <= it <= max_side * max_side

data Run { count: RunLength, square: Square }

pub data Damaged { reason: Text }

// With the claims of `encode` and `decode`, this shows that every plan comes back as it was saved.
pub spec fn spells(bytes: [u8], plan: Plan) -> Bool {
  any saved: SavedPlan { json.spells(bytes, saved) and saved.describes(plan) }
}

pub fn encode(plan: Plan) -> Text {
  claim spells(result, plan)

  json.encode(SavedPlan {
    season: plan.season,
    rates: plan.rates,
    posts: plan.posts,
    current: plan.current,
    layouts: plan.layouts,
    width: plan.field.width,
    height: plan.field.height,
    ground: runs_of(plan.field),
  })
}

// A file may have been edited by hand, so it's held to the same rules as what's typed.
pub fn decode(bytes: [u8]) -> Plan {
  claim every plan: Plan {
    if spells(bytes, plan) { succeeds and result == plan }
  }

  saved = json.decode_saved<SavedPlan>(bytes) catch e { fail Damaged { reason: "{e}" } }
  if saved.current >= saved.layouts.size {
    fail Damaged { reason: "its current layout is missing" }
  }

  for layout in saved.layouts {
    for pitch in layout.pitches {
      booking.check_week(pitch.bookings) catch mistake {
        fail Damaged { reason: mistake.message() }
      }
    }
  }

  field = field_of(saved)
  prove every plan: Plan {
    if saved.describes(plan) { field == plan.field }
  } by {
    same_squares_same_field(squares_in(saved.ground), field, plan.field)
  }

  Plan.restore(
    saved.season, field, saved.layouts, saved.current, saved.rates, saved.posts,
  ) catch refusal {
    fail Damaged { reason: refusal.message() }
  }
}

fn runs_of(field: Field) -> List<Run> {
  claim lists(squares_in(result), field)

  var runs = List<Run>()
  for y, row in field.rows {
    invariant squares_in(runs) == field.rows[..y].flat_map(done => done.value)

    spec before = squares_in(runs)
    for x, square in row.value {
      invariant squares_in(runs) == before + row.value[..x]

      add_square(edit runs, square)
    }
  }

  proof rows_join(field, field.height)
  runs
}

fn add_square(edit runs: List<Run>, square: Square) {
  claim squares_in(runs) == squares_in(old runs) + [square]

  if runs.last()?.square == square {
    runs[runs.size - 1].count += 1
  } else {
    runs.push(Run { count: 1, square })
  }
}

fn field_of(saved: SavedPlan) -> Field {
  claim succeeds == (squares_in(saved.ground).size == saved.width * saved.height)
  claim if succeeds {
    result.width == saved.width
      and result.height == saved.height
      and lists(squares_in(saved.ground), result)
  }

  if saved.ground.sum(run => Int(run.count)) != saved.width * saved.height {
    fail Damaged { reason: "its ground isn't the size of its field" }
  }

  var field = Field.new(saved.width, saved.height), start = 0
  for done, run in saved.ground {
    spec before = squares_in(saved.ground[..done])

    invariant start == before.size and starts_field(before, field)

    for at in start..start + run.count {
      invariant starts_field(before + range_list(0, at - start).map(_ => run.square), field)

      field.set(at % saved.width, at / saved.width, run.square)
    }

    start += run.count
  }

  field
}
