// The form in which a plan is saved.
import json { Json }
import ./booking
import ./field { Field, Square }
import ./geometry { Side, max_side }
import ./plan { Layout, Plan, Season }
import ./rates { Rates }
import ./tape { Posts }

data SavedPlan {
  season: Season,
  rates: Rates,
  posts: Posts,
  current: Size,
  layouts: List<Layout>,
  width: Side,
  height: Side,
  ground: List<Run>,  // row by row, from the north-west corner
}

SavedPlan is Json { is_saved = true }

type RunLength = Int where 1 <= it <= max_side * max_side

data Run { count: RunLength, square: Square }

pub data Damaged { reason: Text }

pub fn encode(plan: Plan) -> Text {
  json.encode(SavedPlan {
    season: plan.season,
    rates: plan.rates,
    posts: plan.posts,
    current: plan.current,
    layouts: plan.layouts,
    width: plan.field.width,
    height: plan.field.height,
    ground: runs_of(plan.field),
  })
}

// A file may have been edited by hand, so it's held to the same rules as what's typed.
pub fn decode(bytes: [u8]) -> Plan {
  saved = json.decode_saved<SavedPlan>(bytes) catch e { fail Damaged { reason: "{e}" } }
  if saved.current >= saved.layouts.size {
    fail Damaged { reason: "its current layout is missing" }
  }

  for layout in saved.layouts {
    for pitch in layout.pitches {
      booking.check_week(pitch.bookings) catch mistake {
        fail Damaged { reason: mistake.message() }
      }
    }
  }

  field = field_of(saved)
  Plan.restore(
    saved.season, field, saved.layouts, saved.current, saved.rates, saved.posts,
  ) catch refusal {
    fail Damaged { reason: refusal.message() }
  }
}

fn runs_of(field: Field) -> List<Run> {
  var runs = List<Run>()
  for row in field.rows {
    for square in row.value {
      if runs.last()?.square == square {
        runs[runs.size - 1].count += 1
      } else {
        runs.push(Run { count: 1, square })
      }
    }
  }

  runs
}

fn field_of(saved: SavedPlan) -> Field {
  if saved.ground.sum(run => Int(run.count)) != saved.width * saved.height {
    fail Damaged { reason: "its ground isn't the size of its field" }
  }

  var field = Field.new(saved.width, saved.height), start = 0
  for run in saved.ground {
    for at in start..start + run.count { field.set(at % saved.width, at / saved.width, run.square) }
    start += run.count
  }

  field
}
