// The form in which a plan is saved.
import json { Json }
import ./booking
import ./field { Field, Square }
import ./geometry { Side, max_side }
import ./plan { Layout, Plan, Season }
import ./rates { Rates }
import ./tape { Posts }

data SavedPlan {
  season: Season,
  rates: Rates,
  posts: Posts,
  current: Size,
  layouts: List<Layout>,
  width: Side,
  height: Side,
  ground: List<Run>,  // row by row, from the north-west corner
}

SavedPlan is Json { is_saved = true }

type RunLength = Int where 1 <= it <= max_side * max_side

data Run { count: RunLength, square: Square }

pub data Damaged { reason: Text }

pub fn encode(plan: Plan) -> Text {
  json.encode(SavedPlan {
    season: plan.season,
    rates: plan.rates,
    posts: plan.posts,
    current: plan.current,
    layouts: plan.layouts,
    width: plan.field.width,
    height: plan.field.height,
    ground: runs_of(plan.field),
  })
}

// A file may have been edited by hand, so it's held to the same rules as what's typed.
pub fn decode(bytes: [u8]) -> Plan {
  saved = json.decode_saved<SavedPlan>(bytes) catch e { fail Damaged { reason: "{e}" } }
  if saved.current >= saved.layouts.size {
    fail Damaged { reason: "its current layout is missing" }
  }

  for layout in saved.layouts {
    for pitch in layout.pitches {
      booking.check_week(pitch.bookings) catch mistake {
        fail Damaged { reason: mistake.message() }
      }
    }
  }

  field = field_of(saved)
  Plan.restore(
    saved.season, field, saved.layouts, saved.current, saved.rates, saved.posts,
  ) catch refusal {
    fail Damaged { reason: refusal.message() }
  }
}

fn runs_of(field: Field) -> List<Run> {
  claim lists(squares_in(result), field)

  var runs = List<Run>()
  for y, row in field.rows {
    invariant squares_in(runs) == field.rows[..y].flat_map(done => done.value)

    spec before = squares_in(runs)
    for x, square in row.value {
      invariant squares_in(runs) == before + row.value[..x]

      add_square(edit runs, square)
    }
  }

  proof rows_join(field, field.height)
  runs
}

fn add_square(edit runs: List<Run>, square: Square) {
  claim squares_in(runs) == squares_in(old runs) + [square]

  if runs.last()?.square == square {
    runs[runs.size - 1].count += 1
  } else {
    runs.push(Run { count: 1, square })
  }
}

spec fn squares_in(runs: [Run]) -> [Square] {
  claim result.size == runs.sum(run => run.count)

  last = runs.last() else return []
  squares_in(runs[..runs.size - 1]) + range_list(0, last.count).map(_ => last.square)
}

// Whether these are the field's squares, row by row.
spec fn lists(squares: [Square], field: Field) -> Bool {
  squares.size == field.width * field.height and starts_field(squares, field)
}

spec fn starts_field(squares: [Square], field: Field) -> Bool {
  every y in 0..field.height {
    every x in 0..field.width {
      y * field.width + x >= squares.size or squares[y * field.width + x] == field.rows[y].value[x]
    }
  }
}

proof fn rows_join(field: Field, rows: Int) {
  require 0 <= rows <= field.height

  spec joined = field.rows[..rows].flat_map(row => row.value)
  claim joined.size == field.width * rows and starts_field(joined, field)

  if rows > 0 { rows_join(field, rows - 1) }
}

fn field_of(saved: SavedPlan) -> Field {
  claim succeeds == (squares_in(saved.ground).size == saved.width * saved.height)
  claim if succeeds {
    result.width == saved.width
      and result.height == saved.height
      and lists(squares_in(saved.ground), result)
  }

  if saved.ground.sum(run => Int(run.count)) != saved.width * saved.height {
    fail Damaged { reason: "its ground isn't the size of its field" }
  }

  var field = Field.new(saved.width, saved.height), start = 0
  for done, run in saved.ground {
    spec before = squares_in(saved.ground[..done])

    invariant field.width == saved.width and field.height == saved.height
    invariant start == before.size and starts_field(before, field)

    for at in start..start + run.count {
      invariant field.width == saved.width and field.height == saved.height
      invariant starts_field(before + range_list(0, at - start).map(_ => run.square), field)

      field.set(at % saved.width, at / saved.width, run.square)
    }

    start += run.count
  }

  field
}
