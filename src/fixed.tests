// Fixed pitches, through the whole interface.
import ./pitch { Pitch }
import ./plan { Plan }
import ./plan_json
import ./samples { example_club, junior, plan_of }
import ./screens { after_keys, escape }
import ./shifts { Shift, Suggestion }

fn marks(plan: Plan) -> List<Bool> { plan.pitches().map(pitch => pitch.is_fixed) }

test "an older plan opens with nothing fixed" { expect not marks(example_club()).has(true) }

test "f fixes the selected pitch or frees it, as a step to undo" {
  plan = plan_of([junior(10, 10), junior(50, 10)])
  fixed = after_keys(plan, "\tf")
  expect fixed.app.plan.pitches() == [junior(10, 10), Pitch { ..junior(50, 10), is_fixed: true }]
  expect fixed.screen.contains("Pitch 2 of 2, fixed") and fixed.screen.contains("Minis is fixed")
  expect not after_keys(plan, each("\tf\t", "\tff")).screen.contains("fixed")
  expect after_keys(plan, each("\tff", "\tfu")).app.plan == plan
  expect after_keys(plan, "\tffu").app.plan == fixed.app.plan
}

test "f does nothing if there's no pitch" {
  expect after_keys(plan_of([]), "fu").screen.contains("nothing to undo")
}

test "a fixed pitch isn't suggested, but its wear counts" {
  outcome = after_keys(example_club(), "fs")
  expect outcome.app.mode == :choosing_shift([
    Suggestion { shift: Shift { index: 2, east: 5, south: -5 }, saving: 212.50 },
  ])
  expect outcome.app.plan.bill().cost == 5_737.50
}

test "a fixed pitch doesn't take one of the nine suggestions" {
  plan = plan_of(List.filled_by(10, hour => junior(10, 10, "Sat 0{hour}-{hour}:30")))
  offered = shifts.suggest(after_keys(plan, "f").app.plan).map(found => Int(found.shift.index))
  expect offered.sorted() == [1, 2, 3, 4, 5, 6, 7, 8, 9]
}

test "if there's nothing to suggest, it says that fixed pitches weren't tried" {
  plan = plan_of([junior(10, 10)])
  expect after_keys(plan, "fs").screen.contains("Fixed pitches weren't tried.")
  expect not after_keys(plan, "s").screen.contains("Fixed")
}

test "other pitches keep clear of a fixed one" {
  plan = plan_of([junior(3, 3, "Sat 10-12"), junior(43, 3, "Sat 11-13")])
  expect after_keys(plan, "f\th\r").screen.contains("Not here. Minis is too close to Minis")
}

test "a fixed pitch can be moved by hand, and stays fixed whatever else is done" {
  moved = after_keys(example_club(), "fl\r").app.plan
  expect moved.pitches()[0].x == 7

  plan = after_keys(moved, each("", "n", "e!\r", "Ey", "c\r", "s1{escape}")).app.plan
  expect marks(plan) == [true, false, false, false]
  expect plan_json.decode(plan_json.encode(plan)) == plan
}

test "freeing a pitch in one layout leaves it fixed in another" {
  plan = after_keys(example_club(), "fnf").app.plan
  expect plan.layouts.map(layout => layout.pitches[0].is_fixed) == [true, false]
}
