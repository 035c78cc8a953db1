import ./bill { Bill }
import ./geometry { Metres }
import ./samples { example_club, junior, plan_of }
import ./screens { after_keys, clear, club_after, escape }

test "a line joins its ends with no gap" (x0: Metres, y0: Metres, x1: Metres, y1: Metres) {
  (from, to) = (Point { x: x0, y: y0 }, Point { x: x1, y: y1 })
  line = line_between(from, to)
  expect line.first() == from and line.last() == to
  for i in 1..line.size {
    expect max((line[i].x - line[i - 1].x).abs(), (line[i].y - line[i - 1].y).abs()) == 1
  }
}

// The cursor starts in the middle of the field, at (50, 30).
test "a box and a line are drawn from the mark to the cursor" {
  field = after_keys(plan_of([]), "dbhhkpL lljjf").app.plan.field
  var expected = Field.new(100, 60)
  for y in 29..=30 {
    for x in 48..=50 { expected.set(x, y, :path) }
  }

  for step in 0..=2 { expected.set(58 + step, 29 + step, :fence) }
  expect field == expected
}

test "damage is swept over a fence" {
  field = after_keys(plan_of([]), "dfhbll7").app.plan.field
  expect [49, 50, 51].map(x => field.at(x, 30)) == [:grass(70), :fence, :grass(70)]
}

test "no kind of turf is painted over a fence or a path" {
  (ground, obstacle) = each(("f", Square.fence), ("p", Square.path))
  (key, turf) = each(
    ("g", Square.grass(0)),
    ("0", Square.grass(0)),
    ("w", Square.grass(100)),
    ("n", Square.new_turf),
  )
  field = after_keys(plan_of([]), "d{ground}hbll5bhh{key}").app.plan.field
  expect [49, 50, 51].map(x => field.at(x, 30)) == [turf, obstacle, turf]
}

test "the cursor stops at the edge of the field" {
  expect after_keys(plan_of([]), "dLLLLLLKKKKw").app.plan.field.at(99, 0) == :grass(100)
}

test "a fence through a margin is refused whole" {
  plan = plan_of([junior(3, 3)])
  outcome = after_keys(plan, "d Hf")
  expect outcome.app.plan == plan
  expect outcome.screen.contains("Layout 1: Minis or its margin would cross a fence.")
}

test "Esc drops the mark, and then leaves the drawing" {
  expect after_keys(plan_of([]), "db{escape}").app.mode is :drawing(Brush { mark: none, .. })
  expect after_keys(plan_of([]), "db{escape}{escape}").app.mode is :browsing
}

test "undo works while drawing, even if it shrinks the field under the cursor" {
  expect after_keys(plan_of([]), "dfu").app.plan == plan_of([])
  expect after_keys(plan_of([]), "c{clear}900\rdbuf").app.plan
    == after_keys(plan_of([]), "df").app.plan
}

// On the example club, this boxes 110 to 120 m east down the whole field, which takes in its path.
// The cursor starts at (90, 60), and each box is drawn from the same corner.
const to_the_path = "dLLKKKKKK"
const box_down = "bLJJJJJJJJJJJJ"
const and_back = "HKKKKKKKKKKKK"

fn path_area(field: Field) -> Int {
  field.rows.sum(row => row.value.count(square => square is :path))
}

test "clearing damage leaves the path, so a pitch still can't cross it" {
  damage = "{to_the_path}{box_down}w{and_back}"
  expect after_keys(example_club(), damage).screen.contains("Turf bill 19,237.50")

  cleared = after_keys(example_club(), "{damage}{box_down}g{escape}L\r")
  expect cleared.app.plan.bill().cost == 5_737.50 and path_area(cleared.app.plan.field) == 240
  expect cleared.screen.contains("First XI or its margin would cross a path")
}

test "x takes out the path but not the damage, as one step to undo" {
  damage = "{to_the_path}{box_down}w{and_back}"
  removed = after_keys(example_club(), "{damage}{box_down}x")
  expect removed.screen.contains("Removed 240 m²") and path_area(removed.app.plan.field) == 0
  expect removed.screen.contains("Turf bill 19,237.50")

  again = "{damage}{box_down}x{and_back}{box_down}x"
  expect after_keys(example_club(), again).screen.contains("There's no fence or path there.")
  expect club_after(again) == removed.app.plan and club_after("{again}u") == club_after(damage)
}

test "x clears just what's under the cursor, the line or the box" {
  // The cursor ends on the top left of 3 by 2 m of fence, whose last column is path.
  drawn = "dblljf kphh"
  (stroke, cleared): (Str, List<(Int, Int)>) = each(
    ("", [(50, 30)]),
    ("h lll", [(50, 30), (51, 30), (52, 30)]),
    ("l lj", [(51, 30), (52, 31)]),
    ("lbLJ", [(51, 30), (52, 30), (51, 31), (52, 31)]),
  )
  var expected = after_keys(plan_of([]), drawn).app.plan.field
  for (x, y) in cleared { expected.set(x, y, :grass(0)) }
  outcome = after_keys(plan_of([]), "{drawn}{stroke}x")
  expect outcome.app.plan.field == expected and outcome.screen.contains("Removed {cleared.size} m²")
}

test "with no fence or path there, x isn't a change" {
  expect not after_keys(plan_of([junior(40, 20)]), "dx").app.has_changed
}

test "fresh grass over new turf is no longer paid for twice, until that's undone" {
  ended = club_after("Ey")
  expect ended.bill() == Bill { squares: 1_281, repeat_squares: 459, cost: 16_012.50 }

  // This boxes 0 to 20 m east, down the whole field.
  sweep = "dHHHHHHHHHKKKKKKbLLJJJJJJJJJJJJ0"
  expect after_keys(ended, sweep).app.plan.bill()
    == Bill { squares: 1_162, repeat_squares: 279, cost: 14_525.00 }
  expect after_keys(ended, "{sweep}u").app.plan == ended
}

test "a pitch can go where a path was taken out, and the path then can't be drawn again" {
  move = "{to_the_path}{box_down}x{escape}L\r"
  moved = club_after(move)
  expect (moved.pitches()[0].x, moved.pitches()[0].y) == (16, 6) and moved.bill().cost == 5_250.00

  redraw = "{move}{to_the_path}{box_down}p"
  expect after_keys(example_club(), redraw).screen
    .contains("As usual: First XI or its margin would cross a path.")

  // The refusal leaves the box, so the first Esc only drops that.
  undone = club_after("{redraw}{escape}{escape}uu")
  expect undone == example_club() and path_area(undone.field) == 240
  expect undone.pitches()[0].x == 6 and undone.bill().cost == 5_737.50
}
