import ./samples { junior, plan_of }
import ./screens { after_keys }

test "the bill follows a pitch that's being moved, and says what the move is worth" {
  plan = after_keys(plan_of([junior(10, 10, "Sat 10-16")]), "Ey").app.plan
  (keys, total, change) = each(
    ("jjjj", "Turf bill 875.00", "Saves 362.50"),
    ("jjjj\rkkkk", "Turf bill 1,237.50", "Costs 362.50 more"),
  )
  screen = after_keys(plan, keys).screen
  expect screen.contains(total) and screen.contains(change)

  put_down = after_keys(plan, "{keys}\r").screen
  expect put_down.contains(total) and not put_down.contains(change)
}

test "a pitch's size and pattern of wear are shown" {
  screen = after_keys(plan_of([Pitch { ..junior(10, 10), pattern: :training }]), "").screen
  expect screen.contains("37 x 27 m, margin 3 m") and screen.contains("Wear: training")
}

test "the square under the brush is described as it was painted" {
  (key, description) =
    each(("7", "Grass, 70% worn"), ("n", "New turf"), ("f", "Fence"), ("p", "Path"))
  screen = after_keys(plan_of([]), "dL{key}").screen
  expect screen.contains("60 m east, 30 m south") and screen.contains(description)
}

test "at 80 by 24 the last of the drawing's keys is listed in full" {
  expect after_keys(plan_of([]), each("d", "dx", "db")).screen.contains("x    remove fence or path")
}
