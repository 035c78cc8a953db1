// The page that ? opens, and the keys at the bottom of the screen.
import ./samples { plan_of }
import ./screens { after_keys }

fn help_screen() -> Text { after_keys(plan_of([]), "?").screen }

test "? lists the keys that the bottom line has no room for" {
  line = each(
    "end the season",
    "f       fix it in place, or free it",
    "b       give its bookings to pitches",
    "o    show the seasons' outlook",
  )
  expect help_screen().contains(line)
}

test "all of the help fits at 80 by 24" {
  expect help_screen().contains("a       add a pitch")
  expect help_screen().contains("replaced at 100% worn.")
}

test "the keys at the bottom take one row" {
  expect after_keys(plan_of([]), "").screen.lines().last() is some(row)
    and row.contains("a add")
    and row.contains("z zoom")
}
