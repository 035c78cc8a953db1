import ./rates { Rates }
import ./samples { junior, plan_of }
import ./screens { after_keys, escape }

// Two pitches share their grass in Layout 1, and are 20 m apart in Layout 2.
fn stacked_and_spread() -> Plan {
  var plan = plan_of([junior(30, 3, "Sat 10-13"), junior(30, 3, "Sun 10-13")])
  plan.copy_layout()
  plan.place(1, junior(30, 23, "Sun 10-13"))
  plan
}

test "each layout is priced, and compared with the cheapest" {
  expect text(stacked_and_spread()).contains("""
    Layout    Pitches  To replace  Paid twice    Cost     Extra
    Layout 1        2       44 m²        0 m²  550.00   +550.00
    Layout 2        2        0 m²        0 m²    0.00  cheapest

    Turf costs 12.50 per m²
    """)
}

test "each layout has its own figure for the turf that's paid for twice" {
  var plan = plan_of([junior(10, 10, "Sat 10-16")])
  plan.end_season()
  plan.copy_layout()
  plan.place(0, junior(10, 14, "Sat 10-16"))
  expect text(plan).starts_with("""
    Turf costs for season 2
    =======================

    Layout    Pitches  To replace  Paid twice      Cost     Extra
    Layout 1        1       99 m²       44 m²  1,237.50   +362.50
    Layout 2        1       70 m²       14 m²    875.00  cheapest
    """)
}

test "the costs are at the club's own rates, which are stated" {
  // Half the weeks, on turf with half the life, wear out the same squares.
  var plan = stacked_and_spread()
  plan.rates = Rates { turf_price: 9.90, season_weeks: 15, turf_life: 60 }
  expect text(plan).contains("44 m²        0 m²  435.60")
  expect text(plan).contains("Turf costs 9.90 per m², and the season has 15 weeks.")
}

test "each corner is measured from both posts" {
  expect text(stacked_and_spread()).ends_with("""
    Minis: 37 x 27 m, played east to west, diagonal 45.80 m
      Corner       From A   From B  Side
      North-west  30.15 m  70.06 m  right *
      North-east  67.07 m  33.14 m  right *
      South-east  73.41 m  44.60 m  right
      South-west  42.43 m  76.16 m  right

    Minis: 37 x 27 m, played east to west, diagonal 45.80 m
      Corner       From A   From B  Side
      North-west  37.80 m  73.68 m  right
      North-east  70.84 m  40.22 m  right
      South-east  83.60 m  59.91 m  right
      South-west  58.31 m  86.02 m  right

    """)
}

test "the posts are given where they stand, and the tapes run from there" {
  var plan = plan_of([Pitch { ..junior(30, 10), direction: :north_south }])
  plan.set_posts(Posts { a: tape.Post { x: -4.5, y: 12.25 }, b: tape.Post { x: 103, y: 41.07 } })
  expect text(plan).contains("""
    From the field's north-west corner:
      Post A is -4.50 m east and 12.25 m south.
      Post B is 103.00 m east and 41.07 m south, and 111.30 m from A.
    """)
  expect text(plan).ends_with("""
    Minis: 37 x 27 m, played north to south, diagonal 45.80 m
      Corner       From A   From B  Side
      North-west  34.57 m  79.34 m  left
      North-east  61.54 m  55.51 m  left
      South-east  70.64 m  46.38 m  right
      South-west  48.97 m  73.24 m  right

    """)
}

test "every layout lists its own pitches, whichever is showing" {
  var plan = plan_of([junior(10, 10)])
  plan.copy_layout()
  plan.remove_pitch(0)
  plan.switch_layout(each(0, 1))
  expect text(plan).contains("Layout 1\n--------\n\nMinis: ")
  expect text(plan).ends_with("Layout 2\n--------\n\nIt has no pitches.\n")
}

test "the report scrolls on the screen" {
  expect after_keys(stacked_and_spread(), "p").screen.contains("cheapest")
  expect after_keys(stacked_and_spread(), "p\x1b[F").screen.contains("58.31 m")
  expect after_keys(stacked_and_spread(), "p{escape}").app.mode is :browsing
}

test "a layout with a long name still has its cost on the screen" {
  var plan = plan_of([junior(10, 10, "Sat 10-16")])
  plan.rename_layout("First XI moved east, juniors by the clubhouse")
  expect after_keys(plan, "p").screen.contains("550.00")
}
