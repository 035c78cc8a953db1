import ./samples { example_club, junior, plan_of }
import ./screens { after_keys, clear, club_after }

test "each setting goes to its place in the plan" {
  typed = ["120", "50", "-1.5, 0", "80,62.25", "9.9", "26", "90", "25", "10"]
  plan = after_keys(plan_of([]), "c{clear}{typed.join("\t{clear}")}\r").app.plan
  expect plan.field.width == 120 and plan.field.height == 50
  expect plan.posts == Posts { a: Post { x: -1.5, y: 0 }, b: Post { x: 80, y: 62.25 } }
  expect plan.rates == Rates {
    turf_price: 9.90,
    season_weeks: 26,
    turf_life: 90,
    regrowth: 25,
    outlook_seasons: 10,
  }

  expect SettingsForm.new(plan).applied_to(plan) == plan
}

test "a field that's resized keeps what was drawn on it" {
  plan = after_keys(plan_of([]), "dp").app.plan
  field =
    SettingsForm { ..SettingsForm.new(plan), width: "51", height: "70" }.applied_to(plan).field
  expect field.at(50, 30) == :path and field.at(50, 69) == :grass(0)
}

test "a setting that's refused changes nothing" {
  (position, typed, message) = each(
    (0, "42", "would cross the edge of the field"),
    (1, "1001", "from 1 to 1000"),
    (2, "100, 0", "in different places"),
    (3, "1, 2, 3", "two distances"),
    (3, "2000.01, 0", "two distances"),
    (4, "0", "The price"),
    (4, "1.005", "The price"),
    (5, "53", "from 1 to 52"),
    (6, "0", "from 1 to 10000"),
    (7, "101", "from 0 to 100"),
    (8, "0", "seasons has to be a whole number from 1 to 10."),
    (8, "11", "seasons has to be a whole number from 1 to 10."),
    (8, "2.5", "seasons has to be a whole number from 1 to 10."),
  )
  plan = plan_of([junior(3, 3)])
  outcome = after_keys(plan, "c{"\t".repeat(position)}{clear}{typed}\r")
  expect outcome.screen.contains(message) and outcome.app.plan == plan
}

test "all that's set in one visit is one step to undo" {
  visit = "c{clear}200\t\t\t\t{clear}15\t{clear}20\r"
  plan = club_after(visit)
  expect plan.field.width == 200 and plan.bill().cost == 1_170.00 and plan.bill().squares == 78

  undone = after_keys(example_club(), "{visit}u").screen
  expect undone.contains("Field 180 x 120 m") and undone.contains("Turf bill 5,737.50")
  expect after_keys(example_club(), "{visit}uu").screen.contains("There's nothing to undo.")
}
