import ./samples { junior, plan_of }
import ./screens { after_keys, clear, escape }

test "worn-out turf is replaced, other damage partly heals, and paths stay" {
  var field = Field.new(60, 40)
  field.set(50, 0, :grass(99))
  field.set(51, 0, :grass(100))
  field.set(52, 0, :new_turf)
  field.set(53, 0, :path)
  repaired = repair(field, [junior(3, 3, "Sat 10-18")], Rates {})
  expect [50, 51, 52, 53].map(x => repaired.at(x, 0)) == [:grass(59), :new_turf, :grass(0), :path]

  // Eight hours a week wear out the goalmouth, and use 20% of the life of the wings.
  expect repaired.at(3, 16) == :new_turf and repaired.at(3, 3) == :grass(12)
}

test "the summer grows back as much as the club has set" {
  (regrowth, damage) = each((0, 90), (25, 67), (99, 0), (100, 0))
  keys = "d9{escape}c{"\t".repeat(7)}{clear}{regrowth}\rE"
  expect after_keys(plan_of([]), keys).screen.contains(" {regrowth}% grows back")
  expect after_keys(plan_of([]), "{keys}y").app.plan.field.at(50, 30) == :grass(damage)
}

test "the layout that's showing is the one that wears the field" {
  // Three layouts have the same pitch 10, 20 and 30 m south.
  plan = after_keys(plan_of([junior(10, 10, "Sat 10-16")]), "nJ\rnJ\r]").app.plan
  shown = each(0..3)
  ended = after_keys(plan, "{"]".repeat(shown)}Ey").app.plan
  expect ended.current == shown
  for index, layout in plan.layouts {
    goalmouth = ended.field.at(10, layout.pitches[0].y + 13)
    expect (goalmouth is :new_turf) == (index == shown)
  }
}

test "a pitch that stays put pays for the same grass twice, and one that's shifted doesn't" {
  plan = plan_of([junior(10, 10, "Sat 10-16")])
  stayed = after_keys(plan, "Ey").app.plan
  expect stayed.season == 2 and stayed.bill().repeat_squares == plan.bill().squares
  shifted = after_keys(stayed, "J\r").app.plan
  expect shifted.bill().repeat_squares == 0 and shifted.bill().cost < stayed.bill().cost
  expect after_keys(stayed, "x").app.plan.bill().cost == 0
}

test "ending a season is confirmed first, and can be undone" {
  plan = plan_of([junior(10, 10, "Sat 10-16")])
  expect after_keys(plan, "E").screen.contains("44 m²")
  expect after_keys(plan, each("E{escape}", "Eyu")).app.plan == plan
}

test "the confirmation gives the name and the bill of the layout that's showing" {
  plan = plan_of([junior(10, 10, "Sat 10-16"), junior(55, 10, "Sat 10-16")])
  screen = after_keys(plan, "nxE").screen
  expect screen.contains("Layout 2 counts as the one that was played.")
  expect screen.contains("44 m² of turf is replaced, for 550.00.")
}
