import ./pitch { Name, Pitch }
import ./pattern { Pattern }
import ./samples { example_club, junior, plan_of, with_posts }
import ./screens { after_keys }

test "a plan comes back as it was saved" (
  squares: List<(u8, Square)>,
  name: Name,
  pattern: Pattern,
  rates: Rates,
  posts: Posts,
) {
  var plan = plan_of([
    Pitch { ..junior(3, 6, "Sat 10-16, Mon 9-9:45"), name, pattern, direction: :north_south },
  ])
  plan.end_season()
  plan.copy_layout()
  plan.rates = rates
  plan = with_posts(plan, posts)

  var field = plan.field
  for (at, square) in squares { field.set(Int(at) % 100, Int(at) / 100, square) }
  plan.set_field(field)

  expect decode(encode(plan)) == plan
}

test "a file that was edited to break a rule is refused" {
  saved = encode(plan_of([junior(3, 3, "Sat 10-12, Mon 10-12"), junior(9, 9, "Sun 10-12")]))
  (original, edited, reason) = each(
    ("sunday", "saturday", "too close"),
    ("monday", "saturday", "overlaps"),
    (`"x":3`, `"x":2`, "edge of the field"),
    (`{"grass":0}`, `"path"`, "a path"),
    (`{"grass":0}`, `{"grass":101}`, "0 to 100"),
    (`"count":6000`, `"count":6001`, "size of its field"),
    (`"current":0`, `"current":1`, "layout is missing"),
    ("Minis", `\u001b[2J`, "name"),
    (`"outlook_seasons":5`, `"outlook_seasons":11`, "1 to 10"),
    ("margin", "margn", "isn't known"),
  )
  expect saved.contains(original)
  refusal = {
    _ = decode(saved.replace(original, edited))
    ""
  } catch damaged {
    damaged.reason
  }

  expect refusal.contains(reason)
}

test "the example club still opens, and has the bills that README.md gives" {
  plan = example_club()
  expect decode(encode(plan)) == plan
  expect after_keys(plan, "Ey").app.plan.bill().cost == 16_012.50
  expect after_keys(plan, "Eyns111").app.plan.bill().cost == 11_712.50
}

test "an older plan opens with an outlook of five seasons" {
  expect example_club().rates.outlook_seasons == 5
}
