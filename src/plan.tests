import ./samples { junior, plan_of }

test "a booking that would put two games on the same grass is refused" {
  var plan = plan_of([junior(10, 10, "Sat 10-12"), junior(20, 10, "Sun 10-12")])
  expect plan.place(1, junior(20, 10, "Sat 11-13")) fails Refusal {
    conflict: :double_booked(_, _),
    ..,
  }

  plan.remove_pitch(0)
  plan.place(0, junior(20, 10, "Sat 11-13"))
  expect plan.pitches() == [junior(20, 10, "Sat 11-13")]
}

test "a path can be laid beside a margin, but not through it" {
  var plan = plan_of([junior(10, 10)]), field = plan.field
  field.set(6, 20, :path)
  plan.set_field(field)
  field.set(7, 20, :path)
  expect plan.set_field(field) fails Refusal { conflict: :blocked(:path), .. }
  expect plan.field.at(6, 20) == :path and plan.field.at(7, 20) == :grass(0)
}
