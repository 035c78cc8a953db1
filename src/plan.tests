import ./samples { junior, plan_of }

test "a booking that would put two games on the same grass is refused" {
  var plan = plan_of([junior(10, 10, "Sat 10-12"), junior(20, 10, "Sun 10-12")])
  expect plan.place(1, junior(20, 10, "Sat 11-13")) fails Refusal {
    conflict: :double_booked(_, _),
    ..,
  }

  plan.remove_pitch(0)
  plan.place(0, junior(20, 10, "Sat 11-13"))
  expect plan.pitches() == [junior(20, 10, "Sat 11-13")]
}

test "a path can be laid beside a margin, but not through it" {
  var plan = plan_of([junior(10, 10)]), field = plan.field
  field.set(6, 20, :path)
  plan.set_field(field)
  field.set(7, 20, :path)
  expect plan.set_field(field) fails Refusal { conflict: :blocked(:path), .. }
  expect plan.field.at(6, 20) == :path and plan.field.at(7, 20) == :grass(0)
}

fn plan_with_layouts(layouts: [List<Pitch>], current: Size = 0) -> Plan {
  empty = plan_of([])
  named =
    List.filled_by(layouts.size, at => Layout { name: "Layout {at + 1}", pitches: layouts[at] })
  Plan.restore(empty.season, empty.field, named, current, empty.rates, empty.posts)
}

fn cubs(x: u8, bookings: Str) -> Pitch { Pitch { ..junior(x, 10, bookings), name: "Cubs" } }

test "bookings are carried to each namesake, but not in the layout that's showing" {
  showing: List<Pitch> = [junior(10, 10, "Mon 9-10"), junior(55, 10, "Tue 9-10")]
  var plan = plan_with_layouts([[cubs(10, "Wed 9-10"), junior(55, 20)], showing, []], current: 1)
  expect plan.carry_bookings(1) == :changed(1)
  expect plan == plan_with_layouts(
    [[cubs(10, "Wed 9-10"), junior(55, 20, "Tue 9-10")], showing, []],
    current: 1,
  )
}

test "the same bookings in another order are already there" {
  before = plan_with_layouts([
    [junior(10, 10, "Mon 9-10, Tue 9-10")],
    [junior(10, 10, "Tue 9-10, Mon 9-10")],
  ])
  var plan = copy before
  expect plan.carry_bookings(0) == :already_there and plan == before
}

test "if the bookings would clash in one layout, they're carried to none" {
  before = plan_with_layouts([
    [junior(10, 10, "Sat 10-12")],
    [junior(10, 10)],
    [cubs(20, "Sat 11-13"), junior(10, 10)],
  ])
  var plan = copy before
  expect plan.carry_bookings(0) fails Refusal {
    layout: "Layout 3",
    pitch: "Minis",
    conflict: :double_booked("Cubs", _),
  }

  expect plan == before
}

test "two namesakes on the same grass can't both be booked, but can both be cleared" {
  sharing: List<Pitch> = [junior(10, 10, "Sat 10-12"), junior(20, 10, "Sun 10-12")]
  var plan = plan_with_layouts([[junior(10, 10, "Mon 9-10"), junior(55, 10)], sharing])
  expect plan.carry_bookings(0) fails Refusal { conflict: :double_booked("Minis", _), .. }
  expect plan.carry_bookings(1) == :changed(1)
  expect plan.layouts[1].pitches == [junior(10, 10), junior(20, 10)]
}
