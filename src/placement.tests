import ./samples { junior }

fn conflict_between(first: Pitch, second: Pitch) -> Conflict? {
  conflict(Field.new(120, 80), [first], 1, second)
}

test "a margin may touch the boundary but not cross it" {
  field = Field.new(43, 33)
  expect conflict(field, [], 0, junior(3, 3)) is none
  (x, y) = each((2, 3), (4, 3), (3, 2), (3, 4))
  expect conflict(field, [], 0, junior(x, y)) == :blocked(:boundary)
  expect conflict(field, [], 0, Pitch { ..junior(3, 3), direction: :north_south })
    == :blocked(:boundary)
}

test "one square of fence or path is enough to block a pitch" {
  var field = Field.new(120, 80)
  field.set(42, 32, :fence)
  field.set(90, 60, :path)
  expect conflict(field, [], 0, junior(3, 3)) == :blocked(:fence)
  expect conflict(field, [], 0, junior(46, 3)) is none
  expect conflict(field, [], 0, junior(70, 45)) == :blocked(:path)
}

test "pitches may overlap only if they're booked at different times" {
  first = junior(10, 10, "Tue 18-19, Sat 10-12")
  expect conflict_between(first, junior(10, 10, "Sat 12-14, Sun 10-12")) is none
  expect conflict_between(first, junior(10, 10, "Sun 9-10, Sat 11:59-14"))
    == :double_booked("Minis", first.bookings[1])
}

test "pitches in use together are kept apart by the wider margin" {
  wide = Pitch { ..junior(10, 10, "Sat 10-12"), margin: 5 }
  (near, clear) = (junior(51, 10, "Sat 10-12"), junior(52, 10, "Sat 10-12"))
  expect conflict_between(wide, near) is not none and conflict_between(near, wide) is not none
  expect conflict_between(wide, clear) is none and conflict_between(clear, wide) is none
}

test "a pitch isn't in its own way" {
  pitch = junior(10, 10, "Sat 10-12")
  expect conflict(Field.new(120, 80), [pitch], 0, Pitch { ..pitch, x: 11 }) is none
}
