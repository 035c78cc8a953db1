import ./samples { junior }

test "a square that several pitches wear out is charged once" {
  fragile = Rates { turf_life: 1, turf_price: 2.50 }
  pitches = [junior(3, 3, "Sat 10-12"), junior(3, 3, "Sun 10-12"), junior(13, 3, "Mon 10-12")]
  expect estimate(Field.new(60, 40), pitches, fragile)
    == Bill { squares: 47 * 27, repeat_squares: 0, cost: 3172.50 }
}

test "two pitches can wear out what neither would alone" {
  field = Field.new(60, 40)
  pitches = [junior(3, 3, "Sat 10-13"), junior(3, 3, "Sun 10-13")]
  expect estimate(field, pitches[..1], Rates {}).squares == 0
  expect estimate(field, pitches, Rates {}).squares > 0
}

test "a square is replaced just when all of its life is used" {
  // Two hours a week use 5% of the life of the wings.
  var field = Field.new(60, 40)
  field.set(3, 3, :grass(95))
  field.set(4, 3, :grass(94))
  field.set(59, 39, :grass(100))
  expect estimate(field, [], Rates {}).squares == 1
  expect estimate(field, [junior(3, 3, "Sat 10-12")], Rates {}).squares == 2
}

test "new turf that wears out again is counted as bought twice" {
  var field = Field.new(60, 40)
  field.set(3, 16, :new_turf)
  field.set(3, 3, :new_turf)
  expect estimate(field, [junior(3, 3, "Sat 10-15")], Rates {}).repeat_squares == 1
}
