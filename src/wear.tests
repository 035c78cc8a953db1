import ./samples { junior }

test "wear from overlapping pitches adds up, on top of last season's damage" {
  var field = Field.new(80, 60)
  field.set(39, 29, :grass(50))
  wear = forecast(field, [junior(3, 3, "Sat 10-12"), junior(39, 29, "Sun 10-11")], Rates {})

  // The pitches share one corner square, and a corner has an intensity of 10.
  weekly_hour = 30 * 60 * 10
  expect wear[29][38] == 2 * weekly_hour and wear[29][40] == weekly_hour
  expect wear[29][39] == 3 * weekly_hour + limit(Rates {}) / 2
  expect wear[28][40] == 0
}

test "the wear turns with the pitch" {
  pitch = Pitch { ..junior(3, 3, "Sat 10-12"), pattern: :shooting_first }
  field = Field.new(50, 50)
  east_west = forecast(field, [pitch], Rates {})
  north_south = forecast(field, [Pitch { ..pitch, direction: :north_south }], Rates {})
  expect east_west[16][3] == 30 * 120 * 99 and east_west[16][39] == 30 * 120 * 10
  for y in 0..50 {
    for x in 0..50 { expect east_west[y][x] == north_south[x][y] }
  }
}
