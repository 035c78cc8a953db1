test "days and times are read as people type them" {
  expect list_text(parse_list(" tues 18 - 19:30,SATURDAY  09:05-24:00, "))
    == "Tue 18:00-19:30, Sat 9:05-24:00"
  expect parse_list("").is_empty()
}

test "what isn't a booking is refused" {
  typed = each(
    "Sat",
    "Sat 14",
    "S 1-2",
    "Fun 1-2",
    "Sat 14-14",
    "Sat 23-1",
    "Sat 1-24:01",
    "Sat 1:5-2",
    "Sat 1:60-3",
    "Sat -1-2",
    "Sat 1-9999999999999999999",
  )
  expect parse_list(typed) fails Mistake.unreadable(_)
}

test "one pitch can be booked back to back, but not twice at once" {
  expect parse_list("Sat 10-12, Sat 12-14, Sun 10-12").size == 3
  expect parse_list("Sat 11:59-14, Sun 9-10, Sat 10-12") fails Mistake.booked_twice(_, _)
}

test "a booking reads back as it's written" (booking: Booking) {
  expect parse_list(booking.text()) == [booking]
}
