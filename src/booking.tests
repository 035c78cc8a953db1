test "days and times are read as people type them" {
  expect list_text(parse_list(" tues 18 - 19:30,SATURDAY  09:05-24:00, "))
    == "Tue 18:00-19:30, Sat 9:05-24:00"
  expect parse_list("").is_empty()
}

test "what isn't a booking is refused" {
  typed = each(
    "Sat",
    "Sat 14",
    "S 1-2",
    "Fun 1-2",
    "Sat 14-14",
    "Sat 23-1",
    "Sat 1-24:01",
    "Sat 1:5-2",
    "Sat 1:60-3",
    "Sat -1-2",
    "Sat 1-9999999999999999999",
  )
  expect parse_list(typed) fails Mistake.unreadable(_)
}

test "one pitch can be booked back to back, but not twice at once" {
  expect parse_list("Sat 10-12, Sat 12-14, Sun 10-12").size == 3
  expect parse_list("Sat 11:59-14, Sun 9-10, Sat 10-12") fails Mistake.booked_twice(_, _)
}

test "a booking reads back as it's written" (booking: Booking) {
  expect parse_list(booking.text()) == [booking]
}

test "a booking is read as starting from 1 to 7 in the morning only if it has a zero" {
  (hour, zero) = (each(0..24), each("", "0"))
  (minutes, minute) = each(("", 0), (":30", 30))
  (before, after) = each(("", ""), ("Mon 9-10, ", ""), (" ", ", Mon 9-10"))
  typed = "{before}Sat {zero}{hour}{minutes}-24{after}"
  if 1 <= hour <= 7 and zero.is_empty() {
    message = list_text(parse_list(typed)) catch mistake { mistake.message() }
    expect message.contains("{hour + 12} for") and message.contains("0{hour} for")
  } else {
    expect parse_list(typed).has(Booking { day: :saturday, start: 60 * hour + minute, end: 1440 })
  }
}

test "the hour at which a booking ends needs no zero" {
  hour = each(1..=24)
  expect parse_list("Sat 0-{hour}") == [Booking { day: :saturday, start: 0, end: 60 * hour }]
}

test "the hours from 1 to 7 are shown with a zero, and no others" {
  hour = each(0..24)
  shown = if 1 <= hour <= 7 { "0{hour}" } else { "{hour}" }
  expect Booking { day: :saturday, start: 60 * hour, end: 60 * hour + 59 }.text()
    == "Sat {shown}:00-{shown}:59"
}
