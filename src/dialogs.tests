import ./booking { Booking }
import ./field { Field }
import ./pitch { Pitch }
import ./plan { Plan }
import ./samples { example_club, junior, plan_of }
import ./screens { after_keys, book, clear, club_after, escape, right }

test "a new pitch is described, and then put down" {
  keys = "a5{clear}Cubs\tsat 9-10\t{right}\t{clear}40\t\t{clear}2\r"
  expect after_keys(plan_of([]), keys).app.plan.pitches().is_empty()
  expect after_keys(plan_of([]), "{keys}\r").app.plan.pitches() == [
    Pitch { ..junior(2, 2, "Sat 9-10"), name: "Cubs", pattern: :training, length: 40, margin: 2 },
  ]
}

test "each format starts at its usual size" {
  (digit, length, width) = each((1, 100, 64), (2, 82, 50), (3, 73, 46), (4, 55, 37), (5, 37, 27))
  pitch = after_keys(Plan.new(Field.new(110, 70)), "a{digit}\r\r").app.plan.pitches()[0]
  expect pitch.length == length and pitch.width == width and pitch.margin == 3
}

test "editing one of a pitch's details leaves the others as they were" {
  pitch = Pitch {
    ..junior(10, 10, "Tue 18-19:30, Sat 9:05-24"),
    margin: 7,
    pattern: :shooting_second,
    direction: :north_south,
  }

  expect after_keys(plan_of([pitch]), "e\t\t\t\t{clear}30\r").app.plan.pitches()
    == [Pitch { ..pitch, width: 30 }]
}

test "a new pitch starts clear of the games that are on at the same time" {
  app = after_keys(plan_of([junior(3, 3, "Sat 9-10")]), "a5\tsat 9-10\r\r").app
  expect app.selected == 1 and app.plan.pitches()[1].x == 43
}

test "a pitch that's too large for the field can't be put down" {
  outcome = after_keys(plan_of([]), "a1\r\r")
  expect outcome.app.plan.pitches().is_empty() and outcome.screen.contains("edge of the field")
}

test "a mistake is explained, and the form stays open" {
  (keys, message) = each(
    ("{clear} ", "It needs a name"),
    ("\tSomeday", "\"Someday\" isn't a day"),
    ("\t\t\t{clear}0", "The length has to be a whole number from 1 to 1000"),
    ("\t\t\t\t\t{clear}-1", "The margin has to be"),
  )
  outcome = after_keys(plan_of([junior(3, 3)]), "e{keys}\r")
  expect outcome.screen.contains(message) and outcome.app.mode is :editing_pitch(_)
}

test "a pitch whose new booking clashes is picked up, to be moved clear" {
  plan = plan_of([junior(3, 3), junior(13, 3, "Sat 9-10")])
  expect after_keys(plan, "e\tSun 9-10\r").app.plan.pitches()[0] == junior(3, 3, "Sun 9-10")
  expect after_keys(plan, "e\tSat 9-10\r\r{escape}").app.plan == plan
  expect after_keys(plan, "e\tSat 9-10\rLLLLL\r").app.plan.pitches()[0] == junior(53, 3, "Sat 9-10")
}

test "a new pitch is turned if it only fits that way" {
  app = after_keys(Plan.new(Field.new(35, 60)), "a5\r\r").app
  expect app.plan.pitches()[0].direction is :north_south
}

test "a form lists its keys" {
  expect after_keys(plan_of([]), each("a1", "c")).screen
    .contains("enter accept  tab next  escape close")
}

test "a new pitch isn't given the name of one that's still there" {
  pitches = after_keys(plan_of([]), "a5\r\ra5\r\r\txa5\r\r").app.plan.pitches()
  expect pitches.map(pitch => pitch.name) == ["Pitch 2", "Pitch 3"]
}

test "a new pitch's number follows this layout's count, and skips those that any layout has" {
  (keys, offered) = each(
    ("n", "Pitch 5"),
    ("nxx", "Pitch 3"),
    ("na5\r\ra5\r\r[", "Pitch 7"),
    ("na5{clear}Pitch 6\r\r[", "Pitch 5"),
  )
  expect after_keys(example_club(), "{keys}a5").app.mode is :editing_pitch(form)
    and form.name == offered
}

test "a name that's typed may be one that another layout has" {
  layouts = after_keys(plan_of([]), "na5\r\r[a5{clear}Pitch 1\r\r").app.plan.layouts
  expect layouts.map(layout => layout.pitches[0].name) == ["Pitch 1", "Pitch 1"]
}

test "a new pitch starts inside a fence that's drawn along the edge of the field" {
  pitches = after_keys(plan_of([]), "dKKKHHHHH LLLLLLLLLLf{escape}a5\r\r").app.plan.pitches()
  expect pitches.map(pitch => (pitch.x, pitch.y)) == [(3, 4)]
}

const to_under_10s = "\t\t"  // in the example club

test "an afternoon booking isn't taken for the night" {
  (typed, afternoon, night) =
    each(("Sat 2-4", "14", "02"), ("Tue 7:30-9", "19", "07"), ("Sat 9-12, Sun 1-3", "13", "01"))
  outcome = after_keys(example_club(), "{to_under_10s}{book(typed)}")
  expect outcome.app.mode is :editing_pitch(_) and outcome.app.plan == example_club()
  expect outcome.screen.contains("write {afternoon} for") and outcome.screen.contains("{night} for")
}

test "a booking with a leading zero is in the night, and passes through the form unchanged" {
  booked = after_keys(example_club(), "{to_under_10s}{book("Sat 02-04")}")
  expect booked.screen.contains("Turf bill 5,312.50") and booked.screen.contains("Sat 02:00-04:00")

  again = after_keys(booked.app.plan, "{to_under_10s}e\r").app
  expect again.mode is :browsing and again.plan == booked.app.plan
}

test "8-10 is the morning" {
  app = after_keys(example_club(), "{to_under_10s}{book("Sat 8-10")}").app
  expect app.plan.pitches()[2].bookings == [Booking { day: :saturday, start: 480, end: 600 }]
}

test "a layout's name can't be blank, and loses the spaces around it" {
  refused = after_keys(example_club(), "r{clear}\r")
  expect refused.screen.contains("It needs a name that can be printed.")
  expect refused.app.mode is :renaming_layout(_)

  rename = "r{clear}\r  Winter \r"
  expect club_after(rename).layout().name == "Winter"
  expect club_after("{rename}u").layout().name == "As usual"
}
