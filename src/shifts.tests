import ./field { Field, Percent }
import ./pattern { Pattern }
import ./pitch { Direction, Name }
import ./samples { example_club, junior, plan_of, with_post_a }
import ./screens { after_keys, escape }
import ./tape { Distance }

fn shared_goalmouths() -> Plan {
  plan_of([junior(10, 10, "Sat 10-13"), junior(10, 10, "Sun 10-13")])
}

test "pitches that share their goalmouths are moved apart, for the saving that's shown" {
  plan = shared_goalmouths()
  best = suggest(plan)[0]
  expect after_keys(plan, "s").screen.contains("{best.shift.text()}  saves {best.saving}")
  expect after_keys(plan, "s1").app.plan.bill().cost == plan.bill().cost - best.saving
}

test "a shift is described by the way that the pitch moves" {
  shift = Shift { index: 0, east: 2, south: -5 }
  expect shift.text() == "2 m east, 5 m north"
  expect shift.moved_pitch(plan_of([junior(10, 10)])) == junior(12, 5)
  expect Shift { ..shift, east: -1, south: 0 }.text() == "1 m west"
  expect Shift { ..shift, east: 0, south: 3 }.text() == "3 m south"
}

test "after one suggestion is taken, the rest are worked out again" {
  app = after_keys(shared_goalmouths(), "s1").app
  expect app.mode == :choosing_shift(suggest(app.plan))
}

test "a move that costs the same isn't suggested" {
  plan = each(plan_of([]), plan_of([junior(10, 10, "Sat 10-16")]))
  expect suggest(plan).is_empty()
  expect after_keys(plan, "s1").screen.contains("No shift of up to 5 m")
}

test "no more is suggested than there are digits to choose with" {
  plan = plan_of(List.filled_by(10, hour => junior(10, 10, "Sat 0{hour}-{hour}:30")))
  expect suggest(plan).size == 9
}

test "of the shifts that save as much, the shortest is offered" {
  // Any move that goes far enough east or south takes the pitch's corner off these nearly bare
  // squares.
  var plan = plan_of([junior(10, 10, "Sat 10-12")]), field = plan.field
  (size, east, south) = each(((1, 2), 1, 0), ((4, 3), 0, 3), ((5, 6), 5, 0))
  for y in 0..size.1 {
    for x in 0..size.0 { field.set(10 + x, 10 + y, :grass(99)) }
  }

  plan.set_field(field)
  saving = plan.bill().cost
  expect suggest(plan) == [Suggestion { shift: Shift { index: 0, east, south }, saving }]
}

test "of the shifts that save as much and are as short, north wins, and then west" {
  // The pitch is one square, so a step in any direction takes it off the nearly bare one.
  var plan = plan_of([Pitch { ..junior(10, 10, "Sat 10-12"), length: 1, width: 1, margin: 0 }])
  var field = plan.field
  (fences, east, south): (List<(Int, Int)>, Offset, Offset) = each(
    ([], 0, -1),
    ([(10, 9)], -1, 0),
    ([(10, 9), (9, 10)], 1, 0),
    ([(10, 9), (9, 10), (11, 10)], 0, 1),
    ([(10, 9), (9, 10), (11, 10), (10, 11)], -1, -1),
    ([(10, 9), (9, 10), (11, 10), (10, 11), (9, 9)], 1, -1),
  )
  field.set(10, 10, :grass(99))
  for (x, y) in fences { field.set(x, y, :fence) }
  plan.set_field(field)
  expect suggest(plan) == [Suggestion { shift: Shift { index: 0, east, south }, saving: 12.50 }]
}

test "each digit makes the shift that's listed beside it" {
  var plan =
    plan_of([junior(10, 10, "Sat 10-12"), Pitch { ..junior(55, 10, "Sat 10-12"), name: "Cubs" }])
  var field = plan.field
  for (x, y) in [(10, 20), (70, 10), (71, 10)] { field.set(x, y, :grass(99)) }
  plan.set_field(field)

  screen = after_keys(plan, "s").screen
  expect screen.contains("1  Pitch 2: Cubs   1 m south  saves 25.00")
  expect screen.contains("2  Pitch 1: Minis  1 m east   saves 12.50")
  (keys, corners, news) = each(
    ("s1", [(10, 10), (55, 11)], "Cubs has moved 1 m south, which saves 25.00."),
    ("s2", [(11, 10), (55, 10)], "Minis has moved 1 m east, which saves 12.50."),
  )
  outcome = after_keys(plan, keys)
  expect outcome.app.plan.pitches().map(pitch => (Int(pitch.x), Int(pitch.y))) == corners
  expect outcome.screen.contains(news)
}

// The line of the screen that offers this digit.
fn offer(screen: Str, digit: Int) -> Text {
  screen.lines().first_where(line => line.contains("│ {digit}  ")) else panic("it isn't offered")
}

test "two suggestions can be told apart, though their pitches' names start alike" {
  var plan = example_club()
  plan.place(0, Pitch { ..plan.pitches()[0], name: "Memorial Ground, pitch by the road" })
  plan.place(2, Pitch { ..plan.pitches()[2], name: "Memorial Ground, pitch by the lane" })
  screen = after_keys(plan, "s").screen
  (digit, pitch, shift) = each(
    (1, "Pitch 1: Memorial Ground", "5 m east, 5 m south  saves 262.50"),
    (2, "Pitch 3: Memorial Ground", "5 m east, 5 m north  saves 212.50"),
  )
  expect offer(screen, digit).contains(pitch) and offer(screen, digit).contains(shift)
}

test "whatever the names, each suggestion has the number that the sidebar gives its pitch" {
  name: Name = each("Minis", "Pitch 2", "Memorial Ground, pitch by the road", "運動場".repeat(9))
  idle = List.filled(each(0, 9), junior(55, 10))
  booked = ["Sat 10-13", "Sun 10-14"].map(times => Pitch { ..junior(10, 10, times), name })
  var plan = plan_of(idle + booked)
  plan.rates.turf_price = each(12.50, 9_999.99)

  digit = each(1, 2)
  suggestion = suggest(plan)[digit - 1]
  number = suggestion.shift.index + 1
  line = offer(after_keys(plan, "s").screen, digit)
  expect line.contains("Pitch {number}: ") and line.contains(suggestion.shift.text())
  expect line.contains("saves {bill.money_text(suggestion.saving)}")
  expect after_keys(plan, "s{digit}{escape}").screen.contains("Pitch {number} of {idle.size + 2}")
}

type Spot = Int where 0 <= it < 16

data SmallPitch {
  x: Spot,
  y: Spot,
  direction: Direction,
  pattern: Pattern,
  is_on_sunday: Bool,
  is_fixed: Bool,
}

fn small_plan(pitches: [SmallPitch], damage: [(Spot, Spot, Percent)], fence: (Spot, Spot)) -> Plan {
  var field = Field.new(26, 26)
  for (x, y, percent) in damage { field.set(x + 5, y + 5, :grass(percent)) }
  field.set(fence.0, fence.1, :fence)

  var plan = Plan.new(field)
  for small in pitches {
    pitch = Pitch {
      ..junior(
        small.x + 1,
        small.y + 1,
        if small.is_on_sunday { "Sun 10-19" } else { "Sat 10-15" },
      ),
      length: 12,
      width: 8,
      margin: 1,
      direction: small.direction,
      pattern: small.pattern,
      is_fixed: small.is_fixed,
    }

    if plan.conflict(plan.pitches().size, pitch) is none { plan.place(plan.pitches().size, pitch) }
  }

  plan
}

fn with_post(plan: Plan, post: (Spot, Spot)?) -> Plan {
  (x, y) = post else return plan
  with_post_a(plan, Distance.units(150 * x), Distance.units(150 * y))
}

// Makes every move of one pitch, and prices the whole field each time.
fn best_saving_by_trial(plan: Plan, index: Size) -> Money {
  pitch = plan.pitches()[index]
  if pitch.is_fixed { return 0 }
  var cheapest = plan.bill().cost
  for y in max(pitch.y - 5, 0)..=pitch.y + 5 {
    for x in max(pitch.x - 5, 0)..=pitch.x + 5 {
      var trial = plan
      trial.place(index, Pitch { ..pitch, x, y }) catch _ { continue }
      cheapest = min(cheapest, trial.bill().cost)
    }
  }

  plan.bill().cost - cheapest
}

test "the suggestions save as much as trying every move does" (
  pitches: [SmallPitch; 3],
  damage: [(Spot, Spot, Percent); 12],
  fence: (Spot, Spot),
  post: (Spot, Spot)?,
) {
  plan = with_post(small_plan(pitches, damage, fence), post)
  savings = List.filled_by(plan.pitches().size, index => best_saving_by_trial(plan, index))
  expect suggest(plan).map(suggestion => suggestion.saving)
    == savings.filter(saving => saving > 0).sorted().reversed()
}

// Tries every move of each pitch in turn, and prices the whole field each time.
fn shift_each_by_trial(edit plan: Plan) -> List<Shift> {
  var made = List<Shift>()
  for index, pitch in copy plan.pitches() {
    if pitch.is_fixed { continue }
    var best = (plan.bill().cost, 0, 0, 0)
    for y in max(pitch.y - 5, 0)..=pitch.y + 5 {
      for x in max(pitch.x - 5, 0)..=pitch.x + 5 {
        var trial = copy plan
        trial.place(index, Pitch { ..pitch, x, y }) catch _ { continue }
        (east, south) = (x - pitch.x, y - pitch.y)
        rank = (trial.bill().cost, east * east + south * south, south, east)
        if rank < best { best = rank }
      }
    }

    (_, squared_length, south, east) = best
    if squared_length == 0 { continue }
    plan.place(index, Pitch { ..pitch, x: pitch.x + east, y: pitch.y + south })
    made.push(Shift { index, east, south })
  }

  made
}

test "each pitch in turn makes the shift that trying every move finds" (
  pitches: [SmallPitch; 4],
  damage: [(Spot, Spot, Percent); 12],
  fence: (Spot, Spot),
  post: (Spot, Spot)?,
) {
  var plan = with_post(small_plan(pitches, damage, fence), post)
  plan.end_season()
  var expected = copy plan
  expect shift_each(edit plan).shifts() == shift_each_by_trial(edit expected) and plan == expected
}

test "every pitch has its turn, even with more than nine" {
  var plan = Plan.new(Field.new(600, 50))
  for index in 0..12 { plan.place(index, junior(10 + 49 * index, 10, "Sat 10-16")) }
  plan.end_season()
  expect shift_each(edit plan).shifts().map(shift => Int(shift.index))
    == List.filled_by(12, index => index)
}

test "a pitch's turn starts from where the earlier ones have gone" {
  var plan = shared_goalmouths()
  expect suggest(plan).size == 2
  expect shift_each(edit plan).shifts() == [suggest(shared_goalmouths())[0].shift]
}
