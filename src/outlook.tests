import ./samples { club_with_post_on_the_pitch, example_club, junior, plan_of, with_post_a }
import ./screens { after_keys, club_after, club_with_post_by_the_goal, set_seasons }

// Post A stands in First XI's margin, where a shift can clear it.
fn club_with_post_in_the_margin() -> Plan { with_post_a(example_club(), 4, 40) }

fn costs(years: [Year]) -> List<Money> { years.map(year => year.bill.cost) }

fn areas(years: [Year]) -> List<(Int, Int)> {
  years.map(year => (year.bill.squares, year.bill.repeat_squares))
}

fn moves(year: Year) -> List<(Int, Int, Int)> {
  year.shifts().map(shift => (Int(shift.index), Int(shift.east), Int(shift.south)))
}

test "the example club's bills, if it stays put" {
  years = play(example_club(), :staying_put)
  expect costs(years) == [5_737.50, 16_012.50, 14_050.00, 18_725.00, 6_812.50]
  expect areas(years) == [(459, 0), (1281, 459), (1124, 459), (1498, 459), (545, 459)]
  expect total(years) == 61_337.50 and years[dearest(years)].season == 4
  expect years.all(year => year.shifts().is_empty())
}

test "the example club's bills, if it shifts" {
  years = play(example_club(), :shifting)
  expect costs(years) == [5_012.50, 9_262.50, 8_687.50, 9_162.50, 9_687.50]
  expect areas(years) == [(401, 0), (741, 186), (695, 238), (733, 272), (775, 212)]
  expect total(years) == 41_812.50 and years[dearest(years)].season == 5
  expect moves(years[0]) == [(0, 5, 5), (2, -3, -5)]
  expect moves(years[1]) == [(0, 0, 5), (1, 0, -5), (2, 0, -5)]
}

test "it covers as many seasons as the club has set" {
  (course, cost): (Course, Money) = each((:staying_put, 151_837.50), (:shifting, 102_612.50))
  years = play(club_after(set_seasons(10)), course)
  expect years.size == 10 and total(years) == cost and years[dearest(years)].season == 6
}

test "it starts with this season, and shifting may cost more" {
  plan = club_after("EyEyEy{set_seasons(2)}")
  expect play(plan, each(Course.all)).map(year => Int(year.season)) == [4, 5]
  expect costs(play(plan, :staying_put)) == [18_725.00, 6_812.50]
  expect costs(play(plan, :shifting)) == [14_350.00, 12_662.50]
}

test "a fixed pitch is never shifted" {
  years = play(club_after("f"), :shifting)
  expect costs(years) == [5_525.00, 13_375.00, 13_800.00, 15_137.50, 10_637.50]
  expect years.all(year => year.shifts().all(shift => shift.index != 0))
}

test "the shifts keep clear of the posts" {
  years = play(club_with_post_by_the_goal(), :shifting)
  expect moves(years[0]) == [(0, 1, 4), (2, 5, -5)] and years[0].bill.cost == 5_137.50
  expect total(years) == 43_762.50
}

test "a pitch that was saved over a post stays, unless a shift clears the post and saves money" {
  stuck = play(club_with_post_on_the_pitch(), each(Course.all))
  expect stuck.all(year => year.shifts().all(shift => shift.index != 0))

  // Under 10s is over this post too, and 1 m east just clears it.
  var plan = club_with_post_in_the_margin()
  expect moves(play(plan, :shifting)[0]) == [(0, 5, 5), (2, 1, -5)]

  // The same shifts would still clear the post, but there's nothing to save.
  plan.rates.turf_life = 10_000
  expect play(plan, :shifting).all(year => year.bill.cost == 0 and year.shifts().is_empty())
}

test "of seasons that cost the same, the earliest is the dearest" {
  expect dearest(play(plan_of([]), each(Course.all))) == 0

  // With full regrowth, the same squares wear out each season.
  var plan = plan_of([junior(10, 10, "Sat 10-16")])
  plan.rates.regrowth = 100
  years = play(plan, :staying_put)
  expect costs(years) == List.filled(5, Money.units(55_000)) and dearest(years) == 0
}

fn arrows(metres: Int, forward: Str, back: Str) -> Text {
  (if metres > 0 { forward } else { back }).repeat(metres.abs())
}

test "if a course is played by hand, each shift is put down and each bill is as it said" {
  set_time_limit(120s)
  var plan = each(
    example_club(),
    club_after("\t\tf"),
    club_after("nx"),
    club_with_post_on_the_pitch(),
    club_with_post_in_the_margin(),
  )
  for year in play(plan, each(Course.all)) {
    for shift in year.shifts() {
      expect not plan.pitches()[shift.index].is_fixed
      keys = arrows(shift.east, "l", "h") + arrows(shift.south, "j", "k")
      app = after_keys(plan, "{"\t".repeat(shift.index)}{keys}\r").app
      expect app.mode is :browsing
      plan = app.plan
    }

    expect plan.season == year.season and plan.bill() == year.bill
    plan = after_keys(plan, "Ey").app.plan
  }
}
