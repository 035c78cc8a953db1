import server/scenarios { read_file }
import ./app { App }
import ./machine {
  on_machine, screen_of, start_planner, type_and_wait, type_each, write_plan_by_hand,
}
import ./samples { example_club, junior, plan_of }
import ./screens { after_keys, club_after, down, end, escape, set_seasons }

test "the page gives both totals, then each course's bills, and then the shifts" {
  expect text(example_club()).starts_with("""
    Turf costs for seasons 1 to 5:
      Staying put  61,337.50
      Shifting     41,812.50
    Shifting saves 19,525.00.

    This assumes today's price, rates and bookings.

    Staying put
    -----------
    Season  To replace  Paid twice       Cost
    1           459 m²        0 m²   5,737.50
    2         1,281 m²      459 m²  16,012.50
    3         1,124 m²      459 m²  14,050.00
    4         1,498 m²      459 m²  18,725.00  dearest
    5           545 m²      459 m²   6,812.50
    Total                           61,337.50

    Shifting
    --------
    Season  To replace  Paid twice       Cost
    1           401 m²        0 m²   5,012.50
    2           741 m²      186 m²   9,262.50
    3           695 m²      238 m²   8,687.50
    4           733 m²      272 m²   9,162.50
    5           775 m²      212 m²   9,687.50  dearest
    Total                           41,812.50

    Shifts for season 1:
      Pitch 1: First XI, 5 m east, 5 m south
      Pitch 3: Under 10s, 3 m west, 5 m north

    Shifts for season 2:
      Pitch 1: First XI, 5 m south
      Pitch 2: Under 12s, 5 m north
      Pitch 3: Under 10s, 5 m north

    Shifts for season 3:
    """)
}

test "it says how much shifting saves, how much more it costs, or that they cost the same" {
  (keys, span, verdict): (Text, Str, Str) = each(
    (set_seasons(1), "season 1:", "Shifting saves 725.00."),
    ("f", "seasons 1 to 5:", "Shifting saves 2,862.50."),
    ("EyEyEy{set_seasons(2)}", "seasons 4 to 5:", "Shifting costs 1,475.00 more."),
    ("f\tf\tf\tf", "seasons 1 to 5:", "61,337.50\nThey cost the same."),
  )
  plan = club_after(keys)
  expect text(plan).contains(span) and text(plan).contains(verdict)
  expect after_keys(plan, "o").screen.contains(verdict.lines().last() else "?")
}

test "it names the pitches that are fixed, and the seasons that have no shifts" {
  page = text(plan_of([junior(10, 10), Pitch { ..junior(50, 10), name: "Cubs", is_fixed: true }]))
  expect page.lines().filter(line => line.contains("fixed")) == ["Pitch 2: Cubs is fixed."]
  expect page.ends_with("No shifts for season 5.\n")
}

test "o shows the page for the layout that's showing, and is only looking" {
  plan = club_after("nx")
  expect not after_keys(plan, "o").screen.contains("61,337.50")
  expect after_keys(plan, "[o").screen.contains("Staying put  61,337.50")
  expect after_keys(plan, "ozfxu{each(escape, "q")}").app == App { plan }
}

test "the outlook saves nothing, and its setting and fixed pitches are kept" with scenarios {
  run_as_written()
  on_machine(() => {
    original = write_plan_by_hand(example_club())
    looker = start_planner()
    type_each(looker, ["o", escape, "q"])
    expect looker.exit_code() == 0 and read_file("club.json") == original

    type_and_wait(start_planner(), "f{set_seasons(1)}q")
    planner = start_planner()
    type_and_wait(planner, "o")
    expect screen_of(planner).contains("Turf costs for season 1:")
    expect screen_of(planner).contains("Pitch 1: First XI is fixed.")
  })
}

test "every line of ten seasons can be reached at 80 by 24" {
  plan = club_after(set_seasons(10))
  lines = text(plan).lines().map(line => "{line}")
  screens = List.filled_by(lines.size / 20 + 1, page => {
    after_keys(plan, "o{down.repeat(20 * page)}").screen
  })

  for line in lines { expect screens.any(screen => screen.contains(line)) }
}

test "it opens at the top, wherever the last page was left" {
  screen = after_keys(example_club(), "{each("o", "p")}{end}{escape}o").screen
  expect screen.contains("Shifting saves")
}

test "Enter makes this season's shifts, as one step to undo" {
  outcome = after_keys(example_club(), "o\r")
  expect outcome.app.mode is :browsing and outcome.screen.contains("Turf bill 5,012.50")
  expect outcome.screen.contains("Made 2 shifts, saving 725.00 this season.")
  expect outcome.app.plan.pitches().map(pitch => (pitch.x, pitch.y))
    == [(11, 11), (126, 10), (3, 14), (24, 83)]
  expect club_after("o\ru") == example_club()
}

test "Enter leaves the other layouts alone, and does nothing on other pages" {
  plan = club_after("no\r")
  expect plan.layouts[0] == example_club().layouts[0] and plan.bill().cost == 5_012.50
  expect club_after("{each("p", "?")}\r") == example_club()
}

test "following the outlook each season gives the bills that it said" {
  var plan = example_club()
  for year in outlook.play(example_club(), :shifting) {
    plan = after_keys(plan, "o\r").app.plan
    expect plan.bill() == year.bill
    plan = after_keys(plan, "Ey").app.plan
  }
}

test "opened again, it starts from where the pitches now stand" {
  expect after_keys(example_club(), "o\ro").screen.contains("Staying put  56,550.00")
}

test "if there are no shifts, Enter says so, and isn't a step to undo" {
  outcome = after_keys(example_club(), "f\tf\tf\tfo\r")
  expect outcome.screen.contains("There are no shifts")
    and outcome.app.plan == club_after("f\tf\tf\tf")
  expect club_after("f\tf\tf\tfo\ru") == club_after("f\tf\tf")
}

test "the print compares the layouts, whichever is showing, and then gives each one's page" {
  (usual, shifted) = (club_after("no\r["), club_after("no\r"))
  expect for_all_layouts(each(usual, shifted)) == """
    Outlook for seasons 1 to 5
    ==========================

    Layout    Staying put             Shifting
    As usual    61,337.50            41,812.50
    Layout 2    56,550.00  cheapest  38,850.00  cheapest

    As usual
    ========

    {text(usual)}
    Layout 2
    ========

    {text(shifted)}
    """
}

test "each column has its own cheapest, and a tie marks them all" {
  expect for_all_layouts(club_after("no\rf\tf\tf\tf[n")).contains("""
    As usual    61,337.50            41,812.50  cheapest
    Layout 2    56,550.00  cheapest  56,550.00
    Layout 3    61,337.50            41,812.50  cheapest
    """)
}
