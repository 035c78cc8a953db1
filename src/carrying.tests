// Carrying a pitch's bookings to the other layouts, through the whole interface.
import server/scenarios { read_file, start_command }
import ./booking
import ./machine {
  costs_on_disk, on_machine, screen_of, start_planner, type_and_wait, write_plan,
  write_plan_by_hand,
}
import ./outlook
import ./pitch { Pitch }
import ./plan { Plan }
import ./rates { Money }
import ./samples { example_club, junior, layout_costs, plan_of, with_post_a }
import ./screens { after_keys, book, clear, club_with_shifted_copy }

const no_sunday = "Wed 19-21, Sat 14-16"
const with_thursday = "Tue 18-20, Thu 18-20, Sat 9-12"

fn costs_after(keys: Str) -> List<Money> {
  layout_costs(after_keys(club_with_shifted_copy(), keys).app.plan)
}

fn rebooked(pitch: Pitch, bookings: Str) -> Pitch {
  Pitch { ..pitch, bookings: booking.parse_list(bookings) }
}

fn outlook_totals(plan: Plan) -> List<Money> {
  outlook.Course.all.map(course => outlook.total(outlook.play(plan, course)))
}

test "b gives the other layout the new bookings, and the same one stays on the screen" {
  expect layout_costs(club_with_shifted_copy()) == [5_737.50, 5_012.50]
  edited = after_keys(club_with_shifted_copy(), book(no_sunday)).app.plan
  expect layout_costs(edited) == [5_737.50, 1_725.00]

  outcome = after_keys(edited, "b")
  expect outcome.screen.contains("Carried the bookings of First XI: 1 layout changed.")
  expect outcome.screen.contains("Layout 2 (2 of 2)") and outcome.app.mode is :browsing
  plan = outcome.app.plan
  expect layout_costs(plan) == [2_550.00, 1_725.00] and plan.layout() == edited.layout()
  expect outlook_totals(after_keys(plan, "[").app.plan) == [37_300.00, 21_400.00]
  expect outlook_totals(plan) == [33_950.00, 20_700.00]
}

test "a second b says that they already have the bookings, and isn't a step to undo" {
  keys = "{book(no_sunday)}bb"
  screen = after_keys(club_with_shifted_copy(), keys).screen
  expect screen.contains("The other layouts already have these bookings for First XI.")
  expect costs_after("{keys}u") == [5_737.50, 1_725.00]
  expect costs_after("{keys}uu") == [5_737.50, 5_012.50]
}

test "b changes several layouts as one step to undo, and keeps the selection" {
  edit_keys = "n\t{book(with_thursday)}"
  outcome = after_keys(club_with_shifted_copy(), "{edit_keys}b")
  expect outcome.screen.contains("Under 12s: 2 layouts changed.") and outcome.app.selected == 1
  expect layout_costs(outcome.app.plan) == [6_887.50, 6_162.50, 6_162.50]

  undone = after_keys(club_with_shifted_copy(), "{edit_keys}bu").app.plan
  expect layout_costs(undone) == [5_737.50, 5_012.50, 6_162.50]
  expect undone == after_keys(club_with_shifted_copy(), edit_keys).app.plan
}

test "a layout that has the bookings already, or lacks the name, isn't counted" {
  outcome = after_keys(club_with_shifted_copy(), "{book(no_sunday)}nnx[b")
  expect outcome.screen.contains("First XI: 1 layout changed.")
  expect outcome.app.plan.layouts.map(layout => Int(layout.pitches.size)) == [4, 4, 4, 3]
}

test "having no bookings is carried too" {
  plan = after_keys(club_with_shifted_copy(), "\t\t{book("")}b").app.plan
  expect plan.layouts.all(layout => layout.pitches[2].bookings.is_empty())
  expect layout_costs(plan) == [4_200.00, 4_200.00]
}

test "b goes by a pitch's name, and not by its number" {
  plan = after_keys(club_with_shifted_copy(), "x{book(with_thursday)}b").app.plan
  expect layout_costs(plan) == [6_887.50, 2_150.00]
  expect plan.layouts[0].pitches[0] == example_club().pitches()[0]
}

test "a pitch that's given bookings keeps its size, its place and its mark" {
  resize = "e\t\t\t{clear}90\t\t{clear}2\r"
  plan = after_keys(club_with_shifted_copy(), "[{resize}f]{book(no_sunday)}b").app.plan
  expect layout_costs(plan)[0] == 2_237.50

  pitch = plan.layouts[0].pitches[0]
  expect pitch.is_fixed and (pitch.length, pitch.width, pitch.margin) == (90, 64, 2)
  expect (pitch.x, pitch.y) == (6, 6)
}

test "two namesakes in one layout both get the bookings, and it counts once" {
  renamed = after_keys(club_with_shifted_copy(), "[\t\t\te{clear}Under 12s\r]").app.plan
  outcome = after_keys(renamed, "\t{book(with_thursday)}b")
  expect outcome.screen.contains("Under 12s: 1 layout changed.")

  was = renamed.layouts[0].pitches
  expect outcome.app.plan.layouts[0].pitches
    == [was[0], rebooked(was[1], with_thursday), was[2], rebooked(was[3], with_thursday)]
  expect outcome.app.plan.pitches()[3] == club_with_shifted_copy().pitches()[3]
}

test "names have to match exactly, and a lone layout has no namesakes" {
  (plan, name) = each(
    (after_keys(club_with_shifted_copy(), "e{clear}first xi\r").app.plan, "first xi"),
    (example_club(), "First XI"),
  )
  outcome = after_keys(plan, "b")
  expect outcome.screen.contains("No other layout has a pitch named {name}.")
  expect outcome.app.plan == plan and after_keys(plan, "bu").screen.contains("nothing to undo")
}

test "bookings that would clash in another layout are refused, with nothing to undo" {
  // Under 10s lies on First XI's grass, except in Layout 2 once First XI is gone.
  plan = after_keys(club_with_shifted_copy(), "x\t{book("Sat 14-16")}").app.plan
  outcome = after_keys(plan, "\tb")
  expect outcome.screen.words()
    .list()
    .join(" ")
    .contains(
      "No layout changed. With these bookings in As usual, "
        + "Under 10s is too close to First XI, which plays Sat 14:00-16:00."
    )
  expect outcome.app.plan == plan and outcome.app.earlier_plans.is_empty()
}

test "a pitch that was saved over a post is given the bookings where it stands" {
  edited = after_keys(club_with_shifted_copy(), book(no_sunday)).app.plan
  plan = with_post_a(edited, each(4, 100), 40)
  expect after_keys(plan, "b").app.plan.layouts[0].pitches[0]
    == rebooked(example_club().pitches()[0], no_sunday)
}

test "b carries nothing with no pitch selected, while one is held, or in drawing" {
  plan = after_keys(plan_of([junior(10, 10)]), "n{book("Sat 9-10")}").app.plan

  // Any key clears the last notice, even `y`, which does nothing here.
  for keys in ["x", "l"] {
    expect after_keys(plan, "{keys}b") == after_keys(plan, "{keys}y")
  }

  drawing = after_keys(plan, "db").app
  expect drawing.plan == plan and drawing.mode is :drawing(brush) and brush.mark is not none
}

test "b doesn't rebook a pitch that was added to another layout under the offered name" {
  outcome = after_keys(example_club(), "na5\tMon 17-18\r\r[a4\tFri 18-20\r\rb")
  added = outcome.app.plan.layouts.map(layout => layout.pitches[4])
  expect added.map(pitch => pitch.name) == ["Pitch 6", "Pitch 5"]
  expect added[1].bookings == booking.parse_list("Mon 17-18")
  expect outcome.screen.contains("No other layout has a pitch named Pitch 6.")
}

fn printed(flag: Str) -> Text {
  printer = start_command("club.json {flag}")
  expect printer.wait_for_exit(1s) == 0
  printer.stdout()
}

// The report, without the costs that come before its layouts.
fn tapes() -> Text? {
  printed("--print").cut_text("Tape measurements").1.map(rest => "{rest}")
}

test "carried bookings are saved at once, and change the costs but no tape" with scenarios {
  run_as_written()
  on_machine(() => {
    write_plan(club_with_shifted_copy())
    tapes_before = tapes()
    planner = start_planner()
    type_and_wait(planner, book(no_sunday))
    expect costs_on_disk() == [5_737.50, 1_725.00]
    type_and_wait(planner, "b")
    expect costs_on_disk() == [2_550.00, 1_725.00]
    type_and_wait(planner, "q")

    expect planner.exit_code() == 0 and tapes_before is not none and tapes() == tapes_before
    for cost in ["2,550.00", "1,725.00"] { expect printed("--print").contains(cost) }
    for total in ["37,300.00", "21,400.00", "33,950.00", "20,700.00"] {
      expect printed("--outlook").contains(total)
    }
  })
}

test "if b changes no layout, the file isn't written again" with scenarios {
  run_as_written()
  (keys, message) = each(
    ("e{clear}first xi\r", "No other layout has a pitch named first xi."),
    ("", "already have these bookings"),
    ("x\t{book("Sat 14-16")}", "No layout changed."),
  )
  edited = after_keys(club_with_shifted_copy(), keys).app
  on_machine(() => {
    contents = write_plan_by_hand(edited.plan)
    planner = start_planner()
    type_and_wait(planner, "{"\t".repeat(edited.selected)}b")
    expect screen_of(planner).contains(message)
    type_and_wait(planner, "u")
    expect screen_of(planner).contains("There's nothing to undo.")
    type_and_wait(planner, "q")
    expect planner.exit_code() == 0 and read_file("club.json") == contents
  })
}
