// A plan whose season has been edited to be near the largest number.
import server/scenarios { CommandResult, run_command }
import ./field { Field }
import ./machine { on_machine, write_plan }
import ./plan { Plan }
import ./rates { max_seasons }
import ./samples { example_club, in_season }
import ./screens { after_keys }

const last = 9223372036854775807
const refusal = "The outlook would go past the last season, 9223372036854775807."

test "--outlook goes as far as the last season, and is refused past it" with scenarios {
  run_as_written()
  on_machine(() => {
    write_plan(in_season(example_club(), last - 4))
    page = run_command("club.json --outlook").stdout
    expect page.contains("61,337.50") and page.contains("41,812.50")

    write_plan(in_season(example_club(), last - 3))
    expect run_command("club.json --outlook{each("", " --print")}")
      == CommandResult { exit_code: 1, stderr: "pitch-planner: {refusal}\n" }
    expect run_command("club.json --print").stdout.contains("5,737.50")
  })
}

test "on the screen, going past the last season is refused and changes nothing" {
  (season, keys, reason): (Int, Str, Str) = each(
    (last - 3, "o", refusal),
    (last, "Ey", "Season 9223372036854775807 is the last, so it can't be ended."),
  )
  plan = in_season(example_club(), season)
  outcome = after_keys(plan, keys)
  expect outcome.screen.contains(reason) and outcome.app.mode is :browsing
  expect outcome.app.plan == plan and not outcome.app.has_changed
}

test "near the last season, every page opens that fits, and no key panics" {
  run_as_written()
  (seasons_left, length) = (each(1..=max_seasons + 1), each(1..=max_seasons))
  var plan = in_season(Plan.new(Field.new(2, 2)), last - (seasons_left - 1))
  plan.rates.outlook_seasons = length

  is_open = after_keys(plan, "o").app.mode is :reading(page) and page.is_outlook
  expect is_open == (length <= seasons_left)
  expect after_keys(plan, "p").screen.contains("season {plan.season}")
  expect after_keys(plan, "Eyo\r".repeat(seasons_left)).app.plan.season == last
}
