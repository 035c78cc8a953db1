// The last step of a run on the screen, which leaves the plan in its own file, or else in a rescue
// file, or else printed.
import ./app { App }
import ./plan { Plan }
import ./plan_file { PlanFile }
import ./plan_json

// Returns false if the plan had to be kept somewhere other than its own file.
pub fn save_or_rescue(edit file: PlanFile, path: Path, app: App) -> Bool {
  claim if result {
    file.is_up_to_date(app.plan) and (not app.has_changed or PlanFile.read_unchanged returned _)
  } else {
    plan_file.rescue returned _ or Console.print called
  }

  {
    file.save(path, app.plan)

    // A plan that's up to date isn't written again, but its file may have been lost since.
    if app.has_changed { _ = file.read_unchanged(path) }
  } catch e {
    rescue_or_print(app.plan, path, "{e}")
    return false
  }

  true
}

fn rescue_or_print(plan: Plan, path: Path, cause: LogLine) {
  claim before Console.print(_) { plan_file.rescue failed _ }
  claim plan_file.rescue returned _ or Console.print called

  rescued = plan_file.rescue(path, plan) catch _ {
    Console.print(plan_json.encode(plan))
    return Log.line("pitch-planner: not saved, so copy the plan above into a new file: {cause}")
  }

  Log.line("pitch-planner: not saved: {cause}. The plan is in {rescued}")
}
