// Runs the real main on a simulated machine, where it can be killed and the power can fail. The
// plan is in club.json.
import extra/tui
import server/scenarios { HostProcess, read_file, remove_file, start_command, wait, write_file }
import ./main
import ./plan { Plan }
import ./plan_json
import ./rates { Money }
import ./samples { layout_costs }

// The program doesn't start until `steps` starts it.
pub fn on_machine(steps: fn()) { scenarios.run(main.main, autostart: false, steps) }

pub fn write_plan(plan: Plan) { write_file("club.json", plan_json.encode(plan)) }

// Writes the plan with spaces that any save would drop, and returns what it wrote.
pub fn write_plan_by_hand(plan: Plan) -> Text {
  contents = "  {plan_json.encode(plan)}\n"
  write_file("club.json", contents)
  contents
}

// With none, it deletes the file.
pub fn replace_file(contents: Text?) {
  if contents is some(text) { write_file("club.json", text) } else { remove_file("club.json") }
}

pub fn plan_on_disk(name: Str = "club.json") -> Plan? { plan_json.decode(try read_file(name)) }

pub fn costs_on_disk(name: Str = "club.json") -> List<Money>? {
  layout_costs(try plan_on_disk(name))
}

// This returns at once, so keys that are typed next arrive before the screen has opened.
pub fn start_planner() -> HostProcess { start_command("club.json", has_terminal: true) }

pub fn start_planner_on(plan: Plan) -> HostProcess {
  write_plan(plan)
  start_planner()
}

// This waits for the screen to open.
pub fn open_planner() -> HostProcess {
  planner = start_planner()
  wait(1s)
  planner
}

pub fn open_planner_on(plan: Plan) -> HostProcess {
  write_plan(plan)
  open_planner()
}

// Two people open the file at the same time.
pub fn open_two_planners() -> (HostProcess, HostProcess) { (start_planner(), open_planner()) }

pub fn type_and_wait(planner: HostProcess, keys: Str, time: Duration = 1s) {
  planner.type_text(keys)
  wait(time)
}

pub fn type_each(planner: HostProcess, codes: [Str], time_apart: Duration = 1s) {
  for code in codes { type_and_wait(planner, code, time_apart) }
}

pub fn screen_of(planner: HostProcess) -> Text {
  var pane = tui.Pane.new(80, 24, 0)
  _ = pane.push(planner.terminal_output())
  pane.frame(0).text()
}
