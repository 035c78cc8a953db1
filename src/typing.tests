// These tests type at the real main while a slow disk keeps it busy.
import server/scenarios { read_file, set_disk_fault, wait }
import ./machine {
  on_machine, open_planner_on, plan_on_disk, start_planner_on, type_and_wait, type_each,
}
import ./pitch { Pitch }
import ./plan { Plan }
import ./plan_json
import ./samples { example_club, junior, plan_of }
import ./screens { after_keys, clear, down, escape, shift_right }

const pause = 100ms  // between keys, which is long enough for an Esc to be a key by itself

// It has shifts to suggest.
fn worn_plan() -> Plan {
  after_keys(plan_of([junior(10, 10, "Sat 10-16")]), "Ey").app.plan
}

// The keys that open, leave or act on a page of shifts, and those that can run together with an
// Esc to make the code of another key.
table Press | code: Str {
  outlook   | "o"
  suggest   | "s"
  escape    | "\x1b"
  enter     | "\r"
  one       | "1"
  tab       | "\t"
  add       | "a"
  edit_it   | "e"
  previous  | "["
  next      | "]"
  far_west  | "H"
  down      | "\x1b[B"
  alt_b     | "\x1bb"
  alt_x     | "\x1bx"
  alt_open  | "\x1b["
  paste     | "\x1b[200~o\x1b1é\x1b[201~"
}

// Types the keys after an n that takes a long time to save or no time, and returns the plan that's
// left.
fn plan_after(codes: [Str], is_busy: Bool) -> Plan? {
  planner = open_planner_on(worn_plan())
  if is_busy { set_disk_fault(:slow(2s)) }
  type_and_wait(planner, "n", pause)
  type_each(planner, codes, pause)
  if is_busy {
    expect read_file("club.json") == plan_json.encode(worn_plan())
  }

  set_disk_fault(:ok)
  type_and_wait(planner, "\x03", pause)
  expect planner.wait_for_exit(1m) == 130
  plan_on_disk()
}

test "keys that are pressed while it's busy do what they'd do after a wait" (presses: [Press; 10])
    with scenarios {
  // Only a change can show what the last keys did.
  codes = presses[..].map(press => press.code) + ["\r", "x"]
  on_machine(() => {
    waited = plan_after(codes, is_busy: false)
    expect waited is not none and plan_after(codes, is_busy: true) == waited
  })
}

// Any one key that neither opens a page of shifts nor moves a pitch by hand.
fn other_key() -> Str {
  each(Press.all.filter(press => press is not :outlook | :suggest | :far_west | :down)).code
}

fn has_no_shift(plan: Plan?) -> Bool {
  plan?.pitches().first()?.area() == worn_plan().pitches()[0].area()
}

test "no key makes a shift once its page has been left" with scenarios {
  run_as_written()
  (page, accept) = each(("o", "\r"), ("s", "1"))
  codes = [page, escape, other_key(), accept]
  on_machine(() => { expect has_no_shift(plan_after(codes, is_busy: true)) })
}

test "nor does one if the page was left while the plan was being opened" with scenarios {
  run_as_written()
  (page, accept) = each(("o", "\r"), ("s", "1"))
  (between, is_late) = ("{each("", "[")}{other_key()}", each(false, true))
  on_machine(() => {
    planner = start_planner_on(worn_plan())
    planner.type_text("{page}{escape}{between}")
    if is_late { wait(1s) }
    type_each(planner, [accept, "\x03"], pause)
    expect planner.wait_for_exit(1m) == 130
    expect has_no_shift(plan_on_disk())
  })
}

test "keys from before the screen opened count, up to one that may hide an Esc" with scenarios {
  run_as_written()
  (typed, counted, is_dropped): (Text, Text, Bool) = each(
    ("f{down}{shift_right}\r", "f{down}{shift_right}\r", false),
    ("l\n", "l\r", false),
    ("fo{escape}", "fo{escape}", false),
    ("f{escape}xn", "f", true),
    ("f{escape}[H\rn", "f", true),
  )
  on_machine(() => {
    planner = start_planner_on(worn_plan())
    type_and_wait(planner, typed, pause)
    expect planner.terminal_output().contains("were dropped") == is_dropped
    type_and_wait(planner, "n", pause)
    expect read_file("club.json")
      == plan_json.encode(after_keys(worn_plan(), "{counted}n").app.plan)
  })
}

test "a paste, an accent and a code that arrives in two parts all reach a form" with scenarios {
  run_as_written()
  on_machine(() => {
    codes = ["r", clear, "\x1b[200~Ol", "d\x1b[201~", "é", "\x1b[1;", "5D", "!", "\r"]
    expect plan_after(codes, is_busy: each(false, true))?.layout().name == "!Oldé"
  })
}

test "other codes for the arrows work, and neither a paste nor Alt-Backspace is a command"
    with scenarios {
  run_as_written()
  on_machine(() => {
    planner = open_planner_on(example_club())
    paste = "\x1b[200~xxn\x1b[201~"
    type_each(planner, ["\x1bOC", "\x1bOB", "\r", paste, "e", "\x1b\x7f", "\r", "q"], pause)
    expect planner.wait_for_exit(1s) == 0

    plan = plan_on_disk() else panic("the file has gone")
    expect plan.layouts.size == 1 and plan.pitches().size == 4
    expect plan.pitches()[0] is Pitch { name: "First", x: 7, y: 7, .. }
  })
}
