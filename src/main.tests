// These tests run the real main on a fake terminal. Time is simulated, so waiting takes no time.
import sockets { FakeSignals }
import system { FakeDisk, FakeEnv, FakeLog, FakeStdin, FakeStdout }
import unix { FakeTerminal }
import ./outlook_page
import ./report
import ./samples { junior, plan_of }
import ./screens { after_keys, clear, end, escape }

with Env = FakeEnv { vars: Map(), arguments: ["club.json"] },
  Fs, Disk, FileInfo, FileControl = FakeDisk.new(),
  Log = FakeLog.new(),
  Signals = FakeSignals.new(),
  Stdin = FakeStdin { input: [], stays_open: true },
  Stdout, Console = FakeStdout.new(),
  Terminal = FakeTerminal.new()

fn saved_pitch_count() -> Size? {
  PlanFile.open("club.json").plan.map(plan => plan.pitches().size)
}

test "q saves and quits, and the terminal is put back" {
  // If the q were lost, the program would rightly keep running.
  run_as_written()
  Stdin.after(1s, "a5\r\r")
  Stdin.after(2s, "a5\r\rq")
  expect main() == 0 and Terminal.mode is :normal
  expect Stdout.out.contains("Field") and saved_pitch_count() == 2
}

test "Ctrl-C isn't a success, but loses no work" {
  run_as_written()
  Stdin.after(1s, "a5\r\r\x03")
  expect main() == 130 and saved_pitch_count() == 1
}

test "the terminal is put back after SIGTERM" {
  run_as_written()  // If the signal were lost, the program would rightly keep running.
  Signals.after(1s, :term)
  _ = main()
  expect Terminal.mode is :normal and Signals.exit_signal == :term
}

test "it says so if there's no terminal" {
  Terminal.attached = false
  expect main() == 1 and Log.lines.any(line => line.contains("can't use the terminal"))
}

test "a start with no terminal creates no file" {
  Terminal.attached = false
  Env.arguments = ["new.json"]
  expect main() == 1 and Fs.files.is_empty()
}

test "a plan that can't be saved in any file is printed, so that it isn't lost" {
  run_as_written()
  Fs.free_bytes = 0
  Stdin.after(1s, "a5\r\r")
  Stdin.after(3s, "q")
  expect main() == 1
  expect Stdout.out.contains("Not saved") and Stdout.out.contains(`"name":"Pitch 1"`)
}

test "a file that isn't a plan is left alone" {
  run_as_written()
  Fs.files["club.json"] = copy "minutes of the meeting".bytes
  expect main() == 1 and Fs.files["club.json"] == "minutes of the meeting"
  expect Log.lines.any(line => line.contains("isn't a valid plan"))
}

test "a file that can't be opened isn't taken for a missing one" {
  run_as_written()
  io.make_folders("club.json")
  expect main() == 1 and Stdout.out.is_empty()
  expect Log.lines.any(line => line.contains("club.json"))
}

test "--print needs a plan, but no terminal" {
  Terminal.attached = false
  Env.arguments.push("--print")
  expect main() == 1 and not Fs.files.has("club.json")

  plan = plan_of([junior(3, 3, "Sat 10-16")])
  Fs.files["club.json"] = plan_json.encode(plan).into_bytes()
  expect main() == 0 and Stdout.out == report.text(plan)
}

test "--outlook needs no terminal, writes nothing, and comes after the report" {
  run_as_written()
  Terminal.attached = false
  plan = plan_of([junior(3, 3, "Sat 10-16")])
  contents = "  {plan_json.encode(plan)}".into_bytes()
  Fs.files["club.json"] = contents
  both = "{report.text(plan)}\n{outlook_page.for_all_layouts(plan)}"
  (first, second, printed) = each(
    ("--outlook", "--", outlook_page.for_all_layouts(plan)),
    ("--print", "--outlook", both),
    ("--outlook", "--print", both),
  )
  Env.arguments = [first, second, "club.json"]
  expect main() == 0 and Stdout.out == printed
  expect Fs.files.size == 1 and Fs.files["club.json"] == contents
}

test "--outlook fails as --print does, and creates nothing" {
  run_as_written()
  is_missing = each(true, false)
  if not is_missing { Fs.files["club.json"] = copy "minutes of the meeting".bytes }
  Env.arguments = ["club.json", "--print"]
  expect main() == 1
  Env.arguments = ["club.json", "--outlook"]
  expect main() == 1 and Stdout.out.is_empty()
  expect Log.lines.size == 2 and Log.lines[0] == Log.lines[1]
  expect Fs.files.size == if is_missing { 0 } else { 1 }
}

test "Alt-B moves back a word in a form, and doesn't throw the form away" {
  run_as_written()
  Stdin.after(1s, "a5\x1bb\x1bbTop \r\r")
  Stdin.after(2s, "\x03")
  _ = main()
  expect PlanFile.open("club.json").plan?.pitches().first()?.name == "Top Pitch 1"
}

test "no letter that's pressed with Alt closes a form, or runs as a command" {
  run_as_written()
  (before, after) =
    each(("", "n"), ("e", "{clear}Cubs\r"), ("r", "{clear}Old\r"), ("c", "{clear}120\r"))
  letter = each("abcdefghijklmnopqrstuvwxyzEX".char_list())
  plan = plan_of([junior(10, 10)])
  Fs.files["club.json"] = plan_json.encode(plan).into_bytes()
  Stdin.after(1s, "{before}{escape}{letter}{end}{after}")
  Stdin.after(2s, "\x03")
  expect main() == 130
  expect PlanFile.open("club.json").plan == after_keys(plan, "{before}{after}").app.plan
}
