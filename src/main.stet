// pitch-planner FILE [--print] [--outlook]
//
// Plans where a club's pitches go, on a screen that fills the terminal. The plan is saved in FILE
// as it changes.
import cli
import file_changes
import io
import screen_io { ScreenIo }
import system
import terminal
import extra/term_ui as ui
import ./app { App }
import ./field { Field }
import ./keyboard { Backlog, Typed, TypedKeys }
import ./outlook_page
import ./plan { Plan }
import ./plan_file { PlanFile }
import ./plan_json
import ./report
import ./view

// Fits soccer pitches onto a field, and prices the turf that they wear out. The plan is kept in
// FILE, which is created if it's missing.
data Options {
  file: cli.File,
  print: Bool,    // print each layout's cost and tape measurements, and exit
  outlook: Bool,  // print each layout's costs over the coming seasons, and exit
}

Options is cli.Cli { file as "FILE" }

claim never uses files except [
  PlanFile.open,
  PlanFile.read_unchanged,
  PlanFile.save,
  plan_file.rescue,
]

// The whole program touches only FILE and its rescue files. The first claim leaves it three calls
// that reach a file, and the others say which paths they're given. Printing writes none.
claim never uses files except [
  file_changes.snapshot,
  file_changes.Snapshot.replace_if_unchanged,
  io.save_new,
]

claim before file_changes.snapshot(path, _) {
  any cli.read<Options>(_, _, _, _, _) returned options { path.bytes == options.file.path().bytes }
}

claim before file_changes.Snapshot.replace_if_unchanged(_, path, _, _) {
  any cli.read<Options>(_, _, _, _, _) returned options {
    not (options.print or options.outlook) and path.bytes == options.file.path().bytes
  }
}

claim before io.save_new(path, _, _) {
  any cli.read<Options>(_, _, _, _, _) returned options {
    not (options.print or options.outlook) and any number: Int {
      number >= 1 and path.bytes == rescue_file(options.file.path(), number).bytes
    }
  }
}

// Only the claim uses this, so that a slip in the rescue can't change what's claimed.
fn rescue_file(path: Path, number: Int) -> Path { "{path}.unsaved-{number}" }

// How long the screen has to close after a signal such as SIGTERM. After that, unsaved work is
// lost, and on the largest field each key that was typed ahead may take several seconds.
const time_to_stop = 2m
const retry_interval = 500ms

type State {
  app: App,
  file: PlanFile,
  has_started: Bool = false,
  ending: ui.Ending = :interrupted,
  save_failure: Text? = none,
}

fn State.keep_saved(edit self, path: Path) {
  if @file.is_up_to_date(@app.plan) and @save_failure is none { return }

  // The first try is made at once, since the next key may suspend the program or keep it busy.
  if ui.after("save", 0ms) or ui.every("retry", retry_interval) {
    @save_failure = none
    @file.save(path, @app.plan) catch e { @save_failure = "{e}" }
  }
}

// Takes over the terminal, runs the view until it ends, and then puts the terminal back.
fn run_on_screen(edit state: State, path: Path) -> ui.Ending {
  claim before file_changes.snapshot(used, _) { used.bytes == path.bytes }
  claim before file_changes.Snapshot.replace_if_unchanged(_, used, _, _) {
    used.bytes == path.bytes
  }

  (_, received) = terminal.full_screen(time_to_stop, screen => {
    state.has_started = true
    with Typed = Backlog.new(), ScreenIo = screen.io(), ScreenIo = TypedKeys {} {
      keyboard.listen_during(edit state, (edit lent) => run_view(edit lent, path))
    }
  })

  // If a signal stopped the program, it exits by that signal once main has returned.
  if received is some(signal) { Signals.exit_with_signal(signal) }
  state.ending
}

fn run_view(edit state: State, path: Path) {
  claim before file_changes.snapshot(used, _) { used.bytes == path.bytes }
  claim before file_changes.Snapshot.replace_if_unchanged(_, used, _, _) {
    used.bytes == path.bytes
  }

  options = ui.Options { uses_mouse: false }
  state.ending = ui.run(edit state, options, (edit draft, edit provider) => {
    with ui.View = edit provider {
      view.show(edit draft.app, draft.save_failure)
      draft.keep_saved(path)
    }
  })
}

fn edit_plan(take file: PlanFile, path: Path) -> u8 {
  claim before file_changes.snapshot(used, _) { used.bytes == path.bytes }
  claim before file_changes.Snapshot.replace_if_unchanged(_, used, _, _) {
    used.bytes == path.bytes
  }

  app = App { plan: file.plan else Plan.new(Field.new(180, 120)) }
  var state = State { app, file }
  exit_code: u8 = {
    match run_on_screen(edit state, path) {
      :quit => 0
      :interrupted => 130  // as a shell reports Ctrl-C
    }
  } catch e {
    io.report(1, "pitch-planner: can't use the terminal: {e}")
  }

  // A terminal that fails later on may leave work to save, but one that never opened can't.
  if not state.has_started { return exit_code }

  if keep_work(edit state.file, path, state.app) { exit_code } else { 1 }
}

// Returns false if the plan had to be kept somewhere other than its own file.
fn keep_work(edit file: PlanFile, path: Path, app: App) -> Bool {
  claim if result {
    file.is_up_to_date(app.plan) and (not app.has_changed or PlanFile.read_unchanged returned _)
  } else {
    plan_file.rescue returned _ or Console.print called
  }

  {
    file.save(path, app.plan)

    // A plan that's up to date isn't written again, but its file may have been lost since.
    if app.has_changed { _ = file.read_unchanged(path) }
  } catch e {
    keep_unsaved(app.plan, path, "{e}")
    return false
  }

  true
}

fn keep_unsaved(plan: Plan, path: Path, cause: LogLine) {
  claim before Console.print(_) { plan_file.rescue failed _ }
  claim plan_file.rescue returned _ or Console.print called

  rescued = plan_file.rescue(path, plan) catch _ {
    Console.print(plan_json.encode(plan))
    return Log.line("pitch-planner: not saved, so copy the plan above into a new file: {cause}")
  }

  Log.line("pitch-planner: not saved: {cause}. The plan is in {rescued}")
}

fn print_pages(file: PlanFile, path: Path, options: Options) -> u8 {
  claim never uses files

  plan = file.plan else return io.report(1, "pitch-planner: {io.error(path, :missing)}")
  var pages = List<Text>()
  if options.print { pages.push(report.text(plan)) }
  if options.outlook {
    page = outlook_page.for_all_layouts(plan) catch refusal {
      return io.report(1, "pitch-planner: {system.unquoted_line(refusal.message())}")
    }

    pages.push(page)
  }

  Console.print(pages.join("\n").trim_end())
  0
}

pub fn main() -> u8 {
  options = cli.read<Options>("pitch-planner") catch e { return cli.report(e) }
  path = options.file.path()
  file = PlanFile.open(path) catch e {
    return match e {
      io.Error(problem) => io.report(1, "pitch-planner: {problem}")
      plan_json.Damaged(damaged) => io.report(
        1,
        "pitch-planner: that isn't a valid plan: {system.unquoted_line(damaged.reason)}",
      )
    }
  }

  if options.print or options.outlook {
    print_pages(file, path, options)
  } else {
    edit_plan(file, path)
  }
}
