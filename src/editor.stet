// A run on the screen. It takes over the terminal, shows the view and saves each change.
import file_changes
import io
import screen_io { ScreenIo }
import terminal
import extra/term_ui as ui
import ./app { App }
import ./field { Field }
import ./keyboard { Backlog, Typed, TypedKeys }
import ./last_save
import ./plan { Plan }
import ./plan_file { PlanFile }
import ./view

// How long the screen has to close after a signal such as SIGTERM. After that, unsaved work is
// lost, and on the largest field each key that was typed ahead may take several seconds.
const time_to_stop = 2m
const retry_interval = 500ms

type State {
  app: App,
  file: PlanFile,
  has_opened_screen: Bool = false,
  ending: ui.Ending = :interrupted,
  save_failure: Text? = none,
}

// Returns the program's exit code.
pub fn run(take file: PlanFile, path: Path) -> u8 {
  // The prover doesn't look inside this call from main, so main's claims on which file is touched
  // rest on these two.
  claim before file_changes.snapshot(used, _) { used.bytes == path.bytes }
  claim before file_changes.Snapshot.replace_if_unchanged(_, used, _, _) {
    used.bytes == path.bytes
  }

  app = App { plan: file.plan else Plan.new(Field.new(180, 120)) }
  var state = State { app, file }
  exit_code: u8 = {
    match run_on_screen(edit state, path) {
      :quit => 0
      :interrupted => 130  // as a shell reports Ctrl-C
    }
  } catch e {
    io.report(1, "pitch-planner: can't use the terminal: {e}")
  }

  // A terminal that fails later on may leave work to save, but one that never opened can't.
  if not state.has_opened_screen { return exit_code }

  if last_save.save_or_rescue(edit state.file, path, state.app) { exit_code } else { 1 }
}

// Takes over the terminal, runs the view until it ends, and then puts the terminal back.
fn run_on_screen(edit state: State, path: Path) -> ui.Ending {
  (_, received) = terminal.full_screen(time_to_stop, screen => {
    state.has_opened_screen = true

    // The first `ScreenIo` is the real terminal. The second wraps it, and takes over just the
    // reading of keys, so it needs the first to pass everything else on to.
    with Typed = Backlog.new(), ScreenIo = screen.io(), ScreenIo = TypedKeys {} {
      keyboard.listen_during(edit state, (edit lent) => run_view(edit lent, path))
    }
  })

  // If a signal stopped the program, it exits by that signal once main has returned.
  if received is some(signal) { Signals.exit_with_signal(signal) }
  state.ending
}

fn run_view(edit state: State, path: Path) {
  options = ui.Options { uses_mouse: false }
  state.ending = ui.run(edit state, options, (edit draft, edit provider) => {
    with ui.View = edit provider {
      view.show(edit draft.app, draft.save_failure)
      draft.autosave(path)
    }
  })
}

// Saves a change, and goes on trying if that fails.
fn State.autosave(edit self, path: Path) {
  if @file.is_up_to_date(@app.plan) and @save_failure is none { return }

  // The first try is made at once, since the next key may suspend the program or keep it busy.
  if ui.after("save", 0ms) or ui.every("retry", retry_interval) {
    @save_failure = none
    @file.save(path, @app.plan) catch e { @save_failure = "{e}" }
  }
}
