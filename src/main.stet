// pitch-planner FILE [--print] [--outlook]
//
// Plans where a club's pitches go, on a screen that fills the terminal. The plan is saved in FILE
// as it changes.
import cli
import file_changes
import io
import system
import ./editor
import ./plan_file { PlanFile }
import ./plan_json
import ./printing

// Fits soccer pitches onto a field, and prices the turf that they wear out. The plan is kept in
// FILE, which is created if it's missing.
data Options {
  file: cli.File,
  print: Bool,    // print each layout's cost and tape measurements, and exit
  outlook: Bool,  // print each layout's costs over the coming seasons, and exit
}

Options is cli.Cli { file as "FILE" }

// Stet only takes claims about the whole program in main's own file. This one leaves all access to
// files to these four functions.
claim never uses files except [
  PlanFile.open,
  PlanFile.read_unchanged,
  PlanFile.save,
  plan_file.rescue,
]

// The whole program touches only FILE and its rescue files. The next claim leaves it three calls
// that reach a file, and those after it say which paths they're given. Printing writes none.
claim never uses files except [
  file_changes.snapshot,
  file_changes.Snapshot.replace_if_unchanged,
  io.save_new,
]

claim before file_changes.snapshot(path, _) {
  any cli.read<Options>(_, _, _, _, _) returned options { path.bytes == options.file.path().bytes }
}

claim before file_changes.Snapshot.replace_if_unchanged(_, path, _, _) {
  any cli.read<Options>(_, _, _, _, _) returned options {
    not (options.print or options.outlook) and path.bytes == options.file.path().bytes
  }
}

claim before io.save_new(path, _, _) {
  any cli.read<Options>(_, _, _, _, _) returned options {
    not (options.print or options.outlook) and any number: Int {
      number >= 1 and path.bytes == rescue_file(options.file.path(), number).bytes
    }
  }
}

// Only the claim uses this, so that a slip in the rescue can't change what's claimed.
fn rescue_file(path: Path, number: Int) -> Path { "{path}.unsaved-{number}" }

pub fn main() -> u8 {
  options = cli.read<Options>("pitch-planner") catch e { return cli.report(e) }
  path = options.file.path()
  file = PlanFile.open(path) catch e {
    return match e {
      io.Error(problem) => io.report(1, "pitch-planner: {problem}")
      plan_json.Damaged(damaged) => io.report(
        1,
        "pitch-planner: that isn't a valid plan: {system.unquoted_line(damaged.reason)}",
      )
    }
  }

  if not (options.print or options.outlook) { return editor.run(file, path) }

  plan = file.plan else return io.report(1, "pitch-planner: {io.error(path, :missing)}")
  printing.run(plan, with_report: options.print, with_outlook: options.outlook)
}
