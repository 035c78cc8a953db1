// Runs the whole interface with no terminal, for the tests of each screen.
import extra/term_ui as ui
import ./app { App }
import ./plan { Plan }
import ./samples { example_club }
import ./view

pub const up = "\x1b[A"
pub const down = "\x1b[B"
pub const right = "\x1b[C"
pub const shift_right = "\x1b[1;2C"
pub const shift_tab = "\x1b[Z"
pub const end = "\x1b[F"
pub const clear = "\x15"  // Ctrl-U
pub const escape = "\x1b"

pub data Outcome { app: App, screen: Text }

// The keys are pressed one by one, so Esc and then a letter isn't Alt.
pub fn after_keys(plan: Plan, keys: Str) -> Outcome {
  var app = App { plan }, session = ui.Session.new((80, 24))
  session.send_keys(keys, uses_alt: false)
  frame = session.render((edit provider) => with ui.View = edit provider { view.show(edit app) })
  Outcome { app, screen: frame.text() }
}

pub fn club_after(keys: Str) -> Plan { after_keys(example_club(), keys).app.plan }

// The keys that set how many seasons the outlook covers.
pub fn set_seasons(count: Int) -> Text { "c{"\t".repeat(8)}{clear}{count}\r" }
