// Runs the whole interface with no terminal, for the tests of each screen.
import extra/term_ui as ui
import ./app { App }
import ./plan { Plan }
import ./samples { example_club }
import ./view

pub const up = "\x1b[A"
pub const down = "\x1b[B"
pub const right = "\x1b[C"
pub const shift_right = "\x1b[1;2C"
pub const shift_tab = "\x1b[Z"
pub const end = "\x1b[F"
pub const clear = "\x15"  // Ctrl-U
pub const escape = "\x1b"

pub data Outcome { app: App, screen: Text }

// The keys are pressed one by one, so Esc and then a letter isn't Alt.
pub fn after_keys(plan: Plan, keys: Str) -> Outcome {
  var app = App { plan }, session = ui.Session.new((80, 24))
  session.send_keys(keys, uses_alt: false)
  frame = session.render((edit provider) => with ui.View = edit provider { view.show(edit app) })
  Outcome { app, screen: frame.text() }
}

pub fn club_after(keys: Str) -> Plan { after_keys(example_club(), keys).app.plan }

// As usual, and Layout 2 with this season's shifts, which is showing.
pub fn club_with_shifted_copy() -> Plan { club_after("no\r") }

// Post A stands a metre past the end of First XI's margin.
pub fn club_with_post_by_the_goal() -> Plan { club_after(set_post_a("110, 40")) }

// The keys that give the selected pitch these bookings.
pub fn book(bookings: Str) -> Text { "e\t{clear}{bookings}\r" }

// The keys that move post A.
pub fn set_post_a(place: Str) -> Text { "c\t\t{clear}{place}\r" }

// The keys that set how many seasons the outlook covers.
pub fn set_seasons(count: Int) -> Text { "c{"\t".repeat(8)}{clear}{count}\r" }
