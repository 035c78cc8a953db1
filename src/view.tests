// A Session runs the view with no terminal.

// Returns the text on the screen after these keys are typed.
fn screen_after(keys: Str) -> Text {
  var app = App.new(), session = ui.Session.new((40, 10))
  session.send_keys(keys)
  frame = session.render((edit provider) => with ui.View = edit provider { show(edit app) })
  frame.text()
}

test "the screen shows the field and the keys" {
  expect screen_after("").contains("180 x 120 m") and screen_after("").contains("####")
  expect screen_after("").contains("quit")
}

test "z zooms in until the boundary is out of sight, and then out again" {
  expect not screen_after("zz").contains("#") and screen_after("zzz") == screen_after("")
}
