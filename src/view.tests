// A Session runs the view with no terminal.

// Returns the text on the screen after these keys are typed.
fn screen_after(keys: Str) -> Text {
  var app = App.new(1), session = ui.Session.new((80, 24))
  session.send_keys(keys)
  frame = session.render((edit provider) => with ui.View = edit provider { show(edit app) })
  frame.text()
}

test "the screen shows the time and the place" {
  expect screen_after("").contains("08:55")
  expect screen_after("").contains("On the platform at Saltby")
}

test "Space waits a minute" { expect screen_after("  ").contains("08:57") }
