// A Session runs the view with no terminal.

// Returns the text on the screen after these keys are typed.
fn screen_after(keys: Str) -> Text {
  var app = App.new(), session = ui.Session.new((80, 24))
  session.send_keys(keys)
  frame = session.render((edit provider) => with ui.View = edit provider { show(edit app) })
  frame.text()
}

test "the atoms are counted as the formula is typed" {
  expect screen_after("Ca(OH)2").contains("H × 2")
}

test "a formula with a mistake shows the reason, and no atoms" {
  screen = screen_after("Ca(OH")
  expect screen.contains("The ( isn't closed.") and not screen.contains("Ca × 1")
}
