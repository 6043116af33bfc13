import ./samples { sample_library }

test "a printout doesn't outlive a new pick or a new formula" {
  var app = App.new(sample_library())
  app.set_formula("H2O")
  app.pick_at_cursor()
  expect app.prepare_printout(each(Format.all)) and app.printout is not none

  app.move_cursor(1)
  if each(true, false) { app.pick_at_cursor() } else { app.set_formula("H2O2") }
  expect app.printout is none
}
