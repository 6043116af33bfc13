// What the student has typed. This module knows nothing about the screen.
import ./formula
import ./tally { Amount }

pub type App {
  pub readonly typed: Text = "",
  // This is empty while the formula is blank or has a problem, so no stale answer is ever shown.
  pub readonly molecule: List<Amount> = [],
  pub readonly formula_problem: Text? = none,
}

pub fn App.new() -> App { App {} }

pub fn App.set_formula(edit self, typed: Str) {
  @typed = typed
  @formula_problem = none
  @molecule = formula.parse(typed) catch e {
    @formula_problem = e.message
    []
  }
}
