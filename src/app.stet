// What the student has typed, and what she's offered. This module knows nothing about the screen.
import ./basis { Library }
import ./formula
import ./ranking { Offer }
import ./tally { Amount }

pub type App {
  pub readonly library: Library,
  pub readonly typed: Text = "",
  // This is empty while the formula is blank or has a problem, so no stale answer is ever shown.
  pub readonly molecule: List<Amount> = [],
  pub readonly formula_problem: Text? = none,
  // A position in `offers`.
  pub readonly cursor: Size = 0,
}

pub fn App.new(take library: Library) -> App { App { library } }

pub fn App.set_formula(edit self, typed: Str) {
  @typed = typed
  @formula_problem = none
  @molecule = formula.parse(typed) catch e {
    @formula_problem = e.message
    []
  }

  @cursor = 0
}

pub fn App.offers(self) -> List<Offer> {
  if @molecule.is_empty() { [] } else { ranking.offers(@library, @molecule) }
}

// The elements that keep some set from being offered.
pub fn App.lacking(self) -> List<Amount> {
  @molecule.filter(amount => @library.any(set => not set.defines(amount.element)))
}

pub fn App.move_cursor(edit self, row: Size) { @cursor = row }
