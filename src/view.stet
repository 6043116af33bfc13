// What the screen shows, and what each key does.
import extra/term_ui as ui
import extra/tui { Style }
import ./app { App }
import ./elements

const warning = Style { color: :yellow }

// This runs again after every key, so the state only changes inside a handler.
pub fn show(edit app: App) {
  formula_panel(edit app)
  ui.panel("Molecule", height: :fill, padding: (1, 0), () => {
    for amount in app.molecule {
      ui.label("{elements.symbol(amount.element)} × {amount.atoms}")
    }
  })

  if ui.is_pressed(:escape, help: "quit") { ui.quit() }
  ui.key_help()
}

fn formula_panel(edit app: App) {
  ui.panel("Formula", padding: (1, 0), () => {
    var typed = copy app.typed
    _ = ui.text_input("formula", edit typed, placeholder: "such as C6H4(OH)2")
    if typed != app.typed { app.set_formula(typed) }
    if app.formula_problem is some(problem) { ui.text(problem, style: warning) }
  })
}
