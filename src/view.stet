// What the screen shows, and what each key does.
import extra/term_ui as ui
import extra/tui { Style }
import ./app { App }
import ./elements
import ./ranking { Offer }
import ./tally { Amount }

const warning = Style { color: :yellow }
const muted = Style { dim: true }
const bar_columns = 20

// This runs again after every key, so the state only changes inside a handler.
pub fn show(edit app: App) {
  formula_panel(edit app)
  sets_panel(edit app)
  if ui.is_pressed(:char('f'), help: "formula") { ui.focus("formula") }
  if ui.is_pressed(:char('q'), help: "quit") { ui.quit() }
  ui.key_help()
}

fn formula_panel(edit app: App) {
  ui.panel("Formula", padding: (1, 0), () => {
    var typed = copy app.typed
    is_entered = ui.text_input("formula", edit typed, placeholder: "such as C6H4(OH)2")
    if typed != app.typed { app.set_formula(typed) }
    if is_entered and app.formula_problem is none { ui.focus("sets") }
    if app.formula_problem is some(problem) { ui.text(problem, style: warning) }
  })
}

fn sets_panel(edit app: App) {
  offers = app.offers()
  largest = offers.last()?.functions else 0
  ui.panel("Sets for the whole molecule", height: :fill, padding: (1, 0), () => {
    ui.label(coverage(app, offers.size), style: muted)
    app.move_cursor(
      ui.list("sets", offers.size, app.cursor, row => offer_row(offers[row], largest))
    )
  })
}

fn coverage(app: App, offered: Size) -> Text {
  sets = app.library.size.with_noun("set", "sets")
  if app.molecule.is_empty() {
    return "The library has {sets}. Type a formula to compare them."
  }

  if offered == app.library.size { return "{offered} of {sets}, smallest first." }
  if offered == 0 { return "Every set lacks {any_of(app.lacking())}." }
  "{offered} of {sets}, smallest first. The rest lack {any_of(app.lacking())}."
}

fn any_of(amounts: [Amount]) -> Text {
  amounts.map(amount => elements.symbol(amount.element)).join(" or ")
}

fn offer_row(offer: Offer, largest: i128) {
  ui.row(gap: 2, () => {
    ui.label(offer.set.name, width: :fill)
    ui.label(counted(offer.functions, "function"))
    ui.label(
      bar(offer.functions, largest),
      style: Style { color: :cyan },
      width: :fixed(bar_columns),
    )
  })
}

// Rounds up, so that the smallest set still has a bar.
fn bar(functions: i128, largest: i128) -> Text {
  columns = functions.mul_div(bar_columns, largest, :up) else panic("every offer has a function")
  "■".repeat(Int(columns))
}

fn counted(count: i128, noun: Str) -> Text {
  "{count.text().with_commas()} {noun}{if count == 1 { "" } else { "s" }}"
}
