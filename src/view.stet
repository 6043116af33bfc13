// What the screen shows, and what each key does.
import extra/term_ui as ui
import extra/tui { Style }
import ./app { App, Format, Scope }
import ./elements { symbol }
import ./list_row { Listing, Room, picked }
import ./tall_row { Scroll }
import ./tally { Amount }
import ./wording { any_of, counted, with_commas }

const warning = Style { color: :yellow }
const muted = Style { dim: true }

// The columns that a panel's borders and padding take.
const panel_margins = 4
const scroll_bar_columns = 1

// A narrower window shortens the keys' help, which would otherwise take a third line.
const min_columns_for_full_help = 45

// The molecule's table scrolls if it has more, which leaves room for the sets.
const max_molecule_rows = 6

// What the molecule's table has to leave: 3 lines for the formula, 3 for its own borders and
// heading, 6 for a panel with three sets in it, and 2 for the keys.
const lines_kept_from_table = 14

// The shortest window that the screen is made for.
const min_lines = 10

const molecule_columns = [
  ui.TableColumn { title: "Element", width: :fit },
  ui.TableColumn { title: "Atoms", width: :fit, align: :right },
  ui.TableColumn { title: "Picked set" },
  ui.TableColumn { title: "Functions", width: :fit, align: :right },
]

// The app, and the state that only the screen needs.
pub type Screen {
  pub app: App,
  scroll: Scroll,
  // Whether the last key asked for a printout that can't be made.
  pub readonly is_print_refused: Bool = false,
}

pub fn Screen.new(take app: App) -> Screen { Screen { app, scroll: Scroll.new() } }

// This runs again after every key, so the app only changes inside a handler.
pub fn show(edit screen: Screen) {
  screen.scroll.follow_cursor(screen.app)
  ui.with_size((columns, lines) => {
    formula_panel(edit screen.app, columns)
    table_rows = min(lines - lines_kept_from_table, max_molecule_rows)
    if screen.app.molecule.size > 0 and table_rows > 0 {
      molecule_panel(edit screen.app, table_rows)
    }

    sets_panel(edit screen, columns, lines)
    shortcuts(edit screen, columns)
    status_line(edit screen)
  })
}

fn shortcuts(edit screen: Screen, columns: Size) {
  (next_help, formula_help) = if columns < min_columns_for_full_help {
    ("next", "edit")
  } else {
    ("next element", "formula")
  }

  edit app = screen.app
  if app.molecule.size > 0 and ui.is_pressed(:char('n'), help: next_help) {
    app.set_scope(scope_at((row_of(app.scope) + 1) % (app.molecule.size + 1)))
  }

  if ui.is_pressed(:char('f'), help: formula_help) { ui.focus("formula") }
  if ui.is_pressed(:char('p'), help: "print") { quit_and_print(edit screen, :library) }
  if ui.is_pressed(:char('w'), help: "NWChem") { quit_and_print(edit screen, :nwchem) }
  if ui.is_pressed(:char('q'), help: "quit") { ui.quit() }
}

fn quit_and_print(edit screen: Screen, format: Format) {
  if screen.app.prepare_printout(format) { ui.quit() } else { screen.is_print_refused = true }
}

fn status_line(edit screen: Screen) {
  if screen.is_print_refused {
    ui.label(print_refusal(screen.app), style: warning)

    // The next key dismisses this, and still does its usual job.
    ui.intercept_keys(_ => {
      screen.is_print_refused = false
      false
    })
  } else if ui.has_focus("formula") {
    ui.label(
      "Type a formula, and press Enter to choose among the sets. Ctrl-C quits.",
      style: muted,
    )
  } else {
    ui.key_help()
  }
}

fn print_refusal(app: App) -> Text {
  if app.molecule.is_empty() {
    return "There's nothing to print. Press f, and type a formula."
  }

  unpicked = app.picks.unpicked(app.molecule)
  if unpicked.size > 0 {
    return "Can't print yet: no set is picked for {any_of(unpicked)}."
  }

  "NWChem can't take these counts: they fit neither SPHERICAL nor CARTESIAN."
}

fn formula_panel(edit app: App, columns: Size) {
  (title, long_total) = formula_heading(app, room: columns - panel_margins)
  ui.panel(title, padding: (1, 0), () => {
    var typed = copy app.typed
    is_entered = ui.text_input("formula", edit typed, placeholder: "such as C6H4(OH)2")
    if typed != app.typed { app.set_formula(typed) }
    if is_entered and app.formula_problem is none { ui.focus("sets") }
    if app.formula_problem is some(problem) { ui.text(problem, style: warning) }
    if long_total is some(total) { ui.text(total) }
  })
}

// The molecule's total goes in the title, which is always in view and takes no line from the sets.
// If it doesn't fit there, it's returned separately, to go on one line of its own.
fn formula_heading(app: App, room: Int) -> (Text, Text?) {
  if app.molecule.is_empty() { return ("Formula", none) }
  total = app.picks.total(app.molecule) else return ("Formula", none)
  title = "Formula (total: {counted(total, "function")})"
  if title.size <= room { return (title, none) }

  grouped = with_commas(total)
  ("Formula and total functions", if grouped.size <= room { grouped } else { total.text() })
}

// The molecule's table has a row for all of it, and then one for each element.
fn scope_at(row: Size) -> Scope {
  if row == 0 { :whole_molecule } else { :element(row - 1) }
}

fn row_of(scope: Scope) -> Size {
  if scope is :element(at) { at + 1 } else { 0 }
}

fn molecule_panel(edit app: App, max_rows: Size) {
  rows = app.molecule.size + 1
  ui.panel("Molecule", padding: (1, 0), () => {
    selected = ui.table_list(
      "molecule",
      molecule_columns,
      rows,
      row_of(app.scope),
      height: :fixed(min(rows, max_rows) + 1),
      (row, column) => molecule_cell(app, scope_at(row), column),
    )
    app.set_scope(scope_at(selected))
    if ui.is_pressed(:enter, help: "see its sets") { ui.focus("sets") }
  })
}

fn molecule_cell(app: App, scope: Scope, column: Size) {
  amounts = app.amounts_in(scope)
  total = app.picks.total(amounts)
  match column {
    0 => ui.label(if scope is :element(at) { symbol(app.molecule[at].element) } else { "All" })
    1 => ui.label(with_commas(amounts.sum(amount => i128(amount.atoms))), align: :right)
    2 => ui.label(picked_names(app, amounts), style: if total is none { muted } else { picked })
    else => ui.label(total.map(with_commas) else "", align: :right)
  }
}

fn picked_names(app: App, amounts: [Amount]) -> Text {
  unpicked = app.picks.unpicked(amounts)
  if unpicked.size == amounts.size { return "none yet" }
  if unpicked.size > 0 { return "none yet for {any_of(unpicked)}" }
  app.picks.names_for(amounts).join(" + ")
}

fn sets_panel(edit screen: Screen, columns: Size, lines: Size) {
  rows = screen.app.rows()

  // In the shortest window, a long total leaves the list one line, and a mark may need two.
  is_summary_left_out = lines <= min_lines
    and formula_heading(screen.app, room: columns - panel_margins).1 is not none
    and rows.any(row => row.offer.core_electrons is not none)

  ui.panel("Sets for {scope_name(screen.app)}", height: :fill, padding: (1, 0), () => {
    if not is_summary_left_out {
      ui.label(coverage(screen.app, rows.count(row => row.place is :set)), style: muted)
    }

    ui.with_size((width, height) => {
      room = Room { columns: width - scroll_bar_columns, lines: max(height, 1) }
      sets_list(edit screen, Listing { rows, room })
    })
  })
}

fn sets_list(edit screen: Screen, listing: Listing) {
  edit app = screen.app
  edit scroll = screen.scroll

  // Each handler runs the view once more for a key, so this one is only here when it's needed.
  if ui.has_focus("sets") and tall_row.is_near_cursor(app, listing) {
    ui.intercept_keys(event => {
      is_taken = match event {
        :key(:down, :plain) => scroll.down(app, listing)
        :key(:up, :plain) => scroll.up(edit app, listing)
        else => false
      }

      // The status line won't see a key that's taken here.
      if is_taken { screen.is_print_refused = false }
      is_taken
    })
  }

  cursor =
    ui.list("sets", listing.rows.size, app.cursor, at => scroll.shown_part(app, listing, at).draw())
  app.move_cursor(cursor)
  if ui.is_pressed(:right, help: "open") { app.open_at_cursor() }
  if ui.is_pressed(:left, help: "close") { app.close_at_cursor() }
  if ui.is_pressed(:enter) { app.toggle_at_cursor() }
  if ui.is_pressed(:char(' '), help: "pick") {
    app.pick_at_cursor()
    scroll.show_tick(app, listing)
  }
}

fn scope_name(app: App) -> Text {
  match app.scope {
    :whole_molecule => "the whole molecule"
    :element(at) => "{symbol(app.molecule[at].element)} alone"
  }
}

fn coverage(app: App, offered: Size) -> Text {
  sets = app.library.size.with_noun("set", "sets")
  if app.molecule.is_empty() {
    return "The library has {sets}. Type a formula to compare them."
  }

  if offered == app.library.size { return "{offered} of {sets}, smallest first." }
  absent = app.in_no_set()
  if absent.size > 0 { return "No set has {any_of(absent)}." }
  if offered == 0 {
    return "No one set has every element, so pick a set for each."
  }

  "{offered} of {sets}, smallest first. The rest lack {any_of(app.lacking())}."
}
