// What a row of the list of sets says, and how it's laid out.
import unicode
import extra/term_ui as ui
import extra/tui { Run, Style }
import ./app { App }
import ./basis { Shell }
import ./elements { symbol }
import ./outline { Row }
import ./ranking
import ./wording { counted, with_commas }

pub const picked = Style { color: :green, bold: true }
pub const tick = "✓"
const bar_style = Style { color: :cyan }
const mark_style = Style { color: :magenta }
const bar_columns = 20
const gap_columns = 2
const widest_character = 2

// A narrower list leaves out the details, so that the names have room. This is what the list has in
// a window of 74 columns.
const min_columns_for_details = 69

// What the list has for its rows, less any scroll bar.
pub data Room { columns: Int, lines: Size } where lines > 0

pub data Listing { rows: [Row], room: Room }

// What a row says, before it's laid out.
type Content {
  // The indent, and any arrow.
  lead: Text,
  // This is the only part that wraps.
  text: Text,
  is_picked: Bool = false,
  // A set's ECP mark.
  mark: Run? = none,
  size: Run? = none,
  // A bar or a count per atom, which comes after the size.
  detail: Text? = none,
  // The columns to leave at the right of a row that has no size.
  margin: Size = 0,
}

// A row as it's drawn.
pub data ListRow {
  lead: Text,
  text: Text,
  style: Style,
  // The columns to the right of the text.
  margin: Size,
  // The lines that go at the right of the margin.
  sizes: List<List<Run>>,
}

pub fn Listing.row(self, app: App, at: Size) -> ListRow { @content(app, @rows[at]).laid_out(@room) }

fn Listing.content(self, app: App, row: Row) -> Content {
  is_wide = @room.columns >= min_columns_for_details
  (offer, set) = (row.offer, row.offer.set)
  amounts = app.amounts_under(row.place)
  lead = "  ".repeat(row.place.depth()) + if app.outline.is_open(row) { "▾ " } else { "▸ " }

  match row.place {
    :set => {
      largest = @rows[@rows.size - 1].offer.functions
      Content {
        lead,
        text: set.name,
        is_picked: app.picks.is_picked(set, amounts),
        mark: offer.core_electrons.map(ecp_mark),
        size: Run { text: counted(offer.functions, "function") },
        detail: if is_wide { bar(offer.functions, largest) } else { none },
      }
    }
    :element(element) => {
      shells = set.shells[element].sum(shell => shell.contractions).with_noun("shell", "shells")
      Content {
        lead,
        text: "{symbol(element)}: {shells}",
        is_picked: app.picks.is_picked(set, amounts),
        size: Run { text: counted(ranking.total_functions(set, amounts), "function") },
        detail: if is_wide { per_atom(set.functions_per_atom(element)) } else { none },
      }
    }
    :shell(element, at) => {
      shell = set.shells[element][at]
      size = per_atom(shell.functions())
      Content {
        lead,
        text: shell_title(shell),
        size: if is_wide { in_detail_column(size) } else { Run { text: size, style: bar_style } },
      }
    }
    :primitive(element, shell, at) =>
      numbers(set.shells[element][shell].rows[at], indent: 4, margin: 4)
    :potential(element) => {
      electrons = counted(set.potentials[element].electrons, "electron")
      Content { lead, text: "ECP: {electrons} per atom" }
    }
    :channel(element, at) => {
      channel = set.potentials[element].channels[at]
      Content { lead, text: "{channel.name} channel of {counted(channel.rows.size, "row")}" }
    }
    // This is a level deeper than a shell's row, and has no margin on the right to make up for it.
    :term(element, channel, at) =>
      numbers(set.potentials[element].channels[channel].rows[at], indent: 6, margin: 0)
  }
}

fn ecp_mark(electrons: i128) -> Run {
  Run { text: "ECP {with_commas(electrons)}", style: mark_style }
}

fn per_atom(functions: i128) -> Text { "{with_commas(functions)} per atom" }

fn shell_title(shell: Shell) -> Text {
  primitives = shell.rows.size.with_noun("primitive", "primitives")
  if shell.contractions == 1 { return "{shell.kind} shell of {primitives}" }
  "{shell.contractions} {shell.kind} shells on {primitives}"
}

// Rounds up, so that the smallest set still has a bar.
fn bar(functions: i128, largest: i128) -> Text {
  columns = functions.mul_div(bar_columns, largest, :up) else panic("every offer has a function")
  "■".repeat(Int(columns))
}

// The row has to have plain spaces, or it may wrap inside a number.
fn numbers(row: Str, indent: Size, margin: Size) -> Content {
  Content { lead: " ".repeat(indent), text: row.replace("\t", "  "), margin }
}

// Decides where the size and the mark go. The text wraps in the room that they leave, since names
// often differ only at their ends.
fn Content.laid_out(self, room: Room) -> ListRow {
  row = match (@size, @mark) {
    (none, _) => @with_sizes([])
    (some(size), none) => @with_sizes([[size]])
    // The mark goes before the size if the text then fits on one line, and otherwise under the
    // size. It's never the wider of the two, so there it takes no room from the text.
    (some(size), some(mark)) => {
      one_line = @with_sizes([[mark, gap(), size]])
      fits = unicode.display_width(one_line.text) <= one_line.text_columns(room)
      if fits { one_line } else { @with_sizes([[size], [mark]]) }
    }
  }

  // If they leave the text no room at all, they go under it, with the mark before the size again.
  if row.text_columns(room) >= widest_character { return row }
  text = ([row.text] + row.sizes.reversed().map(plain)).join("\n")
  ListRow { ..row, text, margin: 0, sizes: [] }
}

fn Content.with_sizes(self, take sizes: List<List<Run>>) -> ListRow {
  // The detail goes after the first line, and a blank of its width after any other.
  if @detail is some(detail) {
    for at in 0..sizes.size {
      sizes[at].extend([gap(), in_detail_column(if at == 0 { detail } else { "" })])
    }
  }

  // A soft hyphen is drawn in a column, but wrapping leaves it none.
  text = @text.replace("\u{ad}", "-")
  ListRow {
    lead: @lead,
    text: if @is_picked { "{text} {tick}" } else { text },
    style: if @is_picked { picked } else { Style {} },
    margin: if sizes.first() is some(first) { gap_columns + tui.row_width(first) } else { @margin },
    sizes,
  }
}

fn gap() -> Run { Run { text: " ".repeat(gap_columns) } }

fn in_detail_column(text: Str) -> Run {
  Run { text: unicode.fit(text, bar_columns), style: bar_style }
}

pub fn ListRow.text_columns(self, room: Room) -> Int {
  room.columns - unicode.display_width(@lead) - @margin
}

pub fn ListRow.draw(self) {
  ui.row(() => {
    ui.row(width: :fill, style: @style, () => {
      ui.label(@lead)
      ui.text(@text, width: :fill)
    })

    ui.column(width: :fixed(@margin), () => {
      for line in @sizes { ui.styled_text(line, wraps: false, align: :right) }
    })
  })
}

pub fn plain(line: [Run]) -> Text { line.map(run => run.text).join("") }
