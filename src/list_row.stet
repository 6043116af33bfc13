// How a row of the list of sets is laid out, and which part is shown if it's taller than the list.
import unicode
import extra/term_ui as ui
import extra/tui { Run, Style }
import ./app { App }
import ./basis { Shell }
import ./elements { symbol }
import ./outline { Row }
import ./ranking { Offer }
import ./wording { counted, with_commas }

pub const picked = Style { color: :green, bold: true }
pub const tick = "✓"
const bar_style = Style { color: :cyan }
const mark_style = Style { color: :magenta }
const bar_columns = 20

// The columns that a panel's borders and padding take.
pub const panel_margins = 4

// The columns before a set's name, between the parts of a row, and for the list's scroll bar.
const arrow_columns = 2
const gap_columns = 2
pub const scroll_bar_columns = 1

// A narrower window leaves out the bars, so that the names have room.
const min_columns_for_bars = 74

const more_above = "… "
const more_below = " …"
const widest_character = 2

// What the list has for its rows, less any scroll bar.
pub data Room { columns: Int, lines: Size } where lines > 0

pub data ListRow {
  // The indent, and any arrow.
  lead: Text,
  // This is the only part that wraps.
  text: Text,
  style: Style = Style {},
  // The columns to the right of the text.
  margin: Size = 0,
  // The lines that go at the right of the margin.
  sizes: List<List<Run>> = [],
}

pub data Listing { rows: [Row], window_columns: Size, room: Room }

pub fn Listing.row(self, app: App, at: Size) -> ListRow {
  largest = @rows[@rows.size - 1].offer.functions
  tree_row(app, @rows[at], largest, @window_columns).fitted(@room)
}

// Returns none unless there's a row here that's too tall for the list.
pub fn Listing.tall_line_count(self, app: App, at: Int) -> Size? {
  if not 0 <= at < @rows.size { return none }
  row = @row(app, at)
  if row.is_tall(@room) { row.lines(@room).size } else { none }
}

fn tree_row(app: App, row: Row, largest: i128, columns: Size) -> ListRow {
  is_wide = columns >= min_columns_for_bars
  set = row.offer.set
  amounts = app.amounts_under(row.place)
  is_picked = app.picks.is_picked(set, amounts)
  lead = "  ".repeat(row.place.depth()) + if app.outline.is_open(row) { "▾ " } else { "▸ " }

  match row.place {
    :set => {
      sizes =
        offer_sizes(row.offer, room: room_after(ticked(set.name, is_picked), columns, is_wide))
      titled_row(
        lead,
        set.name,
        is_picked,
        if is_wide { with_detail(sizes, bar(row.offer.functions, largest)) } else { sizes },
      )
    }
    :element(element) => {
      shells = set.shells[element].sum(shell => shell.contractions).with_noun("shell", "shells")
      sizes: List<List<Run>> = [
        [Run { text: counted(ranking.total_functions(set, amounts), "function") }],
      ]
      per_atom = "{with_commas(set.functions_per_atom(element))} per atom"
      titled_row(
        lead,
        "{symbol(element)}: {shells}",
        is_picked,
        if is_wide { with_detail(sizes, per_atom) } else { sizes },
      )
    }
    :shell(element, at) => {
      shell = set.shells[element][at]
      size = "{with_commas(shell.functions())} per atom"
      titled_row(lead, shell_title(shell), false, [
        [if is_wide { detail(size) } else { Run { text: size, style: bar_style } }],
      ])
    }
    :primitive(element, shell, at) =>
      numbers_row(set.shells[element][shell].rows[at], indent: 4, margin: 4)
    :potential(element) => {
      electrons = counted(set.potentials[element].electrons, "electron")
      ListRow { lead, text: "ECP: {electrons} per atom" }
    }
    :channel(element, at) => {
      channel = set.potentials[element].channels[at]
      ListRow { lead, text: "{channel.name} channel of {counted(channel.rows.size, "row")}" }
    }
    // This is a level deeper than a shell's row, and has no margin on the right to make up for it.
    :term(element, channel, at) =>
      numbers_row(set.potentials[element].channels[channel].rows[at], indent: 6, margin: 0)
  }
}

// Returns the columns that a set's row has for its sizes, if its title is to stay on one line.
fn room_after(title: Str, columns: Size, is_wide: Bool) -> Int {
  margins = panel_margins + scroll_bar_columns + arrow_columns + gap_columns
  columns
    - margins
    - unicode.display_width(title)
    - if is_wide { gap_columns + bar_columns } else { 0 }
}

// Where there's no room beside the total, the mark goes under it. It's never the wider of the two,
// so there it takes no room from the name.
fn offer_sizes(offer: Offer, room: Int) -> List<List<Run>> {
  total = Run { text: counted(offer.functions, "function") }
  electrons = offer.core_electrons else return [[total]]
  mark = Run { text: "ECP {with_commas(electrons)}", style: mark_style }
  beside: List<Run> = [mark, gap(), total]
  if tui.row_width(beside) <= room { [beside] } else { [[total], [mark]] }
}

// The row has to have plain spaces, or it may wrap inside a number.
fn numbers_row(row: Str, indent: Size, margin: Size) -> ListRow {
  ListRow { lead: " ".repeat(indent), text: row.replace("\t", "  "), margin }
}

fn shell_title(shell: Shell) -> Text {
  primitives = shell.rows.size.with_noun("primitive", "primitives")
  if shell.contractions == 1 { return "{shell.kind} shell of {primitives}" }
  "{shell.contractions} {shell.kind} shells on {primitives}"
}

// The title wraps in the room that the sizes leave, since names often differ only at their ends.
fn titled_row(lead: Str, title: Str, is_picked: Bool, sizes: [List<Run>]) -> ListRow {
  ListRow {
    lead,
    // A soft hyphen is drawn in a column, but wrapping leaves it none.
    text: ticked(title, is_picked).replace("\u{ad}", "-"),
    style: if is_picked { picked } else { Style {} },
    margin: gap_columns + tui.row_width(sizes[0]),
    sizes,
  }
}

fn ticked(title: Str, is_picked: Bool) -> Text {
  if is_picked { "{title} {tick}" } else { title }
}

fn gap() -> Run { Run { text: " ".repeat(gap_columns) } }

fn detail(text: Str) -> Run {
  Run { text: unicode.fit(text, bar_columns), style: bar_style }
}

// The detail goes after the first line of the sizes, and a blank of its width after any other.
fn with_detail(sizes: [List<Run>], text: Str) -> List<List<Run>> {
  List.filled_by(sizes.size, at => sizes[at] + [gap(), detail(if at == 0 { text } else { "" })])
}

// Rounds up, so that the smallest set still has a bar.
fn bar(functions: i128, largest: i128) -> Text {
  columns = functions.mul_div(bar_columns, largest, :up) else panic("every offer has a function")
  "■".repeat(Int(columns))
}

pub fn ListRow.draw(self) {
  ui.row(() => {
    ui.row(width: :fill, style: @style, () => {
      ui.label(@lead)
      ui.text(@text, width: :fill)
    })

    ui.column(width: :fixed(@margin), () => {
      for line in @sizes { ui.styled_text(line, wraps: false, align: :right) }
    })
  })
}

fn ListRow.text_columns(self, room: Room) -> Int {
  room.columns - unicode.display_width(@lead) - @margin
}

// If the sizes leave the text no room, they go under it, with any mark before the total.
pub fn ListRow.fitted(self, room: Room) -> ListRow {
  if @text_columns(room) >= widest_character { return self }
  ListRow {
    ..self,
    text: ([@text] + @sizes.reversed().map(plain)).join("\n"),
    margin: 0,
    sizes: [],
  }
}

pub fn ListRow.is_tall(self, room: Room) -> Bool {
  wrapped(@text, @text_columns(room)).size > room.lines
}

// These leave room for `more_below`, which goes in the margin if there is one.
pub fn ListRow.lines(self, room: Room) -> List<Text> {
  wrapped(@text, @text_columns(room) - max(unicode.display_width(more_below) - @margin, 0))
}

fn wrapped(text: Str, columns: Int) -> List<Text> {
  var lines = tui.wrap([Run { text }], max(columns, 1))
  for edit line in lines { tui.trim_row_end(edit line) }
  lines.map(plain)
}

fn plain(line: [Run]) -> Text { line.map(run => run.text).join("") }

// Returns the row with just these of its lines, and a mark on each side that has more.
pub fn ListRow.part(self, lines: [Text], first: Size, end: Size) -> ListRow {
  ListRow {
    ..self,
    lead: if first > 0 {
      unicode.pad_start(more_above, unicode.display_width(@lead))
    } else {
      @lead
    },
    text: lines[first..end].join("\n") + if end < lines.size { more_below } else { "" },
    margin: max(@margin - unicode.display_width(more_below), 0),
  }
}

// Returns the first line in view and the one after the last, if `line` is as low as it can be.
pub fn Room.lines_in_view(self, count: Size, line: Size) -> (Size, Size) {
  end = min(max(line + 1, @lines), count)
  (max(end - @lines, 0), end)
}
