// How a row of the list of sets is laid out, and which part is shown if it's taller than the list.
import unicode
import extra/term_ui as ui
import extra/tui { Run, Style }

const more_above = "… "
const more_below = " …"
const widest_character = 2

// What the list has for its rows, less any scroll bar.
pub data Room { columns: Int, lines: Size } where lines > 0

pub data ListRow {
  // The indent, and any arrow.
  lead: Text,
  // This is the only part that wraps.
  text: Text,
  style: Style = Style {},
  // The columns to the right of the text.
  margin: Size = 0,
  // The lines that go at the right of the margin.
  sizes: List<List<Run>> = [],
}

pub fn ListRow.draw(self) {
  ui.row(() => {
    ui.row(width: :fill, style: @style, () => {
      ui.label(@lead)
      ui.text(@text, width: :fill)
    })

    ui.column(width: :fixed(@margin), () => {
      for line in @sizes { ui.styled_text(line, wraps: false, align: :right) }
    })
  })
}

fn ListRow.text_columns(self, room: Room) -> Int {
  room.columns - unicode.display_width(@lead) - @margin
}

// If the sizes leave the text no room, they go under it, with any mark before the total.
pub fn ListRow.fitted(self, room: Room) -> ListRow {
  if @text_columns(room) >= widest_character { return self }
  ListRow {
    ..self,
    text: ([@text] + @sizes.reversed().map(plain)).join("\n"),
    margin: 0,
    sizes: [],
  }
}

pub fn ListRow.is_tall(self, room: Room) -> Bool {
  wrapped(@text, @text_columns(room)).size > room.lines
}

// These leave room for `more_below`, which goes in the margin if there is one.
pub fn ListRow.lines(self, room: Room) -> List<Text> {
  wrapped(@text, @text_columns(room) - max(unicode.display_width(more_below) - @margin, 0))
}

fn wrapped(text: Str, columns: Int) -> List<Text> {
  var lines = tui.wrap([Run { text }], max(columns, 1))
  for edit line in lines { tui.trim_row_end(edit line) }
  lines.map(plain)
}

fn plain(line: [Run]) -> Text { line.map(run => run.text).join("") }

// Returns the row with just these of its lines, and a mark on each side that has more.
pub fn ListRow.part(self, lines: [Text], first: Size, end: Size) -> ListRow {
  ListRow {
    ..self,
    lead: if first > 0 {
      unicode.pad_start(more_above, unicode.display_width(@lead))
    } else {
      @lead
    },
    text: lines[first..end].join("\n") + if end < lines.size { more_below } else { "" },
    margin: max(@margin - unicode.display_width(more_below), 0),
  }
}

// Returns the first line in view and the one after the last, if `line` is as low as it can be.
pub fn Room.lines_in_view(self, count: Size, line: Size) -> (Size, Size) {
  end = min(max(line + 1, @lines), count)
  (max(end - @lines, 0), end)
}
