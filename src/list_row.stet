// How a row of the list of sets is laid out.
import extra/term_ui as ui
import extra/tui { Run, Style }

pub data ListRow {
  // The indent, and any arrow.
  lead: Text,
  // This is the only part that wraps.
  text: Text,
  style: Style = Style {},
  // The columns to the right of the text.
  margin: Size = 0,
  // The lines that go at the right of the margin.
  sizes: List<List<Run>> = [],
}

pub fn ListRow.draw(self) {
  ui.row(() => {
    ui.row(width: :fill, style: @style, () => {
      ui.label(@lead)
      ui.text(@text, width: :fill)
    })

    ui.column(width: :fixed(@margin), () => {
      for line in @sizes { ui.styled_text(line, wraps: false, align: :right) }
    })
  })
}
