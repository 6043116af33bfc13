// A row that's taller than the list: which part of it is shown, and how the keys go through it.
import unicode
import extra/tui { Run }
import ./app { App, Scope }
import ./list_row { ListRow, Listing, Room, plain, tick }

const more_above = "… "
const more_below = " …"

// Where the cursor is. Another formula or scope has other rows, even at the same position.
type Spot { typed: Text = "", scope: Scope = :whole_molecule, cursor: Size = 0 }

// The line of the cursor's row to keep in view. It's shown as low in the list as it can be.
pub type Scroll { spot: Spot = Spot {}, line: Size = 0 }

// Some of a row's lines, including both `first` and `last`.
type Span { first: Size, last: Size }

fn spot_in(app: App) -> Spot {
  Spot { typed: app.typed, scope: app.scope, cursor: app.cursor }
}

pub fn Scroll.new() -> Scroll { Scroll {} }

// Once the cursor has moved, its row is shown from the start.
pub fn Scroll.follow_cursor(edit self, app: App) {
  if @spot != spot_in(app) { @show_line(app, 0) }
}

fn Scroll.show_line(edit self, app: App, line: Size) { (@spot, @line) = (spot_in(app), line) }

fn Scroll.in_view(self, line_count: Size, room: Room) -> Span {
  last = min(max(@line, room.lines - 1), line_count - 1)
  Span { first: max(last - room.lines + 1, 0), last }
}

// Returns what to draw of a row, which is all of it unless it's tall. Away from the cursor a tall
// row takes one line, so that the list's edge never hides its mark.
pub fn Scroll.shown_part(self, app: App, listing: Listing, at: Size) -> ListRow {
  row = listing.row(app, at)
  if not is_tall(row, listing.room) { return row }
  lines = lines_of(row, listing.room)
  span = if at == app.cursor {
    @in_view(lines.size, listing.room)
  } else {
    Span { first: 0, last: 0 }
  }

  marked_part(row, lines, span)
}

// Whether `down` or `up` could have anything to do.
pub fn is_near_cursor(app: App, listing: Listing) -> Bool {
  [app.cursor - 1, app.cursor].any(at => tall_line_count(app, listing, at) is not none)
}

// This and `up` bring one more line into view, or return false to leave the key to the list.
pub fn Scroll.down(edit self, app: App, listing: Listing) -> Bool {
  count = tall_line_count(app, listing, app.cursor) else return false
  span = @in_view(count, listing.room)
  if span.last == count - 1 { return false }
  @show_line(app, span.last + 1)
  true
}

pub fn Scroll.up(edit self, edit app: App, listing: Listing) -> Bool {
  if tall_line_count(app, listing, app.cursor) is some(count) {
    span = @in_view(count, listing.room)
    if span.first > 0 {
      @show_line(app, span.last - 1)
      return true
    }
  }

  // A tall row is entered at its end, so that Up goes through all of it.
  count_above = tall_line_count(app, listing, app.cursor - 1) else return false
  app.move_cursor(app.cursor - 1)
  @show_line(app, count_above - 1)
  true
}

// This is done even for a row that fits, since the new total may take a line from the list.
pub fn Scroll.show_tick(edit self, app: App, listing: Listing) {
  if listing.rows.is_empty() { return }
  lines = lines_of(listing.row(app, app.cursor), listing.room)
  if lines.find_last_where(line => line.ends_with(tick)) is some(line) { @show_line(app, line) }
}

// Returns none unless there's a row here that's too tall for the list.
fn tall_line_count(app: App, listing: Listing, at: Int) -> Size? {
  if not 0 <= at < listing.rows.size { return none }
  row = listing.row(app, at)
  if is_tall(row, listing.room) { lines_of(row, listing.room).size } else { none }
}

fn is_tall(row: ListRow, room: Room) -> Bool {
  wrapped(row.text, row.text_columns(room)).size > room.lines
}

// These leave room for `more_below`, which goes in the margin if there is one.
fn lines_of(row: ListRow, room: Room) -> List<Text> {
  wrapped(row.text, row.text_columns(room) - max(unicode.display_width(more_below) - row.margin, 0))
}

fn wrapped(text: Str, columns: Int) -> List<Text> {
  var lines = tui.wrap([Run { text }], max(columns, 1))
  for edit line in lines { tui.trim_row_end(edit line) }
  lines.map(plain)
}

// Returns the row with just these of its lines, and a mark on each side that has more.
fn marked_part(row: ListRow, lines: [Text], span: Span) -> ListRow {
  shown = lines[span.first..span.last + 1].join("\n")
  ListRow {
    ..row,
    lead: if span.first > 0 {
      unicode.pad_start(more_above, unicode.display_width(row.lead))
    } else {
      row.lead
    },
    text: if span.last < lines.size - 1 { shown + more_below } else { shown },
    margin: max(row.margin - unicode.display_width(more_below), 0),
  }
}
