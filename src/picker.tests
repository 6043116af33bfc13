// Runs the view with no terminal, and reads what it draws. Every test of the screen uses this.
import extra/term_ui as ui
import extra/tui
import ./app { App }
import ./basis { Library }
import ./library_file
import ./samples { sample_library }
import ./view

pub const up = "\x1b[A"
pub const down = "\x1b[B"
pub const right = "\x1b[C"
pub const left = "\x1b[D"
pub const home = "\x1b[H"
pub const end_key = "\x1b[F"
pub const page_up = "\x1b[5~"
pub const page_down = "\x1b[6~"
pub const shift_tab = "\x1b[Z"
pub const backspace = "\x7f"

// The frame is the one that was drawn after the last keys.
pub type Picker { pub readonly state: view.Screen, pub session: ui.Session, frame: tui.Frame }

// Starts the picker on sample.basis, and presses the keys.
pub fn after(keys: Str, columns: Int = 80, lines: Int = 24) -> Picker {
  start(sample_library(), keys, (columns, lines))
}

pub fn after_in(library: Str, keys: Str, columns: Int = 80, lines: Int = 24) -> Picker {
  start(library_file.parse(library), keys, (columns, lines))
}

fn start(library: Library, keys: Str, size: (Int, Int)) -> Picker {
  var picker = Picker {
    state: view.Screen.new(App.new(library)),
    session: ui.Session.new(size),
    frame: tui.Frame.new(size),
  }

  picker.press(keys)
  picker
}

pub fn Picker.press(edit self, keys: Str) {
  @session.send_keys(keys)
  @frame =
    @session.render((edit provider) => with ui.View = edit provider { view.show(edit @state) })
}

pub fn Picker.app(self) -> edit App { @state.app }

pub fn Picker.has_quit(self) -> Bool { @session.has_quit() }

// The whole screen, just as it's drawn.
pub fn Picker.text(self) -> Text { @frame.text() }

// Drops the borders, the scroll bar, the bars and the spaces that line things up.
fn tidy(line: Str) -> Text {
  line.replace("│", " ").replace("┃", " ").replace("■", "").words().list().join(" ")
}

// Returns whether these lines are on the screen, one straight after another.
pub fn Picker.shows(self, lines: [Str]) -> Bool {
  screen = @text().lines().map(tidy).join("\n")
  "\n{screen}\n".contains("\n{lines.join("\n")}\n")
}

// Returns the position of the line that has a panel's title.
pub fn Picker.title_line(self, title: Str) -> Int {
  @text().lines().find_where(line => line.contains(" {title} "))
    else panic("there's no {title} panel")
}

// Returns the lines inside a panel that aren't blank.
pub fn Picker.panel(self, title: Str) -> List<Text> {
  screen = @text()
  below = screen.lines()[@title_line(title) + 1..]
  below[..below.find_where(line => not line.starts_with("│")) else below.size].map(tidy)
    .filter(line => line.size > 0)
}

// Returns the lines of the list of sets, without the summary above it.
pub fn Picker.set_lines(self) -> List<Text> {
  @panel("Sets for").filter(line => not line.contains("smallest first"))
}

// Returns the words of the cursor's row that are in view.
pub fn Picker.cursor_row(self) -> Text { ui.highlighted_text(@frame).words().list().join(" ") }

pub fn Picker.row_after(edit self, keys: Str) -> Text {
  @press(keys)
  @cursor_row()
}
