// basis-picker LIBRARY [FORMULA]
//
// Shows which of the library's basis sets cover a molecule, and how large each would be, and prints
// the definitions that are picked.
import cli
import io
import screen_io { ScreenIo }
import system
import terminal
import extra/term_ui as ui
import ./app { App }
import ./basis { Library }
import ./library_file
import ./library_format
import ./view

// Picks basis sets for a molecule.
data Options {
  library: cli.File,  // the group's basis sets
  formula: Text?,     // the formula to start with
}

Options is cli.Cli { library as "LIBRARY", formula as "FORMULA" }

// How long the program has to finish after a signal such as SIGTERM.
const time_to_stop = 5s

type Failure { message: LogLine }

fn load(path: Path) -> Library {
  claim if succeeds {
    any io.read(from, _) returned bytes {
      from == path and library_format.describes(bytes.utf8_lossy(), result)
    }
  }

  // An old file's comments may not be UTF-8. A bad byte in a number or a symbol is still refused.
  contents = io.read(path) catch e { fail Failure { message: "can't read the library: {e}" } }
  library_file.parse(contents.utf8_lossy()) catch e {
    fail Failure {
      message: "line {e.line_number} of the library: {system.unquoted_line(e.reason())}",
    }
  }
}

// Takes over the terminal, runs the view until it ends, and then puts the terminal back. The screen
// is drawn on the terminal even if standard output goes to a file.
fn run_on_screen(edit app: App) -> ui.Ending {
  var state = view.Screen.new(app)
  (ending, received) = terminal.take_over_output(() => {
    terminal.full_screen(time_to_stop, screen => with ScreenIo = screen.io() {
      ui.run(edit state, (edit draft, edit provider) => with ui.View = edit provider {
        view.show(edit draft)
      })
    })
  }) catch e {
    fail Failure { message: "can't use the terminal: {e}" }
  }

  app = take state.app

  // If a signal stopped the program, it exits by that signal once main has returned.
  if received is some(signal) { Signals.exit_with_signal(signal) }
  ending
}

fn print_definitions(app: App) {
  claim if succeeds { io.printed() == (app.printout else "") }

  if app.printout is some(definitions) {
    io.write_stdout(definitions) catch e { fail Failure { message: "can't print: {e}" } }
  }
}

fn run(options: Options) -> u8 {
  // The definitions are printed once, and only after the student has quit.
  claim before print_definitions(_) { last run_on_screen returned :quit }
  claim print_definitions.calls.size <= 1
  claim if succeeds and result == 0 { print_definitions returned _ }

  var app = App.new(load(options.library.path()))
  if options.formula is some(typed) { app.set_formula(typed) }
  if run_on_screen(edit app) is :interrupted { return 130 }  // as a shell reports Ctrl-C
  if app.printout is none { return 3 }                       // The student pressed q.

  print_definitions(app)
  0
}

fn main() -> u8 {
  // Once the screen has opened, a script can take 0 to mean that it has the definitions.
  claim result != 0
    or run_on_screen never called
    or any print_definitions(app) returned _ { app.printout is not none }

  options = cli.read<Options>("basis-picker") catch e { return cli.report(e) }
  run(options) catch failure { io.report(1, "basis-picker: {failure.message}") }
}
