// These tests run the real main on a fake terminal. Time is simulated, so waiting takes no time.
import sockets { FakeSignals }
import system { FakeDisk, FakeEnv, FakeLog, FakeStdin, FakeStdout }
import unix { FakeTerminal }
import ./heavy { heavy_text }
import ./picker { down }
import ./samples { mixed_text, sample_bytes }

fn disk_with_library() -> FakeDisk {
  var disk = FakeDisk.new()
  disk.files["group.basis"] = copy sample_bytes
  disk
}

with Env = FakeEnv { vars: Map(), arguments: ["group.basis", "H2O"] },
  Fs, Disk = disk_with_library(),
  Log = FakeLog.new(),
  Signals = FakeSignals.new(),
  Stdin = FakeStdin { input: [] },
  Stdout, Console = FakeStdout.new(),
  Terminal = FakeTerminal.new()

fn use_library(contents: [u8], formula: Str = "H2O") {
  Fs.files["group.basis"] = copy contents
  Env.arguments = ["group.basis", formula]
}

// The input ends after these keys, so the program stops even if they don't quit.
fn exit_code_after(keys: Str) -> u8 {
  Stdin.after(1s, keys)
  main()
}

test "q quits, and the terminal is put back" {
  expect exit_code_after("\rq") == 3 and Terminal.mode is :normal
  expect Stdout.out.contains("24 functions")
}

test "q isn't a success, even once a set is picked" {
  expect exit_code_after("\r q") == 3 and Log.lines.is_empty()
}

test "Ctrl-C isn't a success" { expect exit_code_after("\x03") == 130 }

test "the terminal is put back after SIGTERM" {
  run_as_written()  // If the signal were lost, the program would rightly keep running.
  Stdin.stays_open = true
  Signals.after(1s, :term)
  _ = main()
  expect Terminal.mode is :normal and Signals.exit_signal == :term
}

test "it says so if there's no terminal" {
  Terminal.attached = false
  expect main() == 1 and Log.lines.any(line => line.contains("can't use the terminal"))
}

test "a missing library is reported" {
  Fs.files.clear()
  expect main() == 1
  expect Log.lines
    == [`basis-picker: can't read the library: "group.basis": no such file or folder`]
}

test "a mistake in the library is reported with its line, and no screen opens" {
  use_library("BASIS A\nH S\n1 1\nEND")
  expect main() == 1 and Stdout.out.is_empty()
  expect Log.lines
    == ["basis-picker: line 2 of the library: no FUNCTIONS line states the count for S shells"]
}

fn pasted_library(eighth_line: Str) -> Text {
  """
    FUNCTIONS S=1
    BASIS a
    H S
      1.50 1.0
    He S
      1.50 1.0
    H s
      {eighth_line}
    END
    """
}

test "a library with a shell that's pasted twice is refused, whatever the formula" {
  use_library(pasted_library("1.50     1.0  # pasted again"), each("H2", "He", ""))
  expect main() == 1 and Stdout.out.is_empty()
  expect Log.lines == ["basis-picker: line 7 of the library: H already has this S shell, on line 3"]
}

test "it loads once the two shells differ" {
  use_library(pasted_library("1.51 1.0"), "H2")
  expect exit_code_after("\r p") == 0 and Stdout.out.contains("# Functions for H2: 4\n\nBASIS a\n")
}

test "a mistake in an ECP block is refused with its line, whatever the formula" {
  (number, changed) = each(
    (heavy.iodine_nelec, "I nelec 53"),
    (heavy.iodine_ul_row, "2.0 19.45860 -21.8420"),
    (heavy.iodine_ul_row, "2 19.45860"),
    (heavy.iodine_s, "I ul"),
    (heavy.iodine_s, "Au S"),
    (heavy.gold_nelec, "I nelec 28"),
    (heavy.large_nelec, "Au nelec 46\nAu ul"),
  )
  lines = heavy_text.lines()
  damaged = lines[..number - 1] + [changed] + lines[number - 1 + changed.lines().size..]
  use_library(damaged.join("\n"), each("I2", "H2", ""))
  expect main() == 1 and Stdout.out.is_empty()
  expect Log.lines is [reason]
    and reason.starts_with("basis-picker: line {number} of the library: ")
}

const commented_out_core = """
  FUNCTIONS S=1
  BASIS all
  I S
    9000.0 1.0
  END
  #BASIS core
  #I S
  #  0.3 1.0
  #END
  ECP
  I nelec 46
  I ul
    2 1.0 0.0
  END
  """

test "an ECP block whose set is commented out is refused" {
  in_small_letters =
    commented_out_core.replace("#BASIS core", "## basis core").replace("#END", "# end")
  use_library(if each(true, false) { in_small_letters } else { commented_out_core }, "I2")
  expect exit_code_after("\r w") == 1 and Stdout.out.is_empty()
  expect Log.lines
    == ["basis-picker: line 10 of the library: this ECP block's set seems to be commented out"]
}

test "it loads with no potential once the block is commented out too" {
  lines = commented_out_core.lines()
  use_library(lines[..9].join("\n") + "\n#" + lines[9..].join("\n#"), "I2")
  expect exit_code_after("\r w") == 0 and Stdout.out.contains("# Functions for I2: 2\n")
  expect not Stdout.out.contains("ECP")
}

test "other comments above a block leave it to its set" {
  comments = each("#ECP\n#I S\n#  0.3 1.0\n#END", "# Basis and potential from one paper")
  use_library(commented_out_core.replace("#BASIS core\n#I S\n#  0.3 1.0\n#END", comments), "I2")
  expect exit_code_after("\r w") == 0 and Stdout.out.contains("ECP 92")
  expect Stdout.out.ends_with("END\nECP\nI nelec 46\nI ul\n  2 1.0 0.0\nEND\n")
}

test "a comment needn't be UTF-8" {
  use_library(concat(["# Universit".bytes, [0xe4], "t\n".bytes, sample_bytes]))
  expect exit_code_after("\rq") == 3
}

test "p prints the definitions after the screen has closed" {
  expect exit_code_after("\r p") == 0 and Terminal.mode is :normal
  expect Stdout.out.ends_with("0.3803890    0.70011547    0.39195739\nEND\n")
}

test "w prints NWChem's block after the screen has closed" {
  expect exit_code_after("\r w" + each("", "p")) == 0 and Terminal.mode is :normal
  expect Stdout.out.contains("# Functions for H2O: 7\nBASIS \"ao basis\" SPHERICAL\n# H: STO-3G\n")
  expect Stdout.out.ends_with("0.3803890    0.70011547    0.39195739\nEND\n")
  expect Stdout.out.utf8_lossy().count("BASIS") == 1
}

test "q isn't a success after w has been refused" {
  use_library(mixed_text, each("Fe", "LiH"))
  expect exit_code_after("\r wq") == 3 and not Stdout.out.contains("BASIS")
}

test "quitting prints no definitions" {
  _ = exit_code_after(each("\r q", "\r \x03", "\r "))
  expect Stdout.out.contains("STO-3G") and not Stdout.out.contains("BASIS")
}

test "keys that come after p don't change what's printed" {
  expect exit_code_after("\r p{down} fC\r p") == 0
  expect Stdout.out.contains("# Functions for H2O: 7\n\nBASIS STO-3G\n")
  expect Stdout.out.utf8_lossy().count("BASIS") == 1
}

test "output that's lost is reported" {
  var app = App.new(load("group.basis"))
  app.set_formula("H2")
  app.pick_at_cursor()
  expect app.prepare_printout(:library)
  Stdout.lost = true
  expect print_definitions(app) fails Failure { .. }
}

test "a wrong command line exits with 2" {
  Env.arguments = []
  expect main() == 2
}
