// Checks that the panels share any window so that the cursor, the keys and the total are in view.
// What's inside a row of the list is checked in list_row.tests and tall_row.tests.
import ./basis
import ./drawn_rows { Columns, ElementCount }
import ./elements
import ./picker { Picker, after, after_in, down, end_key, right, shift_tab }

type Lines = Int where 10 <= it <= 30
type Window { columns: Columns, lines: Lines }

type Move = down | last | open | pick | next_element | resize(Window) | resize_from_above(Window)
type Moves = List<Move> where it.size <= 20

fn make(move: Move, edit picker: Picker) {
  keys = match move {
    :down => down
    :last => end_key
    :open => right
    :pick => " "
    :next_element => "n"
    :resize(size) => {
      picker.session.resize((size.columns, size.lines))
      ""
    }
    // The focus is in the panel above, which may not have room in the new window.
    :resize_from_above(size) => {
      picker.press(shift_tab)
      picker.session.resize((size.columns, size.lines))
      picker.press("")
      "\r"
    }
  }

  picker.press(keys)
}

// What a small window leaves out

test "the molecule's table needs 15 lines, and the bars and counts per atom need 74 columns" {
  small = after("H2O\r{right}", 73, 14).text()
  expect small.contains("▸ H: 1 shell")
  expect ["Molecule", "■", "per atom"].all(part => not small.contains(part))

  large = after("H2O\r{right}", 74, 15).text().lines()
  expect large.any(line => line.starts_with("│ All "))
  expect large.any(line => line.contains("STO-3G") and line.contains("■"))
  expect large.any(line => line.contains("▸ H: 1 shell") and line.contains("1 per atom"))
}

test "a screen of any size can be drawn" (columns: u8, lines: u8) {
  _ = after("CO\r {right}{down}{right}{down}{right}", columns, lines)
}

// The cursor and the keys

fn library_of(symbols: [Str]) -> Text {
  shells = symbols.map(symbol => "{symbol} S\n7.5 1\n").join("")
  potentials = symbols.map(symbol => "{symbol} nelec 0\n{symbol} ul\n2 8.5 1\n").join("")
  blocks = ["", "ECP\n{potentials}END\n"]
  "FUNCTIONS S=1\n"
    + List.filled_by(12, at => "BASIS set-{at}\n{shells}END\n{blocks[at % 2]}").join("")
}

test "a short screen still shows the sets, and the keys" {
  screen = after("(NH4)2SO4*CO\r", lines: each(16, 12)).text()
  expect screen.contains("▸ STO-3G") and screen.contains("q quit")
}

// The panels are laid out for that, and the shortest window has no line to spare.
test "the key help lists every key, on two lines at most" {
  screen = after_in(library_of(["H"]), "H\r", each(40..=90), 10).text()
  help = screen.lines().filter(line => not ["╭", "│", "╰"].any(edge => line.starts_with(edge)))
  words = help.join(" ").words().list().join(" ")
  expect help.size <= 2
  expect [
    "right open", "left close", "space pick", "n next", " f ", "p print", "w NWChem", "q quit",
  ].all(key => words.contains(key))
}

test "the row that Space would pick is on the screen, and so are the keys" (
  element_count: ElementCount,
  window: Window,
  moves: Moves,
) {
  symbols = List.filled_by(element_count, at => elements.symbol(at + 1))
  var picker = after_in(library_of(symbols), symbols.join("") + "\r", window.columns, window.lines)
  for move in [Move.down] + moves {
    make(move, edit picker)
    row = picker.app().rows()[picker.app().cursor]
    expect " {picker.cursor_row()} ".contains(match row.place {
      :set => " {row.offer.set.name} "
      :element(element) => " {elements.symbol(element)}: "
      :shell(_, _) => " S shell "
      :primitive(_, _, _) => "7.5 1"
      :potential(_) => " ECP: 0 electrons "
      :channel(_, _) => " ul channel "
      :term(_, _, _) => "2 8.5 1"
    })

    expect picker.text().contains("quit")
  }
}

// The molecule's total

test "the molecule's total is shown if its table is left out, or has scrolled" {
  var picker = after("H2O\rn{down} ", 40, each(10, 14, 15, 16))
  expect not picker.text().contains("total")

  picker.press("n{down}{down} ")
  expect picker.text().contains(" Formula (total: 18 functions) ")
  expect picker.text().contains("Sets for O alone")
  expect picker.cursor_row().contains("cc-pVDZ ✓")
}

// Each element has a set of its own, so that no set's row has a mix's total.
type Share { atoms: AnyAtoms, stated_count: basis.StatedCount }
type AnyAtoms = Int where 1 <= it <= 1 << 56
type OtherShares = List<Share> where it.size <= 8

// Picks every element's set, and expects the total on the screen after each move.
fn expect_total_in_view(shares: [Share], contractions: Size, window: Window, moves: [Move]) {
  var library = "", typed = "", total: i128 = 0
  for at, share in shares {
    symbol = elements.symbol(at + 1)
    library.add("BASIS {symbol}\nFUNCTIONS S={share.stated_count}\n")
    library.add("{symbol} S\n7.5{" 1".repeat(contractions)}\nEND\n")
    typed.add("{symbol}{share.atoms}")
    total += i128(share.atoms) * share.stated_count * contractions
  }

  keys = typed + "\r" + "n ".repeat(shares.size)
  var picker = after_in(library, keys, window.columns, window.lines)
  for move in [Move.down] + moves {
    make(move, edit picker)
    expect picker.text().replace(",", "").words().has("{total}")
    expect picker.app().rows().is_empty() or not picker.cursor_row().is_blank()
    expect picker.text().contains("quit")
  }
}

test "once every element has a set, the whole total is on the screen" (
  first: Share,
  others: OtherShares,
  window: Window,
  moves: Moves,
) {
  expect_total_in_view([first] + others, 1, window, moves)
}

test "a total of any length is whole in the smallest window" {
  power = each(0..=21)
  share = Share { atoms: 10.pow(min(power, 16)), stated_count: each(2, 65_535) }
  window = Window { columns: 40, lines: 10 }
  expect_total_in_view([share, share], 10.pow(max(power - 16, 0)), window, [])
}

test "a total is whole even if its commas don't fit" {
  share = Share { atoms: 1 << 56, stated_count: 65_535 }
  expect_total_in_view([share, share, share], 100_000, Window { columns: 40, lines: 10 }, [])
}
