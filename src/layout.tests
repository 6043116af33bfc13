// Checks that what the student has to read is on the screen, whatever the window's size.
import ./basis
import ./drawn_rows { Columns, ElementCount, Name, Number, OtherNumbers, name_text, row_text }
import ./elements
import ./outline
import ./picker {
  Picker, after, after_in, backspace, down, end_key, home, left, page_down, page_up, right,
  shift_tab, up,
}

// A row of ones comes first, so that no column is all zeros.
fn library_with_row(numbers: [Number]) -> Text {
  "FUNCTIONS S=1\nBASIS A\nH S\n{" 1".repeat(numbers.size)}\n{row_text(numbers)}\nEND"
}

test "each number of a row is on the screen in one piece, however it's written" (
  exponent: Number,
  coefficient: Number,
  others: OtherNumbers,
  columns: Columns,
) {
  numbers = [exponent.above_zero(), coefficient] + others
  library = library_with_row(numbers)
  picker = after_in(library, "H\r{right}{down}{right}{down}{right}", columns, 80)

  // The numbers come last, after the rows for the set, the element and the shell.
  shown = picker.set_lines().join(" ")
  expect shown.words().list().last_items(numbers.size).join(" ")
    == numbers.map(number => number.text()).join(" ")
}

test "each number of a potential's row is on the screen in one piece too" (
  power: u64,
  exponent: Number,
  coefficient: Number,
  columns: Columns,
) {
  row = "{power}" + row_text([exponent, coefficient])
  library = "FUNCTIONS S=1\nBASIS A\nH S\n1 1\nEND\nECP\nH nelec 0\nH ul\n{row}\nEND"
  keys = "H\r{right}{down}{right}{down}{down}{right}{down}{right}"
  shown = after_in(library, keys, columns, 80).set_lines().join(" ")
  expect shown.words().list().last_items(3).join(" ")
    == "{power} {exponent.text()} {coefficient.text()}"
}

type Atoms = Int where 2 <= it <= 99_999

// Returns each row of the tree as one text, however many lines it takes.
fn Picker.tree_rows(self) -> List<Text> {
  var rows = List<Text>()
  for line in @set_lines() {
    if line.contains("▸") or line.contains("▾") { rows.push("") }
    if edit rows.last() is some(row) { row.add(" {line} \n") }
  }

  rows
}

fn without_spaces(text: Str) -> Text { text.words().list().join("") }

// The size has to be in one piece, but the title may wrap around it. The detail is optional.
fn is_whole(row: Str, title: Str, size: Str, detail: Str = "") -> Bool {
  (before, some(after)) = row.cut_text(" {size} ") else return false
  without_spaces(before + after.replace(detail, "")) == without_spaces(title)
}

test "each row's title, tick and size are on the screen in full" (
  first: Name,
  second: Name,
  atoms: Atoms,
  columns: Columns,
) {
  names = [first, second].map(name => name_text(name))
  library = """
    FUNCTIONS S=1 D=5
    BASIS {names[0]}1
    He S
    1 1 1
    END
    BASIS {names[1]}2
    He D
    1 1
    END
    """
  rows = after_in(library, "He{atoms}\r {right}{down}{right}", columns, 80).tree_rows()

  expect rows.size == 4
  picked_size = "{(2 * atoms).with_commas()} functions"
  expect is_whole(rows[0], "▾ {names[0]}1 ✓", picked_size)
  expect is_whole(rows[1], "▾ He: 2 shells ✓", picked_size, detail: "2 per atom")
  expect is_whole(rows[2], "▸ 2 S shells on 1 primitive", "2 per atom")
  expect is_whole(rows[3], "▸ {names[1]}2", "{(5 * atoms).with_commas()} functions")
}

// A set for oganesson with the fewest functions and the most electrons, so the mark is at its
// widest.
fn marked_set(name: Str) -> Text {
  "BASIS {name}\nFUNCTIONS S=1\nOg S\n1 1\nEND\nECP\nOg nelec 117\nOg ul\n2 1 1\nEND\n"
}

test "a set's mark is on the screen in full, and so are its name, tick and size" (
  parts: Name,
  atoms: Atoms,
  columns: Columns,
  is_scrolling: Bool,
) {
  name = name_text(parts)
  others = List.filled_by(if is_scrolling { 30 } else { 0 }, at => marked_set("{at}"))
  rows = after_in(marked_set(name) + others.join(""), "Og{atoms}\r ", columns, 30).tree_rows()

  (before, some(after)) = rows[0].cut_text(" ECP {(117 * atoms).with_commas()} ")
    else panic("there's no mark in {rows[0]}")
  expect is_whole("{before} {after}", "▸ {name} ✓", "{atoms.with_commas()} functions")
}

test "a mark of any length is whole in the narrowest window, however short" {
  atoms = 10.pow(each(0..=16))
  picker = after_in(marked_set("def2-TZVPP"), "Og{atoms}\r" + each("", " "), 40, each(10..=20))
  expect picker.set_lines().any(line => " {line} ".contains(" ECP {(117 * atoms).with_commas()} "))
}

type Lines = Int where 10 <= it <= 30
type Window { columns: Columns, lines: Lines }

type Move = down | last | open | pick | next_element | resize(Window) | resize_from_above(Window)
type Moves = List<Move> where it.size <= 20

fn library_of(symbols: [Str]) -> Text {
  shells = symbols.map(symbol => "{symbol} S\n7.5 1\n").join("")
  potentials = symbols.map(symbol => "{symbol} nelec 0\n{symbol} ul\n2 8.5 1\n").join("")
  blocks = ["", "ECP\n{potentials}END\n"]
  "FUNCTIONS S=1\n"
    + List.filled_by(12, at => "BASIS set-{at}\n{shells}END\n{blocks[at % 2]}").join("")
}

fn make(move: Move, edit picker: Picker) {
  keys = match move {
    :down => down
    :last => end_key
    :open => right
    :pick => " "
    :next_element => "n"
    :resize(size) => {
      picker.session.resize((size.columns, size.lines))
      ""
    }
    // The focus is in the panel above, which may not have room in the new window.
    :resize_from_above(size) => {
      picker.press(shift_tab)
      picker.session.resize((size.columns, size.lines))
      picker.press("")
      "\r"
    }
  }

  picker.press(keys)
}

test "the row that Space would pick is on the screen, and so are the keys" (
  element_count: ElementCount,
  window: Window,
  moves: Moves,
) {
  symbols = List.filled_by(element_count, at => elements.symbol(at + 1))
  var picker = after_in(library_of(symbols), symbols.join("") + "\r", window.columns, window.lines)
  for move in [Move.down] + moves {
    make(move, edit picker)
    row = picker.app().rows()[picker.app().cursor]
    expect " {picker.cursor_row()} ".contains(match row.place {
      :set => " {row.offer.set.name} "
      :element(element) => " {elements.symbol(element)}: "
      :shell(_, _) => " S shell "
      :primitive(_, _, _) => "7.5 1"
      :potential(_) => " ECP: 0 electrons "
      :channel(_, _) => " ul channel "
      :term(_, _, _) => "2 8.5 1"
    })

    expect picker.text().contains("quit")
  }
}

// The panels are laid out for that, and the shortest window has no line to spare.
test "the key help lists every key, on two lines at most" {
  screen = after_in(library_of(["H"]), "H\r", each(40..=90), 10).text()
  help = screen.lines().filter(line => not ["╭", "│", "╰"].any(edge => line.starts_with(edge)))
  words = help.join(" ").words().list().join(" ")
  expect help.size <= 2
  expect [
    "right open", "left close", "space pick", "n next", " f ", "p print", "w NWChem", "q quit",
  ].all(key => words.contains(key))
}

test "the molecule's table needs 15 lines, and the bars and counts per atom need 74 columns" {
  small = after("H2O\r{right}", 73, 14).text()
  expect small.contains("▸ H: 1 shell")
  expect ["Molecule", "■", "per atom"].all(part => not small.contains(part))

  large = after("H2O\r{right}", 74, 15).text().lines()
  expect large.any(line => line.starts_with("│ All "))
  expect large.any(line => line.contains("STO-3G") and line.contains("■"))
  expect large.any(line => line.contains("▸ H: 1 shell") and line.contains("1 per atom"))
}

// Each element has a set of its own, so that no set's row has a mix's total.
type Share { atoms: AnyAtoms, stated_count: basis.StatedCount }
type AnyAtoms = Int where 1 <= it <= 1 << 56
type OtherShares = List<Share> where it.size <= 8

// Picks every element's set, and expects the total on the screen after each move.
fn expect_total_in_view(shares: [Share], contractions: Size, window: Window, moves: [Move]) {
  var library = "", typed = "", total: i128 = 0
  for at, share in shares {
    symbol = elements.symbol(at + 1)
    library.add("BASIS {symbol}\nFUNCTIONS S={share.stated_count}\n")
    library.add("{symbol} S\n7.5{" 1".repeat(contractions)}\nEND\n")
    typed.add("{symbol}{share.atoms}")
    total += i128(share.atoms) * share.stated_count * contractions
  }

  keys = typed + "\r" + "n ".repeat(shares.size)
  var picker = after_in(library, keys, window.columns, window.lines)
  for move in [Move.down] + moves {
    make(move, edit picker)
    expect picker.text().replace(",", "").words().has("{total}")
    expect picker.app().rows().is_empty() or not picker.cursor_row().is_blank()
    expect picker.text().contains("quit")
  }
}

test "once every element has a set, the whole total is on the screen" (
  first: Share,
  others: OtherShares,
  window: Window,
  moves: Moves,
) {
  expect_total_in_view([first] + others, 1, window, moves)
}

test "a total of any length is whole in the smallest window" {
  power = each(0..=21)
  share = Share { atoms: 10.pow(min(power, 16)), stated_count: each(2, 65_535) }
  window = Window { columns: 40, lines: 10 }
  expect_total_in_view([share, share], 10.pow(max(power - 16, 0)), window, [])
}

test "a total is whole even if its commas don't fit" {
  share = Share { atoms: 1 << 56, stated_count: 65_535 }
  expect_total_in_view([share, share, share], 100_000, Window { columns: 40, lines: 10 }, [])
}

test "Down and Up go through a row that's taller than the list before they leave it" {
  var picker = after("", 40, 10)
  (top, bottom) = ("6665.0000000 0.0006920 -0.0001460 …", "… 0.0006920 -0.0001460 0.0000000")
  expect picker.row_after("C\r{down}{down}" + (right + down).repeat(3)) == top
  expect picker.row_after(down) == bottom
  expect picker.row_after(down).starts_with("1000.0000000 ")
  expect picker.row_after(up) == bottom
  expect picker.row_after(up) == top
  expect picker.row_after(up).contains("3 S shells")
}

test "Page Down and Page Up go by whole rows" {
  var picker = after("", 40, 10)
  picker.press("C\r{down}{down}" + (right + down).repeat(3))
  expect picker.row_after(page_down).starts_with("1000.0000000 ")
  picker.press(page_up)
  expect picker.set_lines() == ["6665.0000000", "0.0006920 -0.0001460 …"]
}

test "all 12 numbers of a long row can be read" {
  numbers = List.filled_by(12, at => "{at + 1}.0000000000E+00")
  row = numbers.map(number => number.pad_start(20)).join("")
  shells = ["C", "H", "O", "N", "S"].map(symbol => "{symbol} S\n{row}\n").join("")
  (columns, lines) = each((80, 10), (60, 20), (40, 20))
  var picker = after_in("FUNCTIONS S=1\nBASIS A\n{shells}END", "", columns, lines)
  var seen = picker.row_after("CHONS\r" + (right + down).repeat(3))
  for _ in 0..12 { seen.add(" " + picker.row_after(down)) }
  expect numbers.all(number => seen.words().has(number))
}

const long_name = "aug-cc-pwCVTZ-PP (Peterson 2003, group copy)"

// Starts the picker in the narrowest window, on two sets whose names only differ at their ends.
fn old_and_new(name: Str, lines: Int = 10) -> Picker {
  sets = ["old", "new"].map(end => "BASIS {name} {end}\nI S\n1 1\nEND\n").join("")
  after_in("FUNCTIONS S=1\n{sets}", "", 40, lines)
}

test "two long names can be told apart, and the tick shows which is picked" {
  var picker = old_and_new(long_name)
  expect picker.row_after("I2\r").ends_with(" …")
  expect picker.row_after(down).ends_with(" old")
  expect picker.row_after(down + down).ends_with(" new")
  expect picker.row_after(" ").ends_with(" new ✓")
  picker.press("p")
  expect picker.app().printout is some(text) and text.contains("BASIS {long_name} new\n")
}

test "a tall row is marked away from the cursor too" {
  library = "FUNCTIONS S=1\nBASIS A\nI S\n1 1\nEND\nBASIS {long_name}\nI S\n1 1\nEND"
  expect after_in(library, "I2\r", 40, 10).set_lines()[1].contains("aug-cc-pwCVTZ-PP …")
}

test "a key that goes through a tall row still dismisses a refusal" {
  var picker = old_and_new(long_name.repeat(2))
  picker.press("I2\rp")
  expect picker.text().contains("Can't print")
  expect picker.row_after(down).starts_with("… ") and not picker.state.is_print_refused
}

test "a key that leaves a tall row dismisses a refusal too" {
  var picker = old_and_new(long_name.repeat(2))
  picker.press("I2\rp{end_key}")
  expect picker.app().cursor == 1 and not picker.state.is_print_refused
}

test "Down is left to the molecule's table while that has the focus" {
  var picker = old_and_new(long_name.repeat(3), lines: 16)
  picker.press("I2\t{down}")
  expect picker.text().contains("Sets for I alone")
}

test "a tall row is shown from its start after a jump, or a change of what's offered" {
  var picker = old_and_new(long_name)
  keys = each(end_key, "n", "f2\r", "{right}{down}{left}")
  expect picker.row_after("I2\r{down}{keys}").starts_with("▸ aug-")
}

test "a tall row is shown from its start when the cursor comes back to it" {
  var picker = old_and_new(long_name)
  there_and_back = each(end_key + home, "nn", "f2{backspace}\r")
  expect picker.row_after("I2\r{down}").starts_with("… ")
  expect picker.row_after(there_and_back).starts_with("▸ aug-")
}

test "a total that leaves no room for the name goes under it" {
  expect after_in(marked_set("def2-TZVPP"), "Og{10.pow(16)}\r", 40, 20).set_lines()
    == ["▸ def2-TZVPP", "ECP 1,170,000,000,000,000,000", "10,000,000,000,000,000 functions"]
}

test "the end of a name can be reached, whatever characters come before it" {
  odd = each(
    "\u{200f}",
    "\u{202e}",
    "\u{2028}",
    "\u{200b}",
    "\u{ad}",
    "\u{a0}",
    "e\u{301}",
    "👩‍🔬",
    "❤️",
    "\u{fffd}",
  )
  var picker = old_and_new("ab{odd}".repeat(each(5, 9, 13, 19, 30)))
  var view = picker.row_after("I2\r")
  while view.contains(" …") and picker.app().cursor == 0 { view = picker.row_after(down) }
  expect picker.app().cursor == 0 and view.contains("old")
}

type Power = Int where 0 <= it <= 16
type ShortLines = Int where 10 <= it <= 21

// Whether these views of the cursor's row have all of its name or its numbers between them.
fn have_it_all(views: [Text], row: outline.Row) -> Bool {
  (set, seen) = (row.offer.set, views.join(" "))
  numbers = match row.place {
    :set => return set.name.chars.all(char => "{seen} ".contains("{char}"))
    :primitive(element, shell, at) => set.shells[element][shell].rows[at]
    :term(element, channel, at) => set.potentials[element].channels[channel].rows[at]
    else => return true
  }

  numbers.words().all(number => seen.words().has(number))
}

// Presses the key from one end of the list to the other, and checks what's seen of each row.
fn expect_to_read_every_row(key: Str, edit picker: Picker) {
  rows = picker.app().rows()
  for step in 0..rows.size {
    at = if key == down { step } else { rows.size - 1 - step }
    expect picker.app().cursor == at
    var views: List<Text> = [picker.row_after("")]
    loop {
      view = picker.row_after(key)
      if picker.app().cursor != at or views.last() == view { break }
      views.push(view)
    }

    expect have_it_all(views, rows[at])

    // A row that's shown whole takes one key to leave, and every view of any other is marked.
    expect views.all(view => view.contains("…") == (views.size > 1))
  }
}

test "in any window, Down and Up each show all of every name and row, and Space shows the tick" (
  halves: (Name, Name),
  exponent: Number,
  coefficient: Number,
  others: OtherNumbers,
  power: Power,
  element_count: ElementCount,
  has_potential: Bool,
  columns: Columns,
  lines: ShortLines,
) {
  set_time_limit(120s)
  symbols = List.filled_by(element_count, at => elements.symbol(at + 1))

  // Nothing is in a row twice, so a part that's never shown can't be taken for another.
  name = drawn_rows.with_distinct_letters(name_text(halves.0 + halves.1))
  numbers = drawn_rows.with_distinct_digits([exponent.above_zero(), coefficient] + others)
  var library = "FUNCTIONS S=65535\nBASIS {name}\n"
  for symbol in symbols { library.add("{symbol} S\n{row_text(numbers)}\n") }
  library.add("END\n")
  if has_potential {
    library.add("ECP\nH nelec 0\nH ul\n0{row_text(numbers[..2])}\nEND\n")
  }

  // Half of the windows are among the narrowest, where most rows are too tall.
  width = if columns % 2 == 0 { columns } else { 40 + columns % 7 }
  var picker = after_in(library, "({symbols.join("")}){10.pow(power)}\r", width, lines)
  for at in 0..if has_potential { 6 } else { 3 } {
    picker.app().move_cursor(at)
    picker.app().open_at_cursor()
  }

  expect picker.app().rows().any(row => row.place is :primitive(_, _, _))

  // A pick may leave the list fewer lines, so it's read both before and after.
  picker.app().move_cursor(0)
  for _ in 0..2 {
    expect_to_read_every_row(down, edit picker)
    expect_to_read_every_row(up, edit picker)
    expect picker.row_after(" ").contains("✓")
    picker.press(up.repeat(name.size))
  }
}
