// Checks that a row's numbers, name, mark and size are whole, at any width.
import ./drawn_rows { Columns, Name, Number, OtherNumbers, name_text, row_text }
import ./heavy { heavy_text }
import ./picker { Picker, after, after_in, down, right }

// Rows of numbers

test "a narrow screen wraps a row of numbers, and cuts none off" {
  screen = after("C\r{right}{down}{right}{down}{down}{right}", 40, 30).text()
  expect ["2.9412494", "-0.09996723", "0.15591627"].all(number => screen.contains(number))
}

test "a row that's separated by tabs wraps between its numbers" {
  row = "228.0" + "\t-0.1461234567D-03".repeat(6)
  picker =
    after_in("FUNCTIONS S=1\nBASIS A\nH S\n{row}\nEND", "H\r{right}{down}{right}{down}{right}")
  expect picker.text().count("-0.1461234567D-03") == 6
}

// A row of ones comes first, so that no column is all zeros.
fn library_with_row(numbers: [Number]) -> Text {
  "FUNCTIONS S=1\nBASIS A\nH S\n{" 1".repeat(numbers.size)}\n{row_text(numbers)}\nEND"
}

test "each number of a row is on the screen in one piece, however it's written" (
  exponent: Number,
  coefficient: Number,
  others: OtherNumbers,
  columns: Columns,
) {
  numbers = [exponent.above_zero(), coefficient] + others
  library = library_with_row(numbers)
  picker = after_in(library, "H\r{right}{down}{right}{down}{right}", columns, 80)

  // The numbers come last, after the rows for the set, the element and the shell.
  shown = picker.set_lines().join(" ")
  expect shown.words().list().last_items(numbers.size).join(" ")
    == numbers.map(number => number.text()).join(" ")
}

test "each number of a potential's row is on the screen in one piece too" (
  power: u64,
  exponent: Number,
  coefficient: Number,
  columns: Columns,
) {
  row = "{power}" + row_text([exponent, coefficient])
  library = "FUNCTIONS S=1\nBASIS A\nH S\n1 1\nEND\nECP\nH nelec 0\nH ul\n{row}\nEND"
  keys = "H\r{right}{down}{right}{down}{down}{right}{down}{right}"
  shown = after_in(library, keys, columns, 80).set_lines().join(" ")
  expect shown.words().list().last_items(3).join(" ")
    == "{power} {exponent.text()} {coefficient.text()}"
}

// Names and sizes

type Atoms = Int where 2 <= it <= 99_999

// Returns each row of the tree as one text, however many lines it takes.
fn Picker.tree_rows(self) -> List<Text> {
  var rows = List<Text>()
  for line in @set_lines() {
    if line.contains("▸") or line.contains("▾") { rows.push("") }
    if edit rows.last() is some(row) { row.add(" {line} \n") }
  }

  rows
}

fn without_spaces(text: Str) -> Text { text.words().list().join("") }

// The size has to be in one piece, but the title may wrap around it. The detail is optional.
fn is_whole(row: Str, title: Str, size: Str, detail: Str = "") -> Bool {
  (before, some(after)) = row.cut_text(" {size} ") else return false
  without_spaces(before + after.replace(detail, "")) == without_spaces(title)
}

test "a narrow screen still shows each set's name, its total and which is picked" {
  expect after("C6H4(OH)2\r{down}{down} ", each(40, 50)).shows([
    "▸ STO-3G 46 functions",
    "▸ 6-31G 84 functions",
    "▸ 6-31G* ✓ 132 functions",
    "▸ cc-pVDZ 142 functions",
  ])
}

test "each row's title, tick and size are on the screen in full" (
  first: Name,
  second: Name,
  atoms: Atoms,
  columns: Columns,
) {
  names = [first, second].map(name => name_text(name))
  library = """
    FUNCTIONS S=1 D=5
    BASIS {names[0]}1
    He S
    1 1 1
    END
    BASIS {names[1]}2
    He D
    1 1
    END
    """
  rows = after_in(library, "He{atoms}\r {right}{down}{right}", columns, 80).tree_rows()

  expect rows.size == 4
  picked_size = "{(2 * atoms).with_commas()} functions"
  expect is_whole(rows[0], "▾ {names[0]}1 ✓", picked_size)
  expect is_whole(rows[1], "▾ He: 2 shells ✓", picked_size, detail: "2 per atom")
  expect is_whole(rows[2], "▸ 2 S shells on 1 primitive", "2 per atom")
  expect is_whole(rows[3], "▸ {names[1]}2", "{(5 * atoms).with_commas()} functions")
}

// Marks

// A set for oganesson with the fewest functions and the most electrons, so the mark is at its
// widest.
fn marked_set(name: Str) -> Text {
  "BASIS {name}\nFUNCTIONS S=1\nOg S\n1 1\nEND\nECP\nOg nelec 117\nOg ul\n2 1 1\nEND\n"
}

test "the mark goes under the total if it would crowd the name" {
  expect after_in(heavy_text, "I100", 40).shows([
    "▸ large core 100 functions",
    "ECP 4,600",
    "▸ small ECP 2,800 400 functions",
    "▸ full 800 functions",
  ])
}

test "a total that leaves no room for the name goes under it" {
  expect after_in(marked_set("def2-TZVPP"), "Og{10.pow(16)}\r", 40, 20).set_lines()
    == ["▸ def2-TZVPP", "ECP 1,170,000,000,000,000,000", "10,000,000,000,000,000 functions"]
}

test "a set's mark is on the screen in full, and so are its name, tick and size" (
  parts: Name,
  atoms: Atoms,
  columns: Columns,
  is_scrolling: Bool,
) {
  name = name_text(parts)
  others = List.filled_by(if is_scrolling { 30 } else { 0 }, at => marked_set("{at}"))
  rows = after_in(marked_set(name) + others.join(""), "Og{atoms}\r ", columns, 30).tree_rows()

  (before, some(after)) = rows[0].cut_text(" ECP {(117 * atoms).with_commas()} ")
    else panic("there's no mark in {rows[0]}")
  expect is_whole("{before} {after}", "▸ {name} ✓", "{atoms.with_commas()} functions")
}

test "a mark of any length is whole in the narrowest window, however short" {
  atoms = 10.pow(each(0..=16))
  picker = after_in(marked_set("def2-TZVPP"), "Og{atoms}\r" + each("", " "), 40, each(10..=20))
  expect picker.set_lines().any(line => " {line} ".contains(" ECP {(117 * atoms).with_commas()} "))
}
