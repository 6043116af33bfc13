// Checks that all of a row can be read, even if it's taller than the list.
import ./drawn_rows { Columns, ElementCount, Name, Number, OtherNumbers, name_text, row_text }
import ./elements
import ./outline
import ./picker {
  Picker, after, after_in, backspace, down, end_key, home, left, page_down, page_up, right, up,
}

// Rows of numbers

test "Down and Up go through a row that's taller than the list before they leave it" {
  var picker = after("", 40, 10)
  (top, bottom) = ("6665.0000000 0.0006920 -0.0001460 …", "… 0.0006920 -0.0001460 0.0000000")
  expect picker.row_after("C\r{down}{down}" + (right + down).repeat(3)) == top
  expect picker.row_after(down) == bottom
  expect picker.row_after(down).starts_with("1000.0000000 ")
  expect picker.row_after(up) == bottom
  expect picker.row_after(up) == top
  expect picker.row_after(up).contains("3 S shells")
}

test "Page Down and Page Up go by whole rows" {
  var picker = after("", 40, 10)
  picker.press("C\r{down}{down}" + (right + down).repeat(3))
  expect picker.row_after(page_down).starts_with("1000.0000000 ")
  picker.press(page_up)
  expect picker.set_lines() == ["6665.0000000", "0.0006920 -0.0001460 …"]
}

test "all 12 numbers of a long row can be read" {
  numbers = List.filled_by(12, at => "{at + 1}.0000000000E+00")
  row = numbers.map(number => number.pad_start(20)).join("")
  shells = ["C", "H", "O", "N", "S"].map(symbol => "{symbol} S\n{row}\n").join("")
  (columns, lines) = each((80, 10), (60, 20), (40, 20))
  var picker = after_in("FUNCTIONS S=1\nBASIS A\n{shells}END", "", columns, lines)
  var seen = picker.row_after("CHONS\r" + (right + down).repeat(3))
  for _ in 0..12 { seen.add(" " + picker.row_after(down)) }
  expect numbers.all(number => seen.words().has(number))
}

// Names

const long_name = "aug-cc-pwCVTZ-PP (Peterson 2003, group copy)"

// Starts the picker in the narrowest window, on two sets whose names only differ at their ends.
fn old_and_new(name: Str, lines: Int = 10) -> Picker {
  sets = ["old", "new"].map(end => "BASIS {name} {end}\nI S\n1 1\nEND\n").join("")
  after_in("FUNCTIONS S=1\n{sets}", "", 40, lines)
}

test "two long names can be told apart, and the tick shows which is picked" {
  var picker = old_and_new(long_name)
  expect picker.row_after("I2\r").ends_with(" …")
  expect picker.row_after(down).ends_with(" old")
  expect picker.row_after(down + down).ends_with(" new")
  expect picker.row_after(" ").ends_with(" new ✓")
  picker.press("p")
  expect picker.app().printout is some(text) and text.contains("BASIS {long_name} new\n")
}

test "the end of a name can be reached, whatever characters come before it" {
  odd = each(
    "\u{200f}",
    "\u{202e}",
    "\u{2028}",
    "\u{200b}",
    "\u{ad}",
    "\u{a0}",
    "e\u{301}",
    "👩‍🔬",
    "❤️",
    "\u{fffd}",
  )
  var picker = old_and_new("ab{odd}".repeat(each(5, 9, 13, 19, 30)))
  var view = picker.row_after("I2\r")
  while view.contains(" …") and picker.app().cursor == 0 { view = picker.row_after(down) }
  expect picker.app().cursor == 0 and view.contains("old")
}

test "a tall row is marked away from the cursor too" {
  library = "FUNCTIONS S=1\nBASIS A\nI S\n1 1\nEND\nBASIS {long_name}\nI S\n1 1\nEND"
  expect after_in(library, "I2\r", 40, 10).set_lines()[1].contains("aug-cc-pwCVTZ-PP …")
}

test "a tall row is shown from its start after a jump, or a change of what's offered" {
  var picker = old_and_new(long_name)
  keys = each(end_key, "n", "f2\r", "{right}{down}{left}")
  expect picker.row_after("I2\r{down}{keys}").starts_with("▸ aug-")
}

test "a tall row is shown from its start when the cursor comes back to it" {
  var picker = old_and_new(long_name)
  there_and_back = each(end_key + home, "nn", "f2{backspace}\r")
  expect picker.row_after("I2\r{down}").starts_with("… ")
  expect picker.row_after(there_and_back).starts_with("▸ aug-")
}

test "a key that goes through a tall row still dismisses a refusal" {
  var picker = old_and_new(long_name.repeat(2))
  picker.press("I2\rp")
  expect picker.text().contains("Can't print")
  expect picker.row_after(down).starts_with("… ") and not picker.state.is_print_refused
}

test "a key that leaves a tall row dismisses a refusal too" {
  var picker = old_and_new(long_name.repeat(2))
  picker.press("I2\rp{end_key}")
  expect picker.app().cursor == 1 and not picker.state.is_print_refused
}

test "Down is left to the molecule's table while that has the focus" {
  var picker = old_and_new(long_name.repeat(3), lines: 16)
  picker.press("I2\t{down}")
  expect picker.text().contains("Sets for I alone")
}

// Any row, in any window

type Power = Int where 0 <= it <= 16
type ShortLines = Int where 10 <= it <= 21

// Whether these views of the cursor's row have all of its name or its numbers between them.
fn have_it_all(views: [Text], row: outline.Row) -> Bool {
  (set, seen) = (row.offer.set, views.join(" "))
  numbers = match row.place {
    :set => return set.name.chars.all(char => "{seen} ".contains("{char}"))
    :primitive(element, shell, at) => set.shells[element][shell].rows[at]
    :term(element, channel, at) => set.potentials[element].channels[channel].rows[at]
    else => return true
  }

  numbers.words().all(number => seen.words().has(number))
}

// Presses the key from one end of the list to the other, and checks what's seen of each row.
fn expect_to_read_every_row(key: Str, edit picker: Picker) {
  rows = picker.app().rows()
  for step in 0..rows.size {
    at = if key == down { step } else { rows.size - 1 - step }
    expect picker.app().cursor == at
    var views: List<Text> = [picker.row_after("")]
    loop {
      view = picker.row_after(key)
      if picker.app().cursor != at or views.last() == view { break }
      views.push(view)
    }

    expect have_it_all(views, rows[at])

    // A row that's shown whole takes one key to leave, and every view of any other is marked.
    expect views.all(view => view.contains("…") == (views.size > 1))
  }
}

test "in any window, Down and Up each show all of every name and row, and Space shows the tick" (
  halves: (Name, Name),
  exponent: Number,
  coefficient: Number,
  others: OtherNumbers,
  power: Power,
  element_count: ElementCount,
  has_potential: Bool,
  columns: Columns,
  lines: ShortLines,
) {
  set_time_limit(120s)
  symbols = List.filled_by(element_count, at => elements.symbol(at + 1))

  // Nothing is in a row twice, so a part that's never shown can't be taken for another.
  name = drawn_rows.with_distinct_letters(name_text(halves.0 + halves.1))
  numbers = drawn_rows.with_distinct_digits([exponent.above_zero(), coefficient] + others)
  var library = "FUNCTIONS S=65535\nBASIS {name}\n"
  for symbol in symbols { library.add("{symbol} S\n{row_text(numbers)}\n") }
  library.add("END\n")
  if has_potential {
    library.add("ECP\nH nelec 0\nH ul\n0{row_text(numbers[..2])}\nEND\n")
  }

  // Half of the windows are among the narrowest, where most rows are too tall.
  width = if columns % 2 == 0 { columns } else { 40 + columns % 7 }
  var picker = after_in(library, "({symbols.join("")}){10.pow(power)}\r", width, lines)
  for at in 0..if has_potential { 6 } else { 3 } {
    picker.app().move_cursor(at)
    picker.app().open_at_cursor()
  }

  expect picker.app().rows().any(row => row.place is :primitive(_, _, _))

  // A pick may leave the list fewer lines, so it's read both before and after.
  picker.app().move_cursor(0)
  for _ in 0..2 {
    expect_to_read_every_row(down, edit picker)
    expect_to_read_every_row(up, edit picker)
    expect picker.row_after(" ").contains("✓")
    picker.press(up.repeat(name.size))
  }
}
