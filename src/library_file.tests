import sim
import ./drawn { DrawnLibrary }
import ./heavy
import ./samples { sample_bytes }

const two_sets = """
  # The counts for the whole file.
  FUNCTIONS S=1 P=3
  functions sp=4 D=5

  BASIS Big  one  # with Cartesian d shells
  FUNCTIONS D=6
  C S
    0.7161683735E+02   0.1543289673D+00  # a comment
    13.0450960        -.50
  H S
    1.0 1.0
  C sp
    2.94 -0.0999 0.1559
  C D
    0.8 1.0
  END

  basis Small
  C D
    0.8 1.0 0.0
    0.2 0.0 1.0
  end
  """

// Returns the line's number and the reason.
fn refusal(text: Str) -> Text {
  _ = parse(text) catch e { return "{e.line_number}: {e.reason()}" }
  "accepted"
}

// The body starts on line 3.
fn refusal_in_set(body: Str) -> Text { refusal("FUNCTIONS S=1 SP=4\nBASIS A\n{body}\nEND") }

fn refusal_with(changes: [(Int, Str)]) -> Text { refusal(heavy.changed(changes)) }

test "a set has its name, and each element's shells in the file's order" {
  library = parse(two_sets)
  expect library.map(set => copy set.name) == ["Big one", "Small"]
  expect library[0].shells[6].map(shell => copy shell.kind) == ["S", "SP", "D"]
  expect library[0].defines(1) and not library[1].defines(1)
}

test "rows are kept as they're written" {
  expect parse(two_sets)[0].shells[6][0].rows
    == ["  0.7161683735E+02   0.1543289673D+00", "  13.0450960        -.50"]
}

test "a set's own count overrides the file's, for that set alone" {
  expect parse(two_sets).map(set => set.shells[6].last()?.stated_count) == [6, 5]
  expect parse(two_sets)[0].functions_per_atom(6) == 1 + 4 + 6
}

test "a count is the file's, even if it's unusual" {
  expect parse("FUNCTIONS S=7\nBASIS A\nH S\n1 1\nEND")[0].functions_per_atom(1) == 7
}

test "each column of a general contraction is a shell" {
  expect parse(two_sets)[1].functions_per_atom(6) == 2 * 5
  expect parse("FUNCTIONS SP=4\nBASIS A\nH SP\n1 1 1 1 1\nEND")[0].functions_per_atom(1) == 2 * 4
}

test "an L shell that stands for SP is counted once" {
  expect parse("FUNCTIONS L=4\nBASIS A\nH L\n1 1 1\nEND")[0].functions_per_atom(1) == 4
  expect parse("FUNCTIONS L=17\nBASIS A\nH L\n1 1 1\nEND")[0].functions_per_atom(1) == 2 * 17
}

test "a count is never guessed" {
  expect refusal_in_set("H P\n1 1") == "3: no FUNCTIONS line states the count for P shells"
  expect refusal("FUNCTIONS S=1 s=2") == "1: the count for S is stated twice"
  expect refusal("FUNCTIONS " + each("S", "S=0", "S=-1", "S=65536", "=1", "2=1", "S=1.5"))
    .starts_with("1: expected a shell type and a count")
  expect refusal_in_set("H S\n1 1\nFUNCTIONS S=2") == "5: FUNCTIONS goes above the set's shells"
}

test "a mistake in a shell is refused with its line" {
  expect refusal_in_set("Xx S\n1 1") == "3: Xx isn't an element"
  expect refusal_in_set(each("1 1", "H", "H S 3")).starts_with("3: expected an element")
  expect refusal_in_set("H S\n1 1\nEND now") == "5: END goes on a line of its own"
  expect refusal_in_set("H S\nH S\n1 1") == "3: the shell has no exponents or coefficients"
  expect refusal_in_set("H S\n1")
    == "4: expected an exponent, and then 1 coefficient for each S shell"
  expect refusal_in_set("H SP\n1 1").starts_with("4: expected an exponent, and then 2 coefficients")
  expect refusal_in_set("H S\n1 1\n2 1 1") == "5: expected 2 numbers, as in the shell's first row"
}

test "a library with two mistakes gets one reason" {
  (rows, reason) = each(
    ("-1 1\n0.5 x", "5: x isn't a number"),
    ("0.5 0\n-1 0", "5: the exponent -1 isn't above zero"),
    ("0.5 0\nXx S\n1 1", "3: column 1 of the shell's coefficients is all zeros"),
    ("0.5 0\nH S 3", "5: expected an element and a shell type, such as C SP, or END"),
    ("0.5 1\nH S\n0.5 1\nHe S\n0 1", "8: the exponent 0 isn't above zero"),
    ("O.5 1\nEND\n#BASIS b\n#END\nECP", "8: this ECP block's set seems to be commented out"),
  )
  expect refusal_in_set("H S\n{rows}") == reason
}

test "rows that are pasted twice, or numbered as in GAMESS, can't be told from good ones" {
  (rows, functions) = each((["0.5 1.0", "0.5 1.0"], 1), (["1 3.42 0.15", "2 0.62 0.53"], 2))
  set = parse("FUNCTIONS S=1\nBASIS a\nH S\n{rows.join("\n")}\nEND")[0]
  expect set.functions_per_atom(1) == i128(functions)
  expect set.shells[1][0].rows.join("\n") == rows.join("\n")
}

test "a shell that's written twice is refused with both of its lines" {
  reason = "H already has this SP shell, on line 3"
  again = each("H SP\n1.5 1 2\n.5 3 4", "H sp # again\n\n\t1.5  1\t2 # again\r\n .5 3 4 ")
  expect refusal_in_set("H SP\n1.5 1 2\n.5 3 4\n{again}") == "6: {reason}"
  expect refusal_in_set("H SP\n1.5 1 2\n.5 3 4\nH S\n1 1\nC S\n1 1\n{again}") == "10: {reason}"
}

test "a shell that's cut short by a bad line isn't taken for a repeat" {
  expect refusal_in_set("H S\n1 1\nH S\n1 1\nO.5 1") == "7: O.5 isn't a number"
  expect refusal_in_set("H S\n1 1\nH S\n1 1\nO.5 l") == "7: O.5 isn't an element"
}

test "the first of several repeats is the one that's named" {
  expect refusal_in_set("H S\n1 1\n".repeat(3)) == "5: H already has this S shell, on line 3"
}

test "shells that differ in any way are both kept" {
  other = each(
    "C S\n1 1 2\n3 4 5",
    "H SP\n1 1 2\n3 4 5",
    "H S\n1 1 2\n3 4 6",
    "H S\n1 1 2\n3 4 5.0",
    "H S\n3 4 5\n1 1 2",
    "H S\n1 2 1\n3 5 4",
    "H S\n1 1 2",
    "H S\n1 1\n2 3\n4 5",
    "H S\n1 12\n3 45",
  )
  expect refusal_in_set("H S\n1 1 2\n3 4 5\n{other}") == "accepted"
  expect refusal_in_set("H S\n1e1 1\nH S\n1E1 1") == "accepted"
  expect refusal_in_set("H S\n1 1\nEND\nBASIS B\nH S\n1 1") == "accepted"
}

test "only numbers can be in a row" {
  word = each("1,5", "nan", ".", "-", "1e", "1e+", "1.2.3", "--1", "1e5x", "0x10", "1\x1b[2J")
  expect refusal_in_set("H S\n1 1\n2 {word}") == "5: {word} isn't a number"
}

test "hydrogen's cc-pVDZ is refused without its diffuse row, until that row's column goes too" {
  var lines = sample_bytes.utf8_lossy().lines().map(line => copy line)
  expect lines.remove(10).contains("0.1220000")
  expect refusal(lines.join("\n")) == "7: column 2 of the shell's coefficients is all zeros"

  for edit line in lines[7..10] { line = copy line.trim_suffix("0.0000000") }
  set = parse(lines.join("\n"))[0]
  expect 2 * set.functions_per_atom(1) + set.functions_per_atom(8) == 22
}

test "a column of zeros is refused with its shell's line" {
  (shell, column) =
    each(("H S\n0.50 -0.0D+05", 1), ("H S\n0.50 1.0 .000", 2), ("H SP\n0.50 1.0 0", 2))
  expect refusal_in_set(shell) == "3: column {column} of the shell's coefficients is all zeros"
}

test "a shell that's cut short by a bad line isn't taken to have a column of zeros" {
  expect refusal_in_set("H S\n2 1 0\n" + each("O.5 0 1", "?\n1 0 1")).starts_with("5: ")
  expect refusal_in_set("H S\n2 1 0\n" + each("H S\n1 1", "BASIS B")).starts_with("3: column 2 ")
}

test "an exponent that's zero or negative is refused with its row's line" {
  exponent = each("0.0", "0E1", "-0.50", "-0")
  expect refusal_in_set("H S\n{exponent} 1.0") == "4: the exponent {exponent} isn't above zero"
}

test "a number that's only small or negative isn't zero" {
  row = each("  +0.50 -1.0", "  1.0E-400 1.0E-400")
  set = parse("FUNCTIONS S=1\nBASIS A\nH S\n{row}\nEND")[0]
  expect set.functions_per_atom(1) == 1 and set.shells[1][0].rows == [row]
}

test "a slip at the start of a shell's first row is refused with that row's line" {
  slip = each("O.50", "O", "l", "\u{2212}0.50", "nan")
  expect refusal_in_set("H S\n  {slip} 1.0") == "4: {slip} isn't a number"
}

test "a shell that really has no rows is refused with its own line" {
  expect refusal(
    "FUNCTIONS S=1\nBASIS A\nH S\n" + each("END", "", "H P\n1 1", "Xx S", "BASIS 6-31G")
  ) == "3: the shell has no exponents or coefficients"
}

test "a mistake in a set is refused with its line" {
  good = "FUNCTIONS S=1\nBASIS A\nH S\n1 1\nEND\n"
  expect refusal(each("", "# nothing", "FUNCTIONS S=1")) == "1: there are no basis sets"
  expect refusal(good + each("BASIS", "H S", "END")) == "6: expected BASIS and the name of a set"
  expect refusal(good + "BASIS A\nH S\n1 1\nEND") == "6: there's already a set named A"
  expect refusal(good + "BASIS B\nEND") == "6: B has no shells"
  expect refusal(good + "BASIS B\nH S\n1 1" + each("", "\nBASIS C")) == "6: B has no END"
  expect refusal(good + "BASIS B\x1b[2J") == "6: the name has a control character"
  expect refusal(good + "ECP\nI nelec 28") == "7: I has no shells in A"
}

test "names that only differ after a # are the same" {
  expect refusal("FUNCTIONS S=1\nBASIS mine #1\nH S\n1 1\nEND\nBASIS mine #2\nH S\n1 1\nEND")
    == "6: there's already a set named mine"
}

test "a file that's cut short never gives part of a set" {
  whole = parse(two_sets)
  for size in 0..two_sets.size {
    part = parse(two_sets[..size]) catch _ { continue }
    expect part == whole[..1]
  }
}

test "every way of writing a number is accepted" {
  sign = each("", "+", "-")
  number = sign + each("0", "15", "1.", ".5", "00.500") + each("", "e5", "E+05", "d-1", "D00")
  library = parse(
    "FUNCTIONS S=1\nBASIS A\nH S\n1 1\n2 {number}\nEND\nECP\nH nelec 0\nH ul\n2 {number} {number}\nEND"
  )
  expect library[0].shells[1][0].rows[1] == "2 {number}"
  expect library[0].potentials[1].channels[0].rows == ["2 {number} {number}"]
}

// The claim on `parse` covers what's accepted. This also checks that nothing else is refused.
test "a number is zero just if its digits before any E or D are" {
  (sign, figures) =
    (each("", "+", "-"), each("0", "15", "1.", ".5", "00.500", ".00", "0.001", "10"))
  number = sign + figures + each("", "e5", "E+05", "d-1", "D00")
  is_all_zeros = figures == "0" or figures == ".00"
  expect refusal_in_set("H S\n1 {number}\n2 {number}")
    == if is_all_zeros {
      "3: column 1 of the shell's coefficients is all zeros"
    } else {
      "accepted"
    }

  expect refusal_in_set("H S\n1 1\n{number} 1")
    == if is_all_zeros or sign == "-" {
      "5: the exponent {number} isn't above zero"
    } else {
      "accepted"
    }
}

fn as_read(potential: drawn.DrawnPotential) -> Potential {
  Potential {
    electrons: u8(potential.electrons()),
    written_electrons: potential.written_electrons(),
    channels: potential.channels()
      .map(channel => Channel { name: channel.name.written, rows: channel.rows() }),
  }
}

// The claim on `parse` covers what's accepted. This also checks that a good library is accepted.
test "any library that's written out is read as it was built" (built: DrawnLibrary) {
  library = parse(built.text())
  expect library.size == built.sets().size
  for at, set in built.sets() {
    expect library[at].name == built.name(at)
    expect library[at].shells.values().sum(shells => shells.size) == set.shells().size
    for symbol in drawn.Symbol.all {
      expected = set.shells_of(symbol).map(shell => Shell {
        kind: shell.kind.written,
        stated_count: built.count(set, shell.kind),
        contractions: shell.contractions,
        rows: shell.rows(),
      })

      expect (library[at].shells.get(symbol.element) else []) == expected
      expect library[at].potentials.get(symbol.element) == set.potential_of(symbol).map(as_read)
    }
  }
}

test "a mistake on any line refuses the whole library, and names that line" (built: DrawnLibrary) {
  lines = built.text().lines().map(line => copy line)
  at = Sim.below(lines.size + 1)
  damaged = lines[..at] + ["?"] + lines[at..]
  expect refusal(damaged.join("\n")).starts_with("{at + 1}: expected ")
}

// Returns a library's lines, and the position of any one row of a shell or a channel.
fn with_any_row(built: DrawnLibrary) -> (List<Text>, Int) {
  lines = built.text().lines().map(line => copy line)
  rows = List
    .filled_by(lines.size, at => Int(at))
    .filter(at => lines[at].trim().get(0) is some('0'..='9'))
  (lines, sim.one_of(rows))
}

test "a wrong character in any number of any row is quoted, with its line" (built: DrawnLibrary) {
  var (lines, at) = with_any_row(built)
  var numbers = lines[at].cut('#').0.words().map(word => copy word)
  wrong = Sim.below(numbers.size)
  numbers[wrong] = sim.one_of(["O", "l", "\u{2212}", "?"]) + numbers[wrong][1..]
  lines[at] = numbers.join(" ")
  reason = refusal(lines.join("\n"))
  expect reason.starts_with("{at + 1}: ") and reason.words().has(numbers[wrong])
}

test "a shell that's pasted anywhere else in its set is refused, however it's laid out" (
  built: DrawnLibrary,
) {
  lines = built.text().lines().map(line => copy line)
  is_end = lines.map(line => line.upper_ascii().starts_with("END"))
  positions = List.filled_by(lines.size, at => Int(at))
  headers = positions.filter(
    at => drawn.starts_with_symbol(lines[at]) and not drawn.is_in_ecp_block(lines, at)
  )
  start = sim.one_of(headers)

  // These are the lines of the same set at which a shell can start, and so also where one ends.
  in_set = positions.filter(at => not is_end[min(at, start)..max(at, start)].has(true))
  places = in_set.filter(at => headers.has(at) or is_end[at])
  end = places.first_where(at => at > start) else panic("the set has an END")
  [symbol, kind, ..] = lines[start].words().list() else panic("it's a shell's first line")
  (gap, ending) = (sim.one_of([" ", "\t", "   "]), sim.one_of(["", " ", " # 1 1"]))
  pasted =
    ["{symbol} {sim.one_of([kind.lower_ascii(), kind.upper_ascii()])}"] + lines[start + 1..end]

  at = sim.one_of(places)
  damaged = lines[..at] + pasted.map(line => line.trim().replace(" ", gap) + ending) + lines[at..]
  (first, second) = if at <= start { (at, start + pasted.size) } else { (start, at) }
  expect refusal(damaged.join("\n"))
    == "{second + 1}: {symbol} already has this {kind.upper_ascii()} shell, on line {first + 1}"
}
