// Tests of sets, counts and whole libraries. The tests in library_file/ share these helpers.
import sim
import ./drawn { DrawnLibrary }
import ./heavy

const two_sets = """
  # The counts for the whole file.
  FUNCTIONS S=1 P=3
  functions sp=4 D=5

  BASIS Big  one  # with Cartesian d shells
  FUNCTIONS D=6
  C S
    0.7161683735E+02   0.1543289673D+00  # a comment
    13.0450960        -.50
  H S
    1.0 1.0
  C sp
    2.94 -0.0999 0.1559
  C D
    0.8 1.0
  END

  basis Small
  C D
    0.8 1.0 0.0
    0.2 0.0 1.0
  end
  """

// Returns the line's number and the reason.
fn refusal(text: Str) -> Text {
  _ = parse(text) catch e { return "{e.line_number}: {e.reason()}" }
  "accepted"
}

// The body starts on line 3.
fn refusal_in_set(body: Str) -> Text { refusal("FUNCTIONS S=1 SP=4\nBASIS A\n{body}\nEND") }

fn refusal_with(changes: [(Int, Str)]) -> Text { refusal(heavy.changed(changes)) }

// Returns a library's lines, and the position of any one row of a shell or a channel.
fn with_any_row(built: DrawnLibrary) -> (List<Text>, Int) {
  lines = built.text().lines().map(line => copy line)
  rows = List
    .filled_by(lines.size, at => Int(at))
    .filter(at => lines[at].trim().get(0) is some('0'..='9'))
  (lines, sim.one_of(rows))
}

// Sets

test "a set has its name, and each element's shells in the file's order" {
  library = parse(two_sets)
  expect library.map(set => copy set.name) == ["Big one", "Small"]
  expect library[0].shells[6].map(shell => copy shell.kind) == ["S", "SP", "D"]
  expect library[0].defines(1) and not library[1].defines(1)
}

test "a mistake in a set is refused with its line" {
  good = "FUNCTIONS S=1\nBASIS A\nH S\n1 1\nEND\n"
  expect refusal(each("", "# nothing", "FUNCTIONS S=1")) == "1: there are no basis sets"
  expect refusal(good + each("BASIS", "H S", "END")) == "6: expected BASIS and the name of a set"
  expect refusal(good + "BASIS A\nH S\n1 1\nEND") == "6: there's already a set named A"
  expect refusal(good + "BASIS B\nEND") == "6: B has no shells"
  expect refusal(good + "BASIS B\nH S\n1 1" + each("", "\nBASIS C")) == "6: B has no END"
  expect refusal(good + "BASIS B\x1b[2J") == "6: the name has a control character"
  expect refusal(good + "ECP\nI nelec 28") == "7: I has no shells in A"
}

test "names that only differ after a # are the same" {
  expect refusal("FUNCTIONS S=1\nBASIS mine #1\nH S\n1 1\nEND\nBASIS mine #2\nH S\n1 1\nEND")
    == "6: there's already a set named mine"
}

// Counts

test "a count is the file's, even if it's unusual" {
  expect parse("FUNCTIONS S=7\nBASIS A\nH S\n1 1\nEND")[0].functions_per_atom(1) == 7
}

test "a set's own count overrides the file's, for that set alone" {
  expect parse(two_sets).map(set => set.shells[6].last()?.stated_count) == [6, 5]
  expect parse(two_sets)[0].functions_per_atom(6) == 1 + 4 + 6
}

test "a count is never guessed" {
  expect refusal_in_set("H P\n1 1") == "3: no FUNCTIONS line states the count for P shells"
  expect refusal("FUNCTIONS S=1 s=2") == "1: the count for S is stated twice"
  expect refusal("FUNCTIONS " + each("S", "S=0", "S=-1", "S=65536", "=1", "2=1", "S=1.5"))
    .starts_with("1: expected a shell type and a count")
  expect refusal_in_set("H S\n1 1\nFUNCTIONS S=2") == "5: FUNCTIONS goes above the set's shells"
}

// Repeated shells

test "a shell that's written twice is refused with both of its lines" {
  reason = "H already has this SP shell, on line 3"
  again = each("H SP\n1.5 1 2\n.5 3 4", "H sp # again\n\n\t1.5  1\t2 # again\r\n .5 3 4 ")
  expect refusal_in_set("H SP\n1.5 1 2\n.5 3 4\n{again}") == "6: {reason}"
  expect refusal_in_set("H SP\n1.5 1 2\n.5 3 4\nH S\n1 1\nC S\n1 1\n{again}") == "10: {reason}"
}

test "the first of several repeats is the one that's named" {
  expect refusal_in_set("H S\n1 1\n".repeat(3)) == "5: H already has this S shell, on line 3"
}

test "shells that differ in any way are both kept" {
  other = each(
    "C S\n1 1 2\n3 4 5",
    "H SP\n1 1 2\n3 4 5",
    "H S\n1 1 2\n3 4 6",
    "H S\n1 1 2\n3 4 5.0",
    "H S\n3 4 5\n1 1 2",
    "H S\n1 2 1\n3 5 4",
    "H S\n1 1 2",
    "H S\n1 1\n2 3\n4 5",
    "H S\n1 12\n3 45",
  )
  expect refusal_in_set("H S\n1 1 2\n3 4 5\n{other}") == "accepted"
  expect refusal_in_set("H S\n1e1 1\nH S\n1E1 1") == "accepted"
  expect refusal_in_set("H S\n1 1\nEND\nBASIS B\nH S\n1 1") == "accepted"
}

test "a shell that's pasted anywhere else in its set is refused, however it's laid out" (
  built: DrawnLibrary,
) {
  lines = built.text().lines().map(line => copy line)
  is_end = lines.map(line => line.upper_ascii().starts_with("END"))
  positions = List.filled_by(lines.size, at => Int(at))
  headers = positions.filter(
    at => drawn.starts_with_symbol(lines[at]) and not drawn.is_in_ecp_block(lines, at)
  )
  start = sim.one_of(headers)

  // These are the lines of the same set at which a shell can start, and so also where one ends.
  in_set = positions.filter(at => not is_end[min(at, start)..max(at, start)].has(true))
  places = in_set.filter(at => headers.has(at) or is_end[at])
  end = places.first_where(at => at > start) else panic("the set has an END")
  [symbol, kind, ..] = lines[start].words().list() else panic("it's a shell's first line")
  (gap, ending) = (sim.one_of([" ", "\t", "   "]), sim.one_of(["", " ", " # 1 1"]))
  pasted =
    ["{symbol} {sim.one_of([kind.lower_ascii(), kind.upper_ascii()])}"] + lines[start + 1..end]

  at = sim.one_of(places)
  damaged = lines[..at] + pasted.map(line => line.trim().replace(" ", gap) + ending) + lines[at..]
  (first, second) = if at <= start { (at, start + pasted.size) } else { (start, at) }
  expect refusal(damaged.join("\n"))
    == "{second + 1}: {symbol} already has this {kind.upper_ascii()} shell, on line {first + 1}"
}

// Whole libraries

fn as_read(potential: drawn.DrawnPotential) -> Potential {
  Potential {
    electrons: u8(potential.electrons()),
    written_electrons: potential.written_electrons(),
    channels: potential.channels()
      .map(channel => Channel { name: channel.name.written, rows: channel.rows() }),
  }
}

// The claim on `parse` covers what's accepted. This also checks that a good library is accepted.
test "any library that's written out is read as it was built" (built: DrawnLibrary) {
  library = parse(built.text())
  expect library.size == built.sets().size
  for at, set in built.sets() {
    expect library[at].name == built.name(at)
    expect library[at].shells.values().sum(shells => shells.size) == set.shells().size
    for symbol in drawn.Symbol.all {
      expected = set.shells_of(symbol).map(shell => Shell {
        kind: shell.kind.written,
        stated_count: built.count(set, shell.kind),
        contractions: shell.contractions,
        rows: shell.rows(),
      })

      expect (library[at].shells.get(symbol.element) else []) == expected
      expect library[at].potentials.get(symbol.element) == set.potential_of(symbol).map(as_read)
    }
  }
}

test "a library with two mistakes gets one reason" {
  (rows, reason) = each(
    ("-1 1\n0.5 x", "5: x isn't a number"),
    ("0.5 0\n-1 0", "5: the exponent -1 isn't above zero"),
    ("0.5 0\nXx S\n1 1", "3: column 1 of the shell's coefficients is all zeros"),
    ("0.5 0\nH S 3", "5: expected an element and a shell type, such as C SP, or END"),
    ("0.5 1\nH S\n0.5 1\nHe S\n0 1", "8: the exponent 0 isn't above zero"),
    ("O.5 1\nEND\n#BASIS b\n#END\nECP", "8: this ECP block's set seems to be commented out"),
  )
  expect refusal_in_set("H S\n{rows}") == reason
}

test "a file that's cut short never gives part of a set" {
  whole = parse(two_sets)
  for size in 0..two_sets.size {
    part = parse(two_sets[..size]) catch _ { continue }
    expect part == whole[..1]
  }
}
