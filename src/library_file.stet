// Reads the group's library. README.md describes the format.
import scan
import ./basis { BasisSet, Library, Shell, StatedCount }
import ./elements { Element }

pub data BadLibrary { line_number: Int, message: Text }

// A line that's neither blank nor only a comment. `text` stops before any comment.
type Line { number: Int, text: Str, words: List<Str> } where words.size > 0

type Counts = Map<Text, StatedCount>

const digits = ascii_set("0123456789")

fn Line.error(self, message: Str) -> BadLibrary { BadLibrary { line_number: @number, message } }

fn Line.has_keyword(self, keyword: Str) -> Bool { @words[0].equals_no_case_ascii(keyword) }

fn Line.is_row(self) -> Bool { @words[0].get(0) is some('0'..='9' | '+' | '-' | '.') }

// Whether a row is a line of the library, less any comment and the spaces at its end.
spec fn is_line_of(text: Str, row: Str) -> Bool {
  any whole in text.trim_prefix("\u{feff}").lines() { row == whole.cut('#').0.trim_end() }
}

spec fn has_only_rows_from(set: BasisSet, lines: [Line]) -> Bool {
  every _, shells in set.shells {
    every shell in shells { is_made_from(shell, lines) }
  }
}

spec fn is_made_from(shell: Shell, lines: [Line]) -> Bool {
  every row in shell.rows {
    any line in lines { line.text == row }
  }
}

pub fn parse(text: Str) -> Library {
  // No digit is changed on the way in.
  claim if succeeds {
    every set in result {
      every _, shells in set.shells {
        every shell in shells {
          every row in shell.rows { is_line_of(text, row) }
        }
      }
    }
  }

  lines = content_lines(text)
  var at: Size = 0, library = Library(), names = Set<Text>()
  counts = read_counts(lines, edit at)

  while lines.get(at) is some(header) {
    set = read_set(lines, edit at, counts)
    if names.has(set.name) { fail header.error("there's already a set named {set.name}") }
    names.add(set.name)
    library.push(Frozen.of(set))
  }

  if library.is_empty() {
    fail BadLibrary { line_number: 1, message: "there are no basis sets" }
  }

  library
}

fn content_lines(text: Str) -> List<Line> {
  claim every line in result { is_line_of(text, line.text) }

  var lines = List<Line>()
  for index, whole in text.trim_prefix("\u{feff}").lines() {
    content = whole.cut('#').0.trim_end()
    words = content.words().list()
    if words.size > 0 { lines.push(Line { number: index + 1, text: content, words }) }
  }

  lines
}

// Reads any lines such as "FUNCTIONS S=1 P=3" that come next.
fn read_counts(lines: [Line], edit at: Size) -> Counts {
  var counts = Counts()
  while lines.get(at) is some(line) and line.has_keyword("FUNCTIONS") {
    for word in line.words[1..] {
      (kind, count) = parse_count(word) else fail line.error(
        "expected a shell type and a count from 1 to 65535, such as D=5, not {word}"
      )
      if counts.has(kind) { fail line.error("the count for {kind} is stated twice") }
      counts[kind] = count
    }

    at += 1
  }

  counts
}

fn parse_count(word: Str) -> (Text, StatedCount)? {
  (kind, some(count)) = word.cut('=') else return none
  if kind.is_empty() or not kind.bytes.all(byte => byte.is_letter()) { return none }
  (kind.upper_ascii(), try StatedCount.of(try count.parse_digits(10)))
}

// Reads from a BASIS line to its END.
fn read_set(lines: [Line], edit at: Size, file_counts: Counts) -> BasisSet {
  claim if succeeds { has_only_rows_from(result, lines) }

  header = lines[at]
  var set = BasisSet { name: set_name(header), shells: Map() }
  at += 1

  var counts = copy file_counts
  for kind, count in read_counts(lines, edit at) { counts[kind] = count }

  while lines.get(at) is some(line) and not line.has_keyword("BASIS") {
    if line.has_keyword("END") {
      if line.words.size > 1 { fail line.error("END goes on a line of its own") }
      if set.shells.is_empty() { fail header.error("{set.name} has no shells") }
      at += 1
      return set
    }

    (element, shell) = read_shell(lines, edit at, counts)
    set.shells.get_or_insert(element, []).push(shell)
  }

  fail header.error("{set.name} has no END")
}

fn set_name(header: Line) -> Text {
  if header.has_keyword("ECP") { fail header.error("core potentials (ECP) aren't supported") }
  if not header.has_keyword("BASIS") or header.words.size < 2 {
    fail header.error("expected BASIS and the name of a set")
  }

  name = header.words[1..].join(" ")
  if name.has_controls() { fail header.error("the name has a control character") }
  name
}

// Reads a line such as "C SP", and the rows below it.
fn read_shell(lines: [Line], edit at: Size, counts: Counts) -> (Element, Shell) {
  claim if succeeds { is_made_from(result.1, lines) }

  header = lines[at]
  if header.has_keyword("FUNCTIONS") { fail header.error("FUNCTIONS goes above the set's shells") }
  if header.is_row() or header.words.size != 2 {
    fail header.error("expected an element and a shell type, such as C SP, or END")
  }

  (symbol, kind) = (header.words[0], header.words[1].upper_ascii())
  element = elements.from_symbol(symbol) else fail header.error("{symbol} isn't an element")
  stated_count =
    counts.get(kind) else fail header.error("no FUNCTIONS line states the count for {kind} shells")

  at += 1
  first = at
  while lines.get(at) is some(line) and line.is_row() { at += 1 }
  rows = lines[first..at]
  if rows.is_empty() {
    fail header.error("the shell has no exponents or coefficients")
  }

  contractions = count_contractions(rows, kind, columns_per_shell(kind, stated_count))
  (element, Shell { kind, stated_count, contractions, rows: rows.map(row => copy row.text) })
}

// A shell takes a column of coefficients for each letter of its type, so SP takes two. Some
// libraries write L for SP, and its count tells that from the L that comes after K.
fn columns_per_shell(kind: Str, stated_count: StatedCount) -> Size {
  if kind == "L" and stated_count == 4 { 2 } else { kind.size }
}

// Columns beyond the first shell's are further shells on the same exponents.
fn count_contractions(rows: [Line], kind: Str, per_shell: Size) -> Size {
  require rows.size > 0, per_shell > 0

  columns = rows[0].words.size - 1
  if columns == 0 or columns % per_shell != 0 {
    needed = per_shell.with_noun("coefficient", "coefficients")
    fail rows[0].error("expected an exponent, and then {needed} for each {kind} shell")
  }

  for row in rows {
    if row.words.first_where(word => not is_number(word)) is some(word) {
      fail row.error("{word} isn't a number")
    }

    if row.words.size != columns + 1 {
      fail row.error("expected {columns + 1} numbers, as in the shell's first row")
    }
  }

  columns / per_shell
}

// Fortran's D is allowed in place of E, as in 0.15D+01.
fn is_number(word: Str) -> Bool {
  var input = scan.new(word)
  _ = input.eat("+") or input.eat("-")
  whole = input.eat_while(digits)
  fraction = if input.eat(".") { input.eat_while(digits) } else { "" }
  if whole.is_empty() and fraction.is_empty() { return false }
  if input.is_at_end() { return true }

  if not input.next() is some('E' | 'e' | 'D' | 'd') { return false }
  _ = input.eat("+") or input.eat("-")
  not input.eat_while(digits).is_empty() and input.is_at_end()
}
