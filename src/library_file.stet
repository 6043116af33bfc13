// Reads the group's library. README.md describes the format.
part proofs/library_file

import scan
import unicode
import ./basis { BasisSet, Channel, Library, Potential, Shell, StatedCount }
import ./elements { Element }
import ./library_format as format { Counts }

pub data BadLibrary { line_number: Int, message: Text }

// A line that's neither blank nor only a comment. `text` stops before any comment.
type Line { number: Int, text: Str, words: List<Str> } where words.size > 0
  claim @words == @text.word_list()

// What makes two shells of a set the same. The spacing of their rows doesn't count.
type ShellKey { element: Element, kind: Text, numbers: List<List<Str>> }

const digits = ascii_set("0123456789")
const line_breaks = ascii_set("\n\r\x0c")
const before_first_figure = ascii_set("+-0.")

// Only a set's name may have an unseen character in a word. On any other line that's the thing to
// mend, and the message would seem to be false of what the student can see.
fn Line.error(self, message: Str) -> BadLibrary {
  if not @has_keyword("BASIS") and @words.join("").chars.first_where(is_unseen) is some(blank) {
    return @blank_error(blank)
  }

  BadLibrary { line_number: @number, message }
}

fn Line.blank_error(self, blank: Char) -> BadLibrary {
  code = "U+{Int(blank).hex(4).upper_ascii()}"
  BadLibrary {
    line_number: @number,
    message: "the line has {blank_name(blank)} ({code}), where only spaces and tabs may be",
  }
}

fn is_unseen(char: Char) -> Bool { char.is_space() or unicode.is_default_ignorable(char) }

table blank_name(blank: Char) -> Str {
  '\x0b'   => "a vertical tab"
  '\x0c'   => "a form feed"
  '\r'     => "a carriage return"
  '\u{a0}' => "a no-break space"
  else     => "an invisible character"
}

fn Line.has_keyword(self, keyword: Str) -> Bool { @words[0].equals_no_case_ascii(keyword) }

fn starts_like_number(word: Str) -> Bool { word.get(0) is some('0'..='9' | '+' | '-' | '.') }

// If the first number has a slip, as in "O.50 1.0", the second still shows that it's a row. But
// "I 5" is likelier to be a slip for "I S".
fn Line.is_row(self) -> Bool {
  if starts_like_number(@words[0]) { return true }
  second = @words.get(1) else return false
  starts_like_number(second)
    and not @is_heading()
    and (@words.size > 2 or elements.from_symbol(@words[0]) is none)
}

// Whether it looks like the first line of a shell or a channel, or begins or ends a larger part.
fn Line.is_heading(self) -> Bool {
  @ends_potential()
    or @words is [symbol, kind] and symbol.size <= 2 and are_letters(symbol) and are_letters(kind)
}

fn are_letters(word: Str) -> Bool { word.bytes.all(byte => byte.is_letter()) }

fn Line.starts_potential(self) -> Bool {
  @words.get(1) is some(word) and word.equals_no_case_ascii("nelec")
}

// BASIS or ECP inside an ECP block means that the block's END was left out.
fn Line.is_past_potentials(self) -> Bool {
  @has_keyword("END") or @has_keyword("BASIS") or @has_keyword("ECP")
}

fn Line.ends_potential(self) -> Bool { @starts_potential() or @is_past_potentials() }

pub fn parse(text: Str) -> Library {
  // Nothing in the file is dropped, changed, added to or filed in the wrong place.
  claim if succeeds { format.describes(text, result) }
  claim if succeeds { result.size > 0 and result.all_distinct(set => set.name) }

  // So no total can count the same shell twice for one atom.
  claim if succeeds { result.all(set => format.has_no_repeats(set)) }

  // Nor can it count a function that's zero everywhere, or one that never falls off.
  claim if succeeds { result.all(set => format.has_only_real_shells(set)) }

  // A potential never comes without the shells that were made for it.
  claim if succeeds {
    result.all(set => set.potentials.all((element, _) => set.defines(element)))
  }

  lines = content_lines(text)
  var at: Size = 0, library = Library(), names = Set<Text>()
  counts = read_counts(lines, edit at)

  spec first = at
  while lines.get(at) is some(header) {
    invariant first <= at <= lines.size
      and format.are_sets(texts(lines)[first..at], counts, library)
    invariant library.all_distinct(set => set.name) and every set in library { names.has(set.name) }

    spec start = at
    var set = read_basis_block(lines, edit at, counts)
    spec middle = at
    if names.has(set.name) { fail header.error("there's already a set named {set.name}") }
    if lines.get(at) is some(line) and line.has_keyword("ECP") {
      set.potentials = read_ecp_block(lines, edit at, set)
    }

    prove texts(lines)[start..at][..middle - start] == texts(lines)[start..middle]
    prove texts(lines)[start..at][middle - start..] == texts(lines)[middle..at]
    prove format.is_set(texts(lines)[start..at], counts, set)
    names.add(set.name)
    library.push(Frozen.of(set))
  }

  if library.is_empty() {
    fail BadLibrary { line_number: 1, message: "there are no basis sets" }
  }

  library
}

fn content_lines(text: Str) -> List<Line> {
  claim if succeeds { texts(result) == format.content_of(text) }

  all_lines = text.trim_prefix("\u{feff}").lines()
  var lines = List<Line>()
  for index, whole in all_lines {
    // An editor may show this as two lines, and reading it as one would lose the second.
    if whole.trim().has('\r') {
      fail BadLibrary {
        line_number: index + 1,
        message: "a line ends with CR alone, so save the file with LF or CR LF line endings",
      }
    }

    content = whole.cut('#').0.trim_end()
    words = content.words().list()
    if words.is_empty() { continue }

    // Without its comments, such a block would seem to belong to the set above.
    line = Line { number: index + 1, text: content, words }
    if line.has_keyword("ECP")
        and has_commented_set(all_lines[(lines.last()?.number else 0)..index]) {
      fail line.error("this ECP block's set seems to be commented out")
    }

    lines.push(line)
  }

  lines
}

fn has_commented_set(comments: [Str]) -> Bool {
  start = comments.find_where(comment => opens_with(comment, "BASIS")) else return false
  comments[start + 1..].any(comment => opens_with(comment, "END"))
}

fn opens_with(comment: Str, keyword: Str) -> Bool {
  unicode.words(comment.replace("#", " ")).first() is some(word)
    and word.equals_no_case_ascii(keyword)
}

// Reads any lines such as "FUNCTIONS S=1 P=3" that come next.
fn read_counts(lines: [Line], edit at: Size) -> Counts {
  require at <= lines.size
  claim if succeeds {
    old at <= at <= lines.size and format.are_counts(texts(lines)[old at..at], result)
  }

  var counts = Counts()
  while lines.get(at) is some(line) and line.has_keyword("FUNCTIONS") {
    invariant old at <= at <= lines.size and format.are_counts(texts(lines)[old at..at], counts)

    spec earlier = texts(lines)[old at..at].flat_map(format.after_keyword)
    for done, word in line.words[1..] {
      invariant format.are_entries(earlier + format.after_keyword(line.text)[..done], counts)

      (kind, count) = parse_count(word) else fail line.error(
        "expected a shell type and a count from 1 to 65535, such as D=5, not {word}"
      )
      if counts.has(kind) { fail line.error("the count for {kind} is stated twice") }
      counts[kind] = count
    }

    at += 1
  }

  counts
}

fn parse_count(word: Str) -> (Text, StatedCount)? {
  claim if result is some((kind, count)) { format.states(word, kind, count) }

  (kind, some(count)) = word.cut('=') else return none
  if kind.is_empty() or not are_letters(kind) { return none }
  (kind.upper_ascii(), try StatedCount.of(try count.parse_digits(10)))
}

// Reads from a BASIS line to its END.
fn read_basis_block(lines: [Line], edit at: Size, file_counts: Counts) -> BasisSet {
  claim if succeeds {
    old at < at <= lines.size
      and format.is_basis_block(texts(lines)[old at..at], file_counts, result.name, result.shells)
  }

  claim if succeeds {
    format.has_no_repeats(result)
      and format.has_only_real_shells(result)
      and result.potentials.is_empty()
  }

  header = lines[at]
  var set = BasisSet { name: set_name(header), shells: Map(), potentials: Map() }
  at += 1

  own_counts = read_counts(lines, edit at)
  var counts = copy file_counts
  for kind, count in own_counts { counts[kind] = count }
  prove every kind: Text {
    counts.get(kind) == (own_counts.get(kind) else file_counts.get(kind))
  }

  // A repeat is only reported at END, since a shell that's cut short by a bad line may look like
  // one.
  var first_lines = Map<ShellKey, Int>(), repeat: BadLibrary? = none
  spec first = at
  spec var shells: List<(Element, Shell)> = []
  while lines.get(at) is some(line) and not line.has_keyword("BASIS") {
    invariant first <= at <= lines.size and format.are_shells(texts(lines)[first..at], shells)
    invariant format.have_stated_counts(shells, own_counts, file_counts)
    invariant format.are_filed_in(set.shells, shells) and format.is_header(header.text, set.name)
    invariant format.has_only_real_shells(set) and if at == first { set.shells.is_empty() }
    invariant are_all_noted(set, first_lines) and if repeat is none { format.has_no_repeats(set) }

    if line.has_keyword("END") {
      if line.words.size > 1 { fail line.error("END goes on a line of its own") }
      if set.shells.is_empty() { fail header.error("{set.name} has no shells") }
      if repeat is some(error) { fail error }
      spec whole = texts(lines)[old at..at + 1]
      prove whole[1..first - old at] == texts(lines)[old at + 1..first]
      prove whole[first - old at..whole.size - 1] == texts(lines)[first..at]
      proof makes_a_basis_block(whole, first - old at, own_counts, file_counts, shells, set)
      at += 1
      return set
    }

    start = at
    (element, shell) = read_shell(lines, edit at, counts)
    key = ShellKey {
      element,
      kind: shell.kind,
      numbers: lines[start + 1..at].map(row => row.words),
    }

    prove key.numbers == format.numbers_of(shell)
    prove if not first_lines.has(key) {
      every other in (set.shells.get(element) else []) { not is_key_of(key, element, other) }
    }

    if first_lines.put(key, line.number) is some(earlier) and repeat is none {
      symbol = elements.symbol(element)
      repeat = line.error("{symbol} already has this {shell.kind} shell, on line {earlier}")
    }

    spec shells = shells + [(element, shell)]
    set.shells.get_or_insert(element, []).push(shell)
    prove texts(lines)[first..at][..start - first] == texts(lines)[first..start]
    prove texts(lines)[first..at][start - first..] == texts(lines)[start..at]
  }

  fail header.error("{set.name} has no END")
}

fn set_name(header: Line) -> Text {
  claim if succeeds { format.is_header(header.text, result) }

  if header.has_keyword("ECP") {
    fail header.error("an ECP block goes straight after a set's END, and a set has at most one")
  }

  if not header.has_keyword("BASIS") or header.words.size < 2 {
    fail header.error("expected BASIS and the name of a set")
  }

  name = header.words[1..].join(" ")
  if name.has_controls() { fail header.error("the name has a control character") }
  name
}

// Reads a line such as "C SP", and the rows below it.
fn read_shell(lines: [Line], edit at: Size, counts: Counts) -> (Element, Shell) {
  claim if succeeds {
    old at < at <= lines.size and format.is_shell(texts(lines)[old at..at], result.0, result.1)
  }

  claim if succeeds { counts.get(result.1.kind) == result.1.stated_count }
  claim if succeeds { format.is_real(format.numbers_of(result.1)) }

  header = lines[at]
  (element, kind, stated_count) = shell_heading(header, counts)
  rows = read_rows(lines, edit at)
  if rows.is_empty() {
    fail header.error("the shell has no exponents or coefficients")
  }

  contractions = count_contractions(rows, kind, columns_per_shell(kind, stated_count))
  for row in rows {
    exponent = row.words[0]
    if exponent.starts_with("-") or is_zero(exponent) {
      fail row.error("the exponent {exponent} isn't above zero")
    }
  }

  if column_of_zeros(rows) is some(column) {
    // If a bad line has cut off the rest of the column, that's the line to mend.
    if lines.get(at) is some(line) and not line.is_heading() { _ = shell_heading(line, counts) }
    fail header.error("column {column} of the shell's coefficients is all zeros")
  }

  shell = Shell { kind, stated_count, contractions, rows: rows.map(row => copy row.text) }
  prove format.numbers_of(shell).size == rows.size
    and every row in 0..rows.size { format.numbers_of(shell)[row] == rows[row].words }
  (element, shell)
}

// Steps past the heading of a shell or a channel, and returns the rows below it. The first may look
// like anything but a heading, so that a slip in it isn't taken to mean that there are no rows.
fn read_rows(lines: [Line], edit at: Size) -> [Line] {
  require at < lines.size
  claim if succeeds {
    old at < at <= lines.size and identical(result, lines[old at + 1..at])
  }

  claim if succeeds { result.all(row => format.is_plainly_spaced(row.text)) }

  at += 1
  first = at
  while lines.get(at) is some(line) and (line.is_row() or at == first and not line.is_heading()) {
    if line.text.bytes.find_in(line_breaks) is some(position) {
      fail line.blank_error(Char(line.text[position]))
    }

    at += 1
  }

  lines[first..at]
}

fn shell_heading(header: Line, counts: Counts) -> (Element, Text, StatedCount) {
  if header.has_keyword("FUNCTIONS") { fail header.error("FUNCTIONS goes above the set's shells") }
  if header.is_row() or header.words.size != 2 {
    fail header.error("expected an element and a shell type, such as C SP, or END")
  }

  (symbol, kind) = (header.words[0], header.words[1].upper_ascii())
  element = elements.from_symbol(symbol) else fail header.error("{symbol} isn't an element")
  stated_count =
    counts.get(kind) else fail header.error("no FUNCTIONS line states the count for {kind} shells")

  (element, kind, stated_count)
}

// The rows have to be of one length. The first column of coefficients is number 1.
fn column_of_zeros(rows: [Line]) -> Size? {
  claim if result is none {
    every column in 1..rows[0].words.size {
      any row in rows {
        column < row.words.size and not format.is_zero(row.words[column])
      }
    }
  }

  for column in 1..rows[0].words.size {
    if rows.all(row => is_zero(row.words[column])) { return column }
  }

  none
}

// A shell takes a column of coefficients for each letter of its type, so SP takes two. Some
// libraries write L for SP, and its count tells that from the L that comes after K.
fn columns_per_shell(kind: Str, stated_count: StatedCount) -> Size {
  if kind == "L" and stated_count == 4 { 2 } else { kind.size }
}

// Columns beyond the first shell's are further shells on the same exponents.
fn count_contractions(rows: [Line], kind: Str, per_shell: Size) -> Size {
  require rows.size > 0, per_shell > 0
  claim if succeeds {
    result > 0 and every row in rows {
      row.words.size == 1 + per_shell * result and row.words.all(word => format.is_numeral(word))
    }
  }

  columns = rows[0].words.size - 1
  if columns == 0 or columns % per_shell != 0 {
    needed = per_shell.with_noun("coefficient", "coefficients")
    fail rows[0].error("expected an exponent, and then {needed} for each {kind} shell")
  }

  for row in rows {
    if row.words.first_where(word => not is_number(word)) is some(word) {
      fail row.error("{word} isn't a number")
    }

    if row.words.size != columns + 1 {
      fail row.error("expected {columns + 1} numbers, as in the shell's first row")
    }
  }

  columns / per_shell
}

// Reads from an ECP line to its END.
fn read_ecp_block(lines: [Line], edit at: Size, set: BasisSet) -> Map<Element, Potential> {
  require at < lines.size, lines[at].has_keyword("ECP")
  claim if succeeds {
    old at < at <= lines.size and format.is_ecp_block(texts(lines)[old at..at], result)
  }

  claim if succeeds {
    result.size > 0 and result.all((element, _) => set.defines(element))
  }

  header = lines[at]
  if header.words.size > 1 { fail header.error("ECP goes on a line of its own") }
  at += 1

  var potentials = Map<Element, Potential>()
  while lines.get(at) is some(line) and not line.is_past_potentials() {
    invariant old at < at <= lines.size
      and format.are_potentials(texts(lines)[old at + 1..at], potentials.entry_list())
    invariant potentials.all((element, _) => set.defines(element))

    element = potential_element(line)
    symbol = elements.symbol(element)
    if not set.defines(element) { fail line.error("{symbol} has no shells in {set.name}") }
    if potentials.has(element) {
      fail line.error("{symbol} already has a potential in this block")
    }

    potentials[element] = read_potential(lines, edit at, element)
  }

  end = lines.get(at) else fail header.error("the ECP block has no END")
  if not end.has_keyword("END") { fail header.error("the ECP block has no END") }
  if end.words.size > 1 { fail end.error("END goes on a line of its own") }
  if potentials.is_empty() { fail header.error("the ECP block has no potentials") }
  at += 1
  potentials
}

fn potential_element(header: Line) -> Element {
  claim if succeeds { header.opens_potential_for(result) }

  if not header.starts_potential() or header.words.size != 3 {
    fail header.error("expected an element, nelec and a number of electrons, such as I nelec 28")
  }

  elements.from_symbol(header.words[0]) else fail header.error("{header.words[0]} isn't an element")
}

// Reads a line such as "I nelec 28", and the channels below it.
fn read_potential(lines: [Line], edit at: Size, element: Element) -> Potential {
  proved require at < lines.size and lines[at].opens_potential_for(element)
  claim if succeeds {
    old at < at <= lines.size and format.is_potential(texts(lines)[old at..at], element, result)
  }

  header = lines[at]
  (symbol, written) = (elements.symbol(element), header.words[2])
  electrons = core_electrons(written, element) else fail header.error(
    "expected a number of electrons from 0 to {element - 1} for {symbol}, not {written}"
  )
  at += 1

  var channels = List<Channel>()
  while lines.get(at) is some(line) and not line.ends_potential() {
    invariant old at < at <= lines.size
      and format.are_channels(texts(lines)[old at + 1..at], element, channels)
    invariant channels.all_distinct(channel => channel.name)

    name = channel_name(line, symbol)
    if channels.any(channel => channel.name == name) {
      fail line.error("the potential for {symbol} already has a channel named {name}")
    }

    channels.push(Channel { name, rows: read_terms(lines, edit at) })
  }

  if channels.is_empty() { fail header.error("the potential has no channels") }
  Potential { electrons, written_electrons: written, channels }
}

// A potential leaves an atom at least one electron.
fn core_electrons(word: Str, element: Element) -> u8? {
  electrons = try word.parse_digits(10)
  if electrons < element { u8(electrons) } else { none }
}

fn channel_name(header: Line, symbol: Str) -> Text {
  claim if succeeds { format.names_channel(header.text, symbol, result) }

  if header.words is [written_symbol, name] and written_symbol == symbol {
    if name.equals_no_case_ascii("ul") { return "ul" }
    if name.size == 1 and name[0].is_letter() { return name.upper_ascii() }
  }

  fail header.error(
    "expected a channel such as {symbol} ul or {symbol} S, or else a line with nelec, or END"
  )
}

// Steps past a channel's first line, and reads the rows below it.
fn read_terms(lines: [Line], edit at: Size) -> List<Text> {
  claim if succeeds {
    old at + 1 < at <= lines.size and format.are_terms(texts(lines)[old at + 1..at], result)
  }

  header = lines[at]
  rows = read_rows(lines, edit at)
  if rows.is_empty() { fail header.error("the channel has no rows") }
  for row in rows { check_term(row) }
  rows.map(row => copy row.text)
}

fn check_term(row: Line) {
  claim if succeeds and format.is_plainly_spaced(row.text) { format.is_term(row.text) }

  [power, exponent, coefficient] =
    row.words else fail row.error("expected 3 numbers: a power of r, an exponent and a coefficient")

  if not power.bytes.all(byte => byte.is_digit()) {
    fail row.error("expected a power of r in digits alone, not {power}")
  }

  if not is_number(exponent) { fail row.error("{exponent} isn't a number") }
  if not is_number(coefficient) { fail row.error("{coefficient} isn't a number") }
}

// Fortran's D is allowed in place of E, as in 0.15D+01.
fn is_number(word: Str) -> Bool {
  claim if result { format.is_numeral(word) }

  var input = scan.new(word)
  _ = input.eat("+") or input.eat("-")
  whole = input.eat_while(digits)
  fraction = if input.eat(".") { input.eat_while(digits) } else { "" }
  if whole.is_empty() and fraction.is_empty() { return false }
  if input.is_at_end() { return true }

  if not input.next() is some('E' | 'e' | 'D' | 'd') { return false }
  _ = input.eat("+") or input.eat("-")
  not input.eat_while(digits).is_empty() and input.is_at_end()
}

// This goes by the number's digits, since a float would take 1.0E-400 for zero.
fn is_zero(number: Str) -> Bool {
  claim if not result { not format.is_zero(number) }

  number.get(number.bytes.skip(0, before_first_figure)) is not some('1'..='9')
}
