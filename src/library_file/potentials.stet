// Reads an ECP block, which has the core potentials of the set above it.
part of library_file

// Reads from an ECP line to its END.
fn read_ecp_block(lines: [Line], edit at: Size, set: BasisSet) -> Map<Element, Potential> {
  require at < lines.size, lines[at].has_keyword("ECP")
  claim if succeeds {
    old at < at <= lines.size and format.is_ecp_block(texts(lines)[old at..at], result)
  }

  claim if succeeds {
    result.size > 0 and result.all((element, _) => set.defines(element))
  }

  header = lines[at]
  if header.words.size > 1 { fail header.error("ECP goes on a line of its own") }
  at += 1

  var potentials = Map<Element, Potential>()
  while lines.get(at) is some(line) and not line.is_block_edge() {
    invariant old at < at <= lines.size
      and format.are_potentials(texts(lines)[old at + 1..at], potentials.entry_list())
    invariant potentials.all((element, _) => set.defines(element))

    element = potential_element(line)
    symbol = elements.symbol(element)
    if not set.defines(element) { fail line.error("{symbol} has no shells in {set.name}") }
    if potentials.has(element) {
      fail line.error("{symbol} already has a potential in this block")
    }

    potentials[element] = read_potential(lines, edit at, element)
  }

  // BASIS or ECP here means that the block's END was left out.
  end = lines.get(at) else fail header.error("the ECP block has no END")
  if not end.has_keyword("END") { fail header.error("the ECP block has no END") }
  if end.words.size > 1 { fail end.error("END goes on a line of its own") }
  if potentials.is_empty() { fail header.error("the ECP block has no potentials") }
  at += 1
  potentials
}

fn potential_element(header: Line) -> Element {
  claim if succeeds { header.opens_potential_for(result) }

  if not header.starts_potential() or header.words.size != 3 {
    fail header.error("expected an element, nelec and a number of electrons, such as I nelec 28")
  }

  elements.from_symbol(header.words[0]) else fail header.error("{header.words[0]} isn't an element")
}

// Reads a line such as "I nelec 28", and the channels below it.
fn read_potential(lines: [Line], edit at: Size, element: Element) -> Potential {
  proved require at < lines.size and lines[at].opens_potential_for(element)
  claim if succeeds {
    old at < at <= lines.size and format.is_potential(texts(lines)[old at..at], element, result)
  }

  header = lines[at]
  (symbol, written) = (elements.symbol(element), header.words[2])
  electrons = core_electrons(written, element) else fail header.error(
    "expected a number of electrons from 0 to {element - 1} for {symbol}, not {written}"
  )
  at += 1

  var channels = List<Channel>()
  while lines.get(at) is some(line) and not line.starts_potential() and not line.is_block_edge() {
    invariant old at < at <= lines.size
      and format.are_channels(texts(lines)[old at + 1..at], element, channels)
    invariant channels.all_distinct(channel => channel.name)

    name = channel_name(line, symbol)
    if channels.any(channel => channel.name == name) {
      fail line.error("the potential for {symbol} already has a channel named {name}")
    }

    channels.push(Channel { name, rows: read_terms(lines, edit at) })
  }

  if channels.is_empty() { fail header.error("the potential has no channels") }
  Potential { electrons, written_electrons: written, channels }
}

// A potential leaves an atom at least one electron.
fn core_electrons(word: Str, element: Element) -> u8? {
  electrons = try word.parse_digits(10)
  if electrons < element { u8(electrons) } else { none }
}

fn channel_name(header: Line, symbol: Str) -> Text {
  claim if succeeds { format.names_channel(header.text, symbol, result) }

  if header.words is [written_symbol, name] and written_symbol == symbol {
    if name.equals_no_case_ascii("ul") { return "ul" }
    if name.size == 1 and name[0].is_letter() { return name.upper_ascii() }
  }

  fail header.error(
    "expected a channel such as {symbol} ul or {symbol} S, or else a line with nelec, or END"
  )
}

// Steps past a channel's first line, and reads the rows below it.
fn read_terms(lines: [Line], edit at: Size) -> List<Text> {
  claim if succeeds {
    old at + 1 < at <= lines.size and format.are_terms(texts(lines)[old at + 1..at], result)
  }

  header = lines[at]
  rows = read_rows(lines, edit at)
  if rows.is_empty() { fail header.error("the channel has no rows") }
  for row in rows { check_term(row) }
  rows.map(row => copy row.text)
}

fn check_term(row: Line) {
  claim if succeeds and format.is_plainly_spaced(row.text) { format.is_term(row.text) }

  [power, exponent, coefficient] =
    row.words else fail row.error("expected 3 numbers: a power of r, an exponent and a coefficient")

  if not power.bytes.all(byte => byte.is_digit()) {
    fail row.error("expected a power of r in digits alone, not {power}")
  }

  if not is_number(exponent) { fail row.error("{exponent} isn't a number") }
  if not is_number(coefficient) { fail row.error("{coefficient} isn't a number") }
}
