// Libraries for generated tests. What a test expects of one comes from what was drawn, and never
// from what the program read.

import ./basis

// There are few of these, so that sets overlap and tie.
pub table Symbol | written: Str | element: Int {
  hydrogen       | "H"          | 1
  carbon         | "C"          | 6
  cobalt         | "Co"         | 27
}

pub table Kind | written: Str | usual_count: Int {
  s            | "S"          | 1
  sp           | "SP"         | 4
  d            | "D"          | 5
}

pub table Ending | written: Str {
  plain          | ""
  zeros          | "000"
  fortran        | "D+00"
  small          | "e-7"
}

// What comes between one line's content and the next's.
pub table Break | written: Str {
  unix          | "\n"
  windows       | "\r\n"
  spaces        | " \t\n"
  comment       | " # END 1 1\n"
  blank_lines   | "\n\n  \n# H S\n"
}

pub type Few = Int where 1 <= it <= 3

// A count that's stated for one type, in place of its usual one.
pub data Unusual { kind: Kind, count: basis.StatedCount }

pub data DrawnShell {
  symbol: Symbol,
  kind: Kind,
  contractions: Few,
  primitives: Few,
  digits: u64,
  ending: Ending,
}

pub table ChannelName | written: Str {
  local               | "ul"
  s                   | "S"
  u                   | "U"
}

pub data DrawnChannel { name: ChannelName, terms: Few, digits: u64, ending: Ending }
pub type OtherChannels = List<DrawnChannel> where it.size <= 2

pub data DrawnPotential {
  symbol: Symbol,
  core: u8,
  has_leading_zero: Bool,
  first: DrawnChannel,
  others: OtherChannels,
}

pub type Potentials = List<DrawnPotential> where it.size <= 4
pub type OtherShells = List<DrawnShell> where it.size <= 6

// D=6 has a case of its own, since a count that's drawn freely would seldom be that.
pub type OwnCount = unstated | six_d | unusual(Unusual)
pub data DrawnSet { own_count: OwnCount, first: DrawnShell, others: OtherShells, cores: Potentials }

pub type OtherSets = List<DrawnSet> where it.size <= 5

pub data DrawnLibrary {
  file_count: Unusual?,
  first: DrawnSet,
  others: OtherSets,
  line_break: Break,
  is_lower_case: Bool,
}

pub fn DrawnShell.rows(self) -> List<Text> {
  // A column of zeros would be refused.
  coefficients = " -0.{max(@digits, 1)}{@ending.written}".repeat(@contractions * @kind.written.size)
  List.filled_by(@primitives, at => "  {at}.50{coefficients}")
}

// The shell as a printout should have it.
pub fn DrawnShell.printed(self) -> Text {
  "{@symbol.written} {@kind.written}\n{@rows().join("\n")}\n"
}

// Shells that come out the same are only written once, since the library would be refused.
pub fn distinct(shells: [DrawnShell]) -> List<DrawnShell> {
  Map.of(shells, shell => ((shell.symbol, shell.kind, shell.rows()), shell)).values()
}

pub fn DrawnSet.shells(self) -> List<DrawnShell> { distinct([@first] + @others) }

fn DrawnSet.stated(self) -> Unusual? {
  match @own_count {
    :unstated => none
    :six_d => Unusual { kind: :d, count: 6 }
    :unusual(stated) => stated
  }
}

pub fn DrawnSet.shells_of(self, symbol: Symbol) -> List<DrawnShell> {
  @shells().filter(shell => shell.symbol == symbol)
}

pub fn DrawnChannel.rows(self) -> List<Text> {
  List.filled_by(@terms, at => "  {at} 1.50 -0.{@digits}{@ending.written}")
}

pub fn DrawnPotential.electrons(self) -> Int { @core % @symbol.element }

pub fn DrawnPotential.written_electrons(self) -> Text {
  "{if @has_leading_zero { "0" } else { "" }}{@electrons()}"
}

// A channel is only named once, since the library would be refused.
pub fn DrawnPotential.channels(self) -> List<DrawnChannel> {
  Map.of([@first] + @others, channel => (channel.name, channel)).values()
}

// For the same reason, there's at most one for each element that has shells.
pub fn DrawnSet.potentials(self) -> List<DrawnPotential> {
  Map
    .of(@cores, potential => (potential.symbol, potential))
    .values()
    .filter(potential => @shells_of(potential.symbol).size > 0)
}

pub fn DrawnSet.potential_of(self, symbol: Symbol) -> DrawnPotential? {
  @potentials().first_where(potential => potential.symbol == symbol)
}

pub fn DrawnLibrary.sets(self) -> List<DrawnSet> { [@first] + @others }

// The names run against the library's order, so that sorting by name would show.
pub fn DrawnLibrary.name(self, at: Int) -> Text { "set {@sets().size - at}" }

fn DrawnLibrary.count_in_file(self, kind: Kind) -> Int {
  if @file_count is some(stated) and stated.kind == kind { stated.count } else { kind.usual_count }
}

pub fn DrawnLibrary.count(self, set: DrawnSet, kind: Kind) -> Int {
  if set.stated() is some(stated) and stated.kind == kind { return stated.count }
  @count_in_file(kind)
}

fn DrawnLibrary.cased(self, word: Str) -> Text {
  if @is_lower_case { word.lower_ascii() } else { word }
}

fn DrawnLibrary.ecp_block(self, set: DrawnSet) -> List<Text> {
  var lines: List<Text> = [@cased("ECP")]
  for potential in set.potentials() {
    symbol = potential.symbol.written
    lines.push("{symbol} {@cased("NELEC")} {potential.written_electrons()}")
    for channel in potential.channels() {
      lines.push("{symbol} {@cased(channel.name.written.upper_ascii())}")
      lines.append(channel.rows())
    }
  }

  lines + [@cased("END")]
}

// The shells are given separately, so that a test can add to the set's own.
pub fn DrawnLibrary.set_lines(self, name: Str, set: DrawnSet, shells: [DrawnShell]) -> List<Text> {
  var lines: List<Text> = ["{@cased("BASIS")} {name}"]
  if set.stated() is some(stated) {
    lines.push(@cased("FUNCTIONS {stated.kind.written}={stated.count}"))
  }

  for shell in shells {
    lines.push("{shell.symbol.written} {@cased(shell.kind.written)}")
    lines.append(shell.rows())
  }

  lines.push(@cased("END"))
  if set.potentials().size > 0 { lines.append(@ecp_block(set)) }
  lines
}

pub fn DrawnLibrary.text(self) -> Text {
  var lines = Kind.all.map(kind => @cased("FUNCTIONS {kind.written}={@count_in_file(kind)}"))
  for at, set in @sets() { lines.append(@set_lines(@name(at), set, set.shells())) }
  lines.join(@line_break.written)
}

// Whether a line that's put in before line `at` would be inside an ECP block.
pub fn is_in_ecp_block(lines: [Text], at: Size) -> Bool {
  keywords = lines[..at].map(line => line.first_bytes(3).upper_ascii())
  keywords.last_where(word => word == "ECP" or word == "END") == "ECP"
}

// This is the first line of a shell, a potential or a channel.
pub fn starts_with_symbol(line: Str) -> Bool {
  Symbol.all.any(symbol => line.starts_with("{symbol.written} "))
}
