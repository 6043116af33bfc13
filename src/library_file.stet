// Reads the group's library. README.md describes the format. This file reads the counts and the
// sets. Its parts split the text into lines, and read what's inside a set.
part library_file/lines, library_file/blanks, library_file/comments
part library_file/shells, library_file/potentials, library_file/numbers
part proofs/library_file

import scan
import unicode
import ./basis { BasisSet, Channel, Library, Potential, Shell, StatedCount }
import ./elements { Element }
import ./library_format as format { Counts }

pub type BadLibrary { pub readonly line_number: Int, problem: Problem }

type Problem = no_sets | lone_cr | odd_separator(Char) | in_words(message: Text, unseen: Char?)

pub fn BadLibrary.reason(self) -> Text {
  match @problem {
    :no_sets => "there are no basis sets"
    :lone_cr => "a line ends with CR alone, so save the file with LF or CR LF line endings"
    :odd_separator(blank) => blank_reason(blank)
    // The message would seem to be false of what the student can see.
    :in_words(_, some(unseen)) => blank_reason(unseen)
    :in_words(message, none) => message
  }
}

// What makes two shells of a set the same. The spacing of their rows doesn't count.
type ShellKey { element: Element, kind: Text, numbers: List<List<Str>> }

pub fn parse(text: Str) -> Library {
  // Nothing in the file is dropped, changed, added to or filed in the wrong place.
  claim if succeeds { format.describes(text, result) }
  claim if succeeds { result.size > 0 and result.all_distinct(set => set.name) }

  // So no total can count the same shell twice for one atom.
  claim if succeeds { result.all(set => format.has_no_repeats(set)) }

  // Nor can it count a function that's zero everywhere, or one that never falls off.
  claim if succeeds { result.all(set => format.has_only_real_shells(set)) }

  // A potential never comes without the shells that were made for it.
  claim if succeeds {
    result.all(set => set.potentials.all((element, _) => set.defines(element)))
  }

  lines = read_lines(text)
  var at: Size = 0, library = Library(), names = Set<Text>()
  counts = read_counts(lines, edit at)

  spec first = at
  while lines.get(at) is some(header) {
    invariant first <= at <= lines.size
      and format.are_sets(texts(lines)[first..at], counts, library)
    invariant library.all_distinct(set => set.name) and every set in library { names.has(set.name) }

    spec start = at
    var set = read_basis_block(lines, edit at, counts)
    spec middle = at
    if names.has(set.name) { fail header.error("there's already a set named {set.name}") }
    if lines.get(at) is some(line) and line.has_keyword("ECP") {
      set.potentials = read_ecp_block(lines, edit at, set)
    }

    prove texts(lines)[start..at][..middle - start] == texts(lines)[start..middle]
    prove texts(lines)[start..at][middle - start..] == texts(lines)[middle..at]
    prove format.is_set(texts(lines)[start..at], counts, set)
    names.add(set.name)
    library.push(Frozen.of(set))
  }

  if library.is_empty() { fail BadLibrary { line_number: 1, problem: :no_sets } }

  library
}

// Reads any lines such as "FUNCTIONS S=1 P=3" that come next.
fn read_counts(lines: [Line], edit at: Size) -> Counts {
  require at <= lines.size
  claim if succeeds {
    old at <= at <= lines.size and format.are_counts(texts(lines)[old at..at], result)
  }

  var counts = Counts()
  while lines.get(at) is some(line) and line.has_keyword("FUNCTIONS") {
    invariant old at <= at <= lines.size and format.are_counts(texts(lines)[old at..at], counts)

    spec earlier = texts(lines)[old at..at].flat_map(format.after_keyword)
    for done, word in line.words[1..] {
      invariant format.are_entries(earlier + format.after_keyword(line.text)[..done], counts)

      (kind, count) = parse_count(word) else fail line.error(
        "expected a shell type and a count from 1 to 65535, such as D=5, not {word}"
      )
      if counts.has(kind) { fail line.error("the count for {kind} is stated twice") }
      counts[kind] = count
    }

    at += 1
  }

  counts
}

fn parse_count(word: Str) -> (Text, StatedCount)? {
  claim if result is some((kind, count)) { format.states(word, kind, count) }

  (kind, some(count)) = word.cut('=') else return none
  if kind.is_empty() or not are_letters(kind) { return none }
  (kind.upper_ascii(), try StatedCount.of(try count.parse_digits(10)))
}

// Reads from a BASIS line to its END.
fn read_basis_block(lines: [Line], edit at: Size, file_counts: Counts) -> BasisSet {
  claim if succeeds {
    old at < at <= lines.size
      and format.is_basis_block(texts(lines)[old at..at], file_counts, result.name, result.shells)
  }

  claim if succeeds {
    format.has_no_repeats(result)
      and format.has_only_real_shells(result)
      and result.potentials.is_empty()
  }

  header = lines[at]
  var set = BasisSet { name: set_name(header), shells: Map(), potentials: Map() }
  at += 1

  own_counts = read_counts(lines, edit at)
  var counts = copy file_counts
  for kind, count in own_counts { counts[kind] = count }
  prove every kind: Text {
    counts.get(kind) == (own_counts.get(kind) else file_counts.get(kind))
  }

  // A repeat is only reported at END, since a shell that's cut short by a bad line may look like
  // one.
  var first_lines = Map<ShellKey, Int>(), repeat: BadLibrary? = none
  spec first = at
  spec var shells: List<(Element, Shell)> = []
  while lines.get(at) is some(line) and not line.has_keyword("BASIS") {
    invariant first <= at <= lines.size and format.are_shells(texts(lines)[first..at], shells)
    invariant format.have_stated_counts(shells, own_counts, file_counts)
    invariant format.are_filed_in(set.shells, shells) and format.is_header(header.text, set.name)
    invariant format.has_only_real_shells(set) and if at == first { set.shells.is_empty() }
    invariant are_all_noted(set, first_lines) and if repeat is none { format.has_no_repeats(set) }

    if line.has_keyword("END") {
      if line.words.size > 1 { fail line.error("END goes on a line of its own") }
      if set.shells.is_empty() { fail header.error("{set.name} has no shells") }
      if repeat is some(error) { fail error }
      spec whole = texts(lines)[old at..at + 1]
      prove whole[1..first - old at] == texts(lines)[old at + 1..first]
      prove whole[first - old at..whole.size - 1] == texts(lines)[first..at]
      proof makes_a_basis_block(whole, first - old at, own_counts, file_counts, shells, set)
      at += 1
      return set
    }

    start = at
    (element, shell) = read_shell(lines, edit at, counts)
    key = ShellKey {
      element,
      kind: shell.kind,
      numbers: lines[start + 1..at].map(row => row.words),
    }

    prove key.numbers == format.numbers_of(shell)
    prove if not first_lines.has(key) {
      every other in (set.shells.get(element) else []) { not is_key_of(key, element, other) }
    }

    if first_lines.put(key, line.number) is some(earlier) and repeat is none {
      symbol = elements.symbol(element)
      repeat = line.error("{symbol} already has this {shell.kind} shell, on line {earlier}")
    }

    spec shells = shells + [(element, shell)]
    set.shells.get_or_insert(element, []).push(shell)
    prove texts(lines)[first..at][..start - first] == texts(lines)[first..start]
    prove texts(lines)[first..at][start - first..] == texts(lines)[start..at]
  }

  fail header.error("{set.name} has no END")
}

fn set_name(header: Line) -> Text {
  claim if succeeds { format.is_header(header.text, result) }

  if header.has_keyword("ECP") {
    fail header.error("an ECP block goes straight after a set's END, and a set has at most one")
  }

  if not header.has_keyword("BASIS") or header.words.size < 2 {
    fail header.error("expected BASIS and the name of a set")
  }

  name = header.words[1..].join(" ")
  if name.has_controls() { fail header.error("the name has a control character") }
  name
}
