// Splits the text into lines, and tells what kind each one is.
part of library_file

// A line that's neither blank nor only a comment. `text` stops before any comment.
type Line { number: Int, text: Str, words: List<Str> } where words.size > 0
  claim @words == @text.word_list()

fn read_lines(text: Str) -> List<Line> {
  claim if succeeds { texts(result) == format.content_of(text) }

  all_lines = text.trim_prefix("\u{feff}").lines()
  lines = content_lines(all_lines)

  // These two mistakes can't be seen in `lines`, so the first of them comes before any other.
  hidden = [lone_cr(text, all_lines), block_without_its_set(all_lines, lines)]
  errors = hidden.filter_map(found => found)
  if errors.min_by(error => error.line_number) is some(first) { fail first }
  lines
}

fn content_lines(all_lines: [Str]) -> List<Line> {
  claim texts(result) == format.without_comments(all_lines)

  var lines = List<Line>()
  for index, whole in all_lines {
    text = whole.cut('#').0.trim_end()
    words = text.words().list()
    if words.size > 0 { lines.push(Line { number: index + 1, text, words }) }
  }

  lines
}

fn Line.error(self, message: Str) -> BadLibrary {
  BadLibrary { line_number: @number, problem: :in_words(message, @unseen_char()) }
}

fn Line.has_keyword(self, keyword: Str) -> Bool { @words[0].equals_no_case_ascii(keyword) }

fn Line.is_block_edge(self) -> Bool {
  @has_keyword("BASIS") or @has_keyword("ECP") or @has_keyword("END")
}

// As in "I nelec 28".
fn Line.starts_potential(self) -> Bool {
  @words.get(1) is some(word) and word.equals_no_case_ascii("nelec")
}

// As in "C SP" or "I ul", whether or not there's such an element or type.
fn Line.is_symbol_and_type(self) -> Bool {
  @words is [symbol, kind] and symbol.size <= 2 and are_letters(symbol) and are_letters(kind)
}

// What a line inside a block seems to be meant as. If it has a mistake, this decides the reason.
type Role =
  | row      // the numbers of a shell or a channel
  | heading  // a line that begins or ends something, and so comes after any rows
  | stray    // neither, which is always a mistake

fn role_at(lines: [Line], at: Size) -> Role {
  line = lines[at]
  if starts_like_number(line.words[0]) { return :row }
  if line.is_symbol_and_type() or line.starts_potential() or line.is_block_edge() {
    return :heading
  }

  // A slip in a first row mustn't be taken to mean that there are no rows.
  if at > 0 and lines[at - 1].is_symbol_and_type() { return :row }

  // Further down, the second number shows that "O.50 1.0" is a row. But "I 5" is likelier to be a
  // slip for "I S".
  match line.words {
    [first, _] if elements.from_symbol(first) is not none => :stray
    [_, second, ..] if starts_like_number(second) => :row
    else => :stray
  }
}

fn starts_like_number(word: Str) -> Bool { word.get(0) is some('0'..='9' | '+' | '-' | '.') }

fn are_letters(word: Str) -> Bool { word.bytes.all(byte => byte.is_letter()) }

// Steps past the heading of a shell or a channel, and returns the rows below it.
fn read_rows(lines: [Line], edit at: Size) -> [Line] {
  require at < lines.size
  claim if succeeds {
    old at < at <= lines.size and identical(result, lines[old at + 1..at])
  }

  claim if succeeds { result.all(row => format.is_plainly_spaced(row.text)) }

  at += 1
  first = at
  while lines.get(at) is some(line) and role_at(lines, at) is :row {
    check_spacing(line)
    at += 1
  }

  lines[first..at]
}
