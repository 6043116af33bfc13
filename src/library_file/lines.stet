// Splits the text into lines, and tells what kind each one is.
part of library_file

// A line that's neither blank nor only a comment. `text` stops before any comment.
type Line { number: Int, text: Str, words: List<Str> } where words.size > 0
  claim @words == @text.word_list()

fn content_lines(text: Str) -> List<Line> {
  claim if succeeds { texts(result) == format.content_of(text) }

  all_lines = text.trim_prefix("\u{feff}").lines()
  var lines = List<Line>()
  for index, whole in all_lines {
    // An editor may show this as two lines, and reading it as one would lose the second.
    if whole.trim().has('\r') {
      fail BadLibrary {
        line_number: index + 1,
        message: "a line ends with CR alone, so save the file with LF or CR LF line endings",
      }
    }

    content = whole.cut('#').0.trim_end()
    words = content.words().list()
    if words.is_empty() { continue }

    // Without its comments, such a block would seem to belong to the set above.
    line = Line { number: index + 1, text: content, words }
    if line.has_keyword("ECP")
        and has_commented_set(all_lines[(lines.last()?.number else 0)..index]) {
      fail line.error("this ECP block's set seems to be commented out")
    }

    lines.push(line)
  }

  lines
}

fn has_commented_set(comments: [Str]) -> Bool {
  start = comments.find_where(comment => opens_with(comment, "BASIS")) else return false
  comments[start + 1..].any(comment => opens_with(comment, "END"))
}

fn opens_with(comment: Str, keyword: Str) -> Bool {
  unicode.words(comment.replace("#", " ")).first() is some(word)
    and word.equals_no_case_ascii(keyword)
}

fn Line.has_keyword(self, keyword: Str) -> Bool { @words[0].equals_no_case_ascii(keyword) }

fn Line.is_block_edge(self) -> Bool {
  @has_keyword("BASIS") or @has_keyword("ECP") or @has_keyword("END")
}

// As in "I nelec 28".
fn Line.starts_potential(self) -> Bool {
  @words.get(1) is some(word) and word.equals_no_case_ascii("nelec")
}

// As in "C SP" or "I ul", whether or not there's such an element or type.
fn Line.is_symbol_and_type(self) -> Bool {
  @words is [symbol, kind] and symbol.size <= 2 and are_letters(symbol) and are_letters(kind)
}

// What a line inside a block seems to be meant as. If it has a mistake, this decides the reason.
type Role =
  | row      // the numbers of a shell or a channel
  | heading  // a line that begins or ends something, and so comes after any rows
  | stray    // neither, which is always a mistake

fn role_at(lines: [Line], at: Size) -> Role {
  line = lines[at]
  if starts_like_number(line.words[0]) { return :row }
  if line.is_symbol_and_type() or line.starts_potential() or line.is_block_edge() {
    return :heading
  }

  // A slip in a first row mustn't be taken to mean that there are no rows.
  if at > 0 and lines[at - 1].is_symbol_and_type() { return :row }

  // Further down, the second number shows that "O.50 1.0" is a row. But "I 5" is likelier to be a
  // slip for "I S".
  match line.words {
    [first, _] if elements.from_symbol(first) is not none => :stray
    [_, second, ..] if starts_like_number(second) => :row
    else => :stray
  }
}

fn starts_like_number(word: Str) -> Bool { word.get(0) is some('0'..='9' | '+' | '-' | '.') }

fn are_letters(word: Str) -> Bool { word.bytes.all(byte => byte.is_letter()) }

const line_breaks = ascii_set("\n\r\x0c")

// Steps past the heading of a shell or a channel, and returns the rows below it.
fn read_rows(lines: [Line], edit at: Size) -> [Line] {
  require at < lines.size
  claim if succeeds {
    old at < at <= lines.size and identical(result, lines[old at + 1..at])
  }

  claim if succeeds { result.all(row => format.is_plainly_spaced(row.text)) }

  at += 1
  first = at
  while lines.get(at) is some(line) and role_at(lines, at) is :row {
    if line.text.bytes.find_in(line_breaks) is some(position) {
      fail line.blank_error(Char(line.text[position]))
    }

    at += 1
  }

  lines[first..at]
}

// Only a set's name may have an unseen character in a word. On any other line that's the thing to
// mend, and the message would seem to be false of what the student can see.
fn Line.error(self, message: Str) -> BadLibrary {
  if not @has_keyword("BASIS") and @words.join("").chars.first_where(is_unseen) is some(blank) {
    return @blank_error(blank)
  }

  BadLibrary { line_number: @number, message }
}

fn Line.blank_error(self, blank: Char) -> BadLibrary {
  code = "U+{Int(blank).hex(4).upper_ascii()}"
  BadLibrary {
    line_number: @number,
    message: "the line has {blank_name(blank)} ({code}), where only spaces and tabs may be",
  }
}

fn is_unseen(char: Char) -> Bool { char.is_space() or unicode.is_default_ignorable(char) }

table blank_name(blank: Char) -> Str {
  '\x0b'   => "a vertical tab"
  '\x0c'   => "a form feed"
  '\r'     => "a carriage return"
  '\u{a0}' => "a no-break space"
  else     => "an invisible character"
}
