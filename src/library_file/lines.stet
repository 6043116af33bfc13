// Splits the text into lines, and tells what kind each one is.
part of library_file

// A line that's neither blank nor only a comment. `text` stops before any comment.
type Line { number: Int, text: Str, words: List<Str> } where words.size > 0
  claim @words == @text.word_list()

fn content_lines(text: Str) -> List<Line> {
  claim if succeeds { texts(result) == format.content_of(text) }

  all_lines = text.trim_prefix("\u{feff}").lines()
  var lines = List<Line>()
  for index, whole in all_lines {
    // An editor may show this as two lines, and reading it as one would lose the second.
    if whole.trim().has('\r') {
      fail BadLibrary {
        line_number: index + 1,
        message: "a line ends with CR alone, so save the file with LF or CR LF line endings",
      }
    }

    content = whole.cut('#').0.trim_end()
    words = content.words().list()
    if words.is_empty() { continue }

    // Without its comments, such a block would seem to belong to the set above.
    line = Line { number: index + 1, text: content, words }
    if line.has_keyword("ECP")
        and has_commented_set(all_lines[(lines.last()?.number else 0)..index]) {
      fail line.error("this ECP block's set seems to be commented out")
    }

    lines.push(line)
  }

  lines
}

fn has_commented_set(comments: [Str]) -> Bool {
  start = comments.find_where(comment => opens_with(comment, "BASIS")) else return false
  comments[start + 1..].any(comment => opens_with(comment, "END"))
}

fn opens_with(comment: Str, keyword: Str) -> Bool {
  unicode.words(comment.replace("#", " ")).first() is some(word)
    and word.equals_no_case_ascii(keyword)
}

fn Line.has_keyword(self, keyword: Str) -> Bool { @words[0].equals_no_case_ascii(keyword) }

// If the first number has a slip, as in "O.50 1.0", the second still shows that it's a row. But
// "I 5" is likelier to be a slip for "I S".
fn Line.is_row(self) -> Bool {
  if starts_like_number(@words[0]) { return true }
  second = @words.get(1) else return false
  starts_like_number(second)
    and not @is_heading()
    and (@words.size > 2 or elements.from_symbol(@words[0]) is none)
}

// Whether it looks like the first line of a shell or a channel, or begins or ends a larger part.
fn Line.is_heading(self) -> Bool {
  @ends_potential()
    or @words is [symbol, kind] and symbol.size <= 2 and are_letters(symbol) and are_letters(kind)
}

fn starts_like_number(word: Str) -> Bool { word.get(0) is some('0'..='9' | '+' | '-' | '.') }

fn are_letters(word: Str) -> Bool { word.bytes.all(byte => byte.is_letter()) }

fn Line.starts_potential(self) -> Bool {
  @words.get(1) is some(word) and word.equals_no_case_ascii("nelec")
}

// BASIS or ECP inside an ECP block means that the block's END was left out.
fn Line.is_past_potentials(self) -> Bool {
  @has_keyword("END") or @has_keyword("BASIS") or @has_keyword("ECP")
}

fn Line.ends_potential(self) -> Bool { @starts_potential() or @is_past_potentials() }

const line_breaks = ascii_set("\n\r\x0c")

// Steps past the heading of a shell or a channel, and returns the rows below it. The first may look
// like anything but a heading, so that a slip in it isn't taken to mean that there are no rows.
fn read_rows(lines: [Line], edit at: Size) -> [Line] {
  require at < lines.size
  claim if succeeds {
    old at < at <= lines.size and identical(result, lines[old at + 1..at])
  }

  claim if succeeds { result.all(row => format.is_plainly_spaced(row.text)) }

  at += 1
  first = at
  while lines.get(at) is some(line) and (line.is_row() or at == first and not line.is_heading()) {
    if line.text.bytes.find_in(line_breaks) is some(position) {
      fail line.blank_error(Char(line.text[position]))
    }

    at += 1
  }

  lines[first..at]
}

// Only a set's name may have an unseen character in a word. On any other line that's the thing to
// mend, and the message would seem to be false of what the student can see.
fn Line.error(self, message: Str) -> BadLibrary {
  if not @has_keyword("BASIS") and @words.join("").chars.first_where(is_unseen) is some(blank) {
    return @blank_error(blank)
  }

  BadLibrary { line_number: @number, message }
}

fn Line.blank_error(self, blank: Char) -> BadLibrary {
  code = "U+{Int(blank).hex(4).upper_ascii()}"
  BadLibrary {
    line_number: @number,
    message: "the line has {blank_name(blank)} ({code}), where only spaces and tabs may be",
  }
}

fn is_unseen(char: Char) -> Bool { char.is_space() or unicode.is_default_ignorable(char) }

table blank_name(blank: Char) -> Str {
  '\x0b'   => "a vertical tab"
  '\x0c'   => "a form feed"
  '\r'     => "a carriage return"
  '\u{a0}' => "a no-break space"
  else     => "an invisible character"
}
