// Finds the blanks that aren't spaces or tabs. They do harm in three ways.
part of library_file

// 1. A CR alone can hide a line. An editor may show two lines where there's only one to read.
fn lone_cr(text: Str, all_lines: [Str]) -> BadLibrary? {
  if not text.has('\r') { return none }  // This is much quicker than a search of each line.
  index = try all_lines.find_where(whole => whole.trim().has('\r'))
  BadLibrary { line_number: index + 1, problem: :lone_cr }
}

// 2. A form feed or a CR can join two rows, since words are split at them just as at a space. They
// aren't split at a vertical tab, which is why that's of the third kind.
const odd_separators = ascii_set_where(byte => byte.is_space() and byte is not ' ' | '\t')

fn check_spacing(row: Line) {
  if row.text.bytes.find_in(odd_separators) is some(at) {
    fail BadLibrary { line_number: row.number, problem: :odd_separator(Char(row.text[at])) }
  }
}

// 3. Any other becomes part of a word, and so spoils a line that looks right. That line is refused
// anyway, so this is only needed to say why. A set's name may have any of them.
fn Line.unseen_char(self) -> Char? {
  if @has_keyword("BASIS") { return none }
  @words.join("").chars.first_where(char => char.is_space() or unicode.is_default_ignorable(char))
}

fn blank_reason(blank: Char) -> Text {
  code = "U+{Int(blank).hex(4).upper_ascii()}"
  "the line has {blank_name(blank)} ({code}), where only spaces and tabs may be"
}

table blank_name(blank: Char) -> Str {
  '\x0b'   => "a vertical tab"
  '\x0c'   => "a form feed"
  '\r'     => "a carriage return"
  '\u{a0}' => "a no-break space"
  else     => "an invisible character"
}
