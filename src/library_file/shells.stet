// Reads one shell.
part of library_file

// Reads a line such as "C SP", and the rows below it.
fn read_shell(lines: [Line], edit at: Size, counts: Counts) -> (Element, Shell) {
  claim if succeeds {
    old at < at <= lines.size and format.is_shell(texts(lines)[old at..at], result.0, result.1)
  }

  claim if succeeds { counts.get(result.1.kind) == result.1.stated_count }
  claim if succeeds { format.is_real(format.numbers_of(result.1)) }

  header = lines[at]
  (element, kind, stated_count) = shell_heading(header, counts) else fail heading_error(lines, at)
  rows = read_rows(lines, edit at)
  if rows.is_empty() {
    fail header.error("the shell has no exponents or coefficients")
  }

  per_shell = columns_per_shell(kind, stated_count)
  check_numbers(rows, kind, per_shell)
  check_exponents(rows)

  // A stray line may have cut off the rest of a column, so it's reported before a column of zeros.
  if at < lines.size and role_at(lines, at) is :stray { fail heading_error(lines, at) }
  if column_of_zeros(rows) is some(column) {
    fail header.error("column {column} of the shell's coefficients is all zeros")
  }

  // Columns beyond the first shell's are further shells on the same exponents.
  contractions = (rows[0].words.size - 1) / per_shell
  shell = Shell { kind, stated_count, contractions, rows: rows.map(row => copy row.text) }
  prove format.numbers_of(shell).size == rows.size
    and every row in 0..rows.size { format.numbers_of(shell)[row] == rows[row].words }
  (element, shell)
}

// Returns none unless the line is an element, and a type whose count is stated.
fn shell_heading(header: Line, counts: Counts) -> (Element, Text, StatedCount)? {
  [symbol, written_kind] = header.words else return none
  kind = written_kind.upper_ascii()
  stated_count = try counts.get(kind)
  (try elements.from_symbol(symbol), kind, stated_count)
}

// Says what's wrong with a line that stands where a shell should begin, and doesn't begin one.
fn heading_error(lines: [Line], at: Size) -> BadLibrary {
  line = lines[at]
  line.error(
    if line.has_keyword("FUNCTIONS") {
      "FUNCTIONS goes above the set's shells"
    } else if role_at(lines, at) is :row or line.words.size != 2 {
      "expected an element and a shell type, such as C SP, or END"
    } else if elements.from_symbol(line.words[0]) is none {
      "{line.words[0]} isn't an element"
    } else {
      "no FUNCTIONS line states the count for {line.words[1].upper_ascii()} shells"
    }
  )
}

// A shell takes a column of coefficients for each letter of its type, so SP takes two. Some
// libraries write L for SP, and its count tells that from the L that comes after K.
fn columns_per_shell(kind: Str, stated_count: StatedCount) -> Size {
  if kind == "L" and stated_count == 4 { 2 } else { kind.size }
}

// Every row has to be an exponent, and then the coefficients of the same whole number of shells.
fn check_numbers(rows: [Line], kind: Str, per_shell: Size) {
  require rows.size > 0, per_shell > 0
  claim if succeeds {
    rows[0].words.size > 1 and (rows[0].words.size - 1) % per_shell == 0
  }

  claim if succeeds {
    every row in rows {
      row.words.size == rows[0].words.size and row.words.all(word => format.is_numeral(word))
    }
  }

  columns = rows[0].words.size - 1
  if columns == 0 or columns % per_shell != 0 {
    needed = per_shell.with_noun("coefficient", "coefficients")
    fail rows[0].error("expected an exponent, and then {needed} for each {kind} shell")
  }

  for row in rows {
    if row.words.first_where(word => not is_number(word)) is some(word) {
      fail row.error("{word} isn't a number")
    }

    if row.words.size != columns + 1 {
      fail row.error("expected {columns + 1} numbers, as in the shell's first row")
    }
  }
}

fn check_exponents(rows: [Line]) {
  claim if succeeds { rows.all(row => format.is_positive(row.words[0])) }

  for row in rows {
    exponent = row.words[0]
    if exponent.starts_with("-") or is_zero(exponent) {
      fail row.error("the exponent {exponent} isn't above zero")
    }
  }
}

// The rows have to be of one length. The first column of coefficients is number 1.
fn column_of_zeros(rows: [Line]) -> Size? {
  claim if result is none {
    every column in 1..rows[0].words.size {
      any row in rows {
        column < row.words.size and not format.is_zero(row.words[column])
      }
    }
  }

  for column in 1..rows[0].words.size {
    if rows.all(row => is_zero(row.words[column])) { return column }
  }

  none
}
