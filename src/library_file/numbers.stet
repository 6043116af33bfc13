// Judges a number by how it's written. None is ever converted, so none loses a digit.
part of library_file

const digits = ascii_set("0123456789")
const before_first_figure = ascii_set("+-0.")

// Fortran's D is allowed in place of E, as in 0.15D+01.
fn is_number(word: Str) -> Bool {
  claim if result { format.is_numeral(word) }

  var input = scan.new(word)
  _ = input.eat("+") or input.eat("-")
  whole = input.eat_while(digits)
  fraction = if input.eat(".") { input.eat_while(digits) } else { "" }
  if whole.is_empty() and fraction.is_empty() { return false }
  if input.is_at_end() { return true }

  if not input.next() is some('E' | 'e' | 'D' | 'd') { return false }
  _ = input.eat("+") or input.eat("-")
  not input.eat_while(digits).is_empty() and input.is_at_end()
}

// This goes by the number's digits, since a float would take 1.0E-400 for zero.
fn is_zero(number: Str) -> Bool {
  claim if not result { not format.is_zero(number) }

  number.get(number.bytes.skip(0, before_first_figure)) is not some('1'..='9')
}
