// What a number is, and when it's zero.

test "every way of writing a number is accepted" {
  sign = each("", "+", "-")
  number = sign + each("0", "15", "1.", ".5", "00.500") + each("", "e5", "E+05", "d-1", "D00")
  library = parse(
    "FUNCTIONS S=1\nBASIS A\nH S\n1 1\n2 {number}\nEND\nECP\nH nelec 0\nH ul\n2 {number} {number}\nEND"
  )
  expect library[0].shells[1][0].rows[1] == "2 {number}"
  expect library[0].potentials[1].channels[0].rows == ["2 {number} {number}"]
}

test "only numbers can be in a row" {
  word = each("1,5", "nan", ".", "-", "1e", "1e+", "1.2.3", "--1", "1e5x", "0x10", "1\x1b[2J")
  expect refusal_in_set("H S\n1 1\n2 {word}") == "5: {word} isn't a number"
}

test "a number that's only small or negative isn't zero" {
  row = each("  +0.50 -1.0", "  1.0E-400 1.0E-400")
  set = parse("FUNCTIONS S=1\nBASIS A\nH S\n{row}\nEND")[0]
  expect set.functions_per_atom(1) == 1 and set.shells[1][0].rows == [row]
}

// The claim on `parse` covers what's accepted. This also checks that nothing else is refused.
test "a number is zero just if its digits before any E or D are" {
  (sign, figures) =
    (each("", "+", "-"), each("0", "15", "1.", ".5", "00.500", ".00", "0.001", "10"))
  number = sign + figures + each("", "e5", "E+05", "d-1", "D00")
  is_all_zeros = figures == "0" or figures == ".00"
  expect refusal_in_set("H S\n1 {number}\n2 {number}")
    == if is_all_zeros {
      "3: column 1 of the shell's coefficients is all zeros"
    } else {
      "accepted"
    }

  expect refusal_in_set("H S\n1 1\n{number} 1")
    == if is_all_zeros or sign == "-" {
      "5: the exponent {number} isn't above zero"
    } else {
      "accepted"
    }
}
