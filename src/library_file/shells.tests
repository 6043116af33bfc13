// One shell: its heading, its rows and how many functions it counts for.
import ../samples { sample_bytes }

test "rows are kept as they're written" {
  expect parse(two_sets)[0].shells[6][0].rows
    == ["  0.7161683735E+02   0.1543289673D+00", "  13.0450960        -.50"]
}

test "each column of a general contraction is a shell" {
  expect parse(two_sets)[1].functions_per_atom(6) == 2 * 5
  expect parse("FUNCTIONS SP=4\nBASIS A\nH SP\n1 1 1 1 1\nEND")[0].functions_per_atom(1) == 2 * 4
}

test "an L shell that stands for SP is counted once" {
  expect parse("FUNCTIONS L=4\nBASIS A\nH L\n1 1 1\nEND")[0].functions_per_atom(1) == 4
  expect parse("FUNCTIONS L=17\nBASIS A\nH L\n1 1 1\nEND")[0].functions_per_atom(1) == 2 * 17
}

test "rows that are pasted twice, or numbered as in GAMESS, can't be told from good ones" {
  (rows, functions) = each((["0.5 1.0", "0.5 1.0"], 1), (["1 3.42 0.15", "2 0.62 0.53"], 2))
  set = parse("FUNCTIONS S=1\nBASIS a\nH S\n{rows.join("\n")}\nEND")[0]
  expect set.functions_per_atom(1) == i128(functions)
  expect set.shells[1][0].rows.join("\n") == rows.join("\n")
}

test "a mistake in a shell is refused with its line" {
  expect refusal_in_set("Xx S\n1 1") == "3: Xx isn't an element"
  expect refusal_in_set(each("1 1", "H", "H S 3")).starts_with("3: expected an element")
  expect refusal_in_set("H S\n1 1\nEND now") == "5: END goes on a line of its own"
  expect refusal_in_set("H S\nH S\n1 1") == "3: the shell has no exponents or coefficients"
  expect refusal_in_set("H S\n1")
    == "4: expected an exponent, and then 1 coefficient for each S shell"
  expect refusal_in_set("H SP\n1 1").starts_with("4: expected an exponent, and then 2 coefficients")
  expect refusal_in_set("H S\n1 1\n2 1 1") == "5: expected 2 numbers, as in the shell's first row"
}

test "a column of zeros is refused with its shell's line" {
  (shell, column) =
    each(("H S\n0.50 -0.0D+05", 1), ("H S\n0.50 1.0 .000", 2), ("H SP\n0.50 1.0 0", 2))
  expect refusal_in_set(shell) == "3: column {column} of the shell's coefficients is all zeros"
}

test "hydrogen's cc-pVDZ is refused without its diffuse row, until that row's column goes too" {
  var lines = sample_bytes.utf8_lossy().lines().map(line => copy line)
  expect lines.remove(10).contains("0.1220000")
  expect refusal(lines.join("\n")) == "7: column 2 of the shell's coefficients is all zeros"

  for edit line in lines[7..10] { line = copy line.trim_suffix("0.0000000") }
  set = parse(lines.join("\n"))[0]
  expect 2 * set.functions_per_atom(1) + set.functions_per_atom(8) == 22
}

test "an exponent that's zero or negative is refused with its row's line" {
  exponent = each("0.0", "0E1", "-0.50", "-0")
  expect refusal_in_set("H S\n{exponent} 1.0") == "4: the exponent {exponent} isn't above zero"
}
