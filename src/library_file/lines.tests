// Telling a row from a heading, when either may have a slip in it.
import sim
import ../drawn { DrawnLibrary }

test "a slip at the start of a shell's first row is refused with that row's line" {
  slip = each("O.50", "O", "l", "\u{2212}0.50", "nan")
  expect refusal_in_set("H S\n  {slip} 1.0") == "4: {slip} isn't a number"
}

test "a shell that really has no rows is refused with its own line" {
  expect refusal(
    "FUNCTIONS S=1\nBASIS A\nH S\n" + each("END", "", "H P\n1 1", "Xx S", "BASIS 6-31G")
  ) == "3: the shell has no exponents or coefficients"
}

test "a shell that's cut short by a bad line isn't taken for a repeat" {
  expect refusal_in_set("H S\n1 1\nH S\n1 1\nO.5 1") == "7: O.5 isn't a number"
  expect refusal_in_set("H S\n1 1\nH S\n1 1\nO.5 l") == "7: O.5 isn't an element"
}

test "a shell that's cut short by a bad line isn't taken to have a column of zeros" {
  expect refusal_in_set("H S\n2 1 0\n" + each("O.5 0 1", "?\n1 0 1")).starts_with("5: ")
  expect refusal_in_set("H S\n2 1 0\n" + each("H S\n1 1", "BASIS B")).starts_with("3: column 2 ")
}

test "a wrong character in any number of any row is quoted, with its line" (built: DrawnLibrary) {
  var (lines, at) = with_any_row(built)
  var numbers = lines[at].cut('#').0.words().map(word => copy word)
  wrong = Sim.below(numbers.size)
  numbers[wrong] = sim.one_of(["O", "l", "\u{2212}", "?"]) + numbers[wrong][1..]
  lines[at] = numbers.join(" ")
  reason = refusal(lines.join("\n"))
  expect reason.starts_with("{at + 1}: ") and reason.words().has(numbers[wrong])
}

test "a mistake on any line refuses the whole library, and names that line" (built: DrawnLibrary) {
  lines = built.text().lines().map(line => copy line)
  at = Sim.below(lines.size + 1)
  damaged = lines[..at] + ["?"] + lines[at..]
  expect refusal(damaged.join("\n")).starts_with("{at + 1}: expected ")
}
