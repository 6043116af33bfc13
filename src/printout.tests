import ./drawn { DrawnLibrary, DrawnSet, DrawnShell, Symbol }
import ./formula
import ./heavy { heavy_text }
import ./library_file
import ./ranking
import ./samples { mixed_text }

const library_text = """
  FUNCTIONS S=1 D=5
  BASIS Spherical
  H S
    0.3425250914D+01 +.15432896729459912345678900  # more digits than a float holds
  N S
    9 9
  C D
    0.80 1.
  END
  BASIS Cartesian
  FUNCTIONS D=6
  H S
    7 7
  O D
    1e-0 -0.000
    2 1
  END
  """

test "each element is printed from its own set, digit for digit" {
  library = library_file.parse(library_text)
  var picks = Picks.new()
  picks.pick(library[0], formula.parse("HNC"))
  picks.pick(library[1], formula.parse("O"))
  expect write("H2\nOC", formula.parse("H2\nOC"), picks) == """
    # Functions for H2 OC: 13

    BASIS Spherical
    FUNCTIONS S=1 D=5
    H S
      0.3425250914D+01 +.15432896729459912345678900
    C D
      0.80 1.
    END

    BASIS Cartesian
    FUNCTIONS D=6
    O D
      1e-0 -0.000
      2 1
    END

    """
}

// Each pick has a set's name and the elements that it's picked for.
fn picks_from(text: Str, chosen: [(Str, Str)]) -> Picks {
  library = library_file.parse(text)
  var picks = Picks.new()
  for (name, symbols) in chosen {
    set = library.first_where(set => set.name == name) else panic("the library has it")
    picks.pick(set, formula.parse(symbols))
  }

  picks
}

fn printed_from(text: Str, typed: Str, chosen: [(Str, Str)]) -> Text {
  write(typed, formula.parse(typed), picks_from(text, chosen))
}

test "potentials come after their set, in the order of its shells, and read back" {
  printed = printed_from(heavy_text, "H[AuI4]", [("small", "HAuI")])
  expect printed == """
    # Functions for H[AuI4]: 21
    # Electrons in core potentials: 172

    BASIS small
    FUNCTIONS S=1 P=3
    H S
      0.60 1.0
    H P
      0.70 1.0
    Au S
      0.10 1.0
    I S
      0.30 1.0
    I P
      0.20 1.0
    END
    ECP
    Au nelec 60
    Au ul
      2 4.7890 30.490
    I nelec 28
    I ul
      2 19.45860 -21.8420
    I S
      2 40.0158 0.49990D+02
      0 1.00 -0.000
    END

    """
  expect printed_from(printed, "H[AuI4]", [("small", "HAuI")]) == printed
}

const small_for_gold = """
  BASIS small
  FUNCTIONS S=1 P=3
  H S
    0.60 1.0
  H P
    0.70 1.0
  Au S
    0.10 1.0
  END
  ECP
  Au nelec 60
  Au ul
    2 4.7890 30.490
  END
  """

test "each element is printed with its own set's potential" {
  expect printed_from(heavy_text, "H[AuI4]", [("small", "HAuI"), ("large core", "I")]) == """
    # Functions for H[AuI4]: 9
    # Electrons in core potentials: 244

    {small_for_gold}

    BASIS large core
    FUNCTIONS S=1
    I S
      0.40 1.0
    END
    ECP
    I nelec 46
    I ul
      1 1.50 -2.50
    END

    """
}

test "an element whose set has no potential doesn't get another set's" {
  expect printed_from(heavy_text, "H[AuI4]", [("small", "HAuI"), ("full", "I")]) == """
    # Functions for H[AuI4]: 37
    # Electrons in core potentials: 60

    {small_for_gold}

    BASIS full
    FUNCTIONS S=1 P=3
    I S
      900.0 1.0 0.0
      9.000 0.0 1.0
    I P
      80.0 1.0 0.0
      0.80 0.0 1.0
    END

    """
}

// Gold's pick is left over from an earlier formula.
test "a printout with no potential says nothing about them" {
  printed = printed_from(heavy_text, "HI", [("small", each("HI", "HIAu")), ("full", "I")])
  expect printed.starts_with("# Functions for HI: 12\n\nBASIS small\n")
  expect ["Electrons", "ECP", "nelec"].all(word => not printed.contains(word))
}

test "a potential's electrons are printed as they're written, even if there are none" {
  (written, total) = each(("0", 0), ("046", 92))
  text = heavy_text.replace("nelec 46", "nelec {written}")
  printed = printed_from(text, "I2", [("large core", "I")])
  expect printed.lines()[1] == "# Electrons in core potentials: {total}"
  expect printed.ends_with("END\nECP\nI nelec {written}\nI ul\n  1 1.50 -2.50\nEND\n")
}

fn block_from(text: Str, typed: Str, chosen: [(Str, Str)]) -> Text? {
  write_for_nwchem(typed, formula.parse(typed), picks_from(text, chosen))
}

test "NWChem's block has the elements in the formula's order, whatever their sets" {
  expect block_from(mixed_text, "HCOOH", [("round", "HCO"), ("six d", "C")]) == """
    # Functions for HCOOH: 10
    BASIS "ao basis" CARTESIAN
    # H: round
    H S
      0.50 1.0
    # C: six d
    C D
      0.80 1.0
    # O: round
    O S
      0.30D+00 1.000
    END

    """
}

test "there's no block if its sets disagree about a type" {
  expect block_from(mixed_text, "CO", [("round", "C"), ("six d", "O")]) is none
}

test "the potentials of all of the sets follow NWChem's block, in one of their own" {
  expect block_from(heavy_text, "H[AuI4]", [("small", "HAuI"), ("large core", "I")]) == """
    # Functions for H[AuI4]: 9
    BASIS "ao basis" SPHERICAL
    # H: small
    H S
      0.60 1.0
    H P
      0.70 1.0
    # Au: small
    Au S
      0.10 1.0
    # I: large core
    I S
      0.40 1.0
    END
    ECP
    Au nelec 60
    Au ul
      2 4.7890 30.490
    I nelec 46
    I ul
      1 1.50 -2.50
    END

    """
}

test "NWChem isn't given a potential from another set, or for an element that's left over" {
  expect block_from(heavy_text, "HI", [("small", "HIAu"), ("full", "I")]) is some(block)
    and block.ends_with("I P\n  80.0 1.0 0.0\n  0.80 0.0 1.0\nEND\n")
    and not block.contains("nelec")
}

// A drawn library is small, so any number of sets are added to it, with any number of shells.
test "a pick from any library prints its own lines, and reads back at the same size" (
  built: DrawnLibrary,
  more: List<(DrawnSet, List<DrawnShell>)>,
  choice: u8,
) {
  var text = built.text(), sets = Map<Text, (DrawnSet, List<DrawnShell>)>()
  for at, set in built.sets() { sets[built.name(at)] = (set, set.shells()) }
  for at, (set, more_shells) in more {
    shells = drawn.distinct(set.shells() + more_shells)
    text.add("\n" + built.set_lines("{at}", set, shells).join("\n"))
    sets["{at}"] = (set, shells)
  }

  library = library_file.parse(text)
  var picks = Picks.new(), typed = "", expected_total = 0, expected_shells = List<DrawnShell>()
  for symbol in Symbol.all {
    offers = ranking.offers(library, formula.parse(symbol.written))
    expect offers.size
      == sets.count((_, (_, shells)) => shells.any(shell => shell.symbol == symbol))
    if offers.is_empty() { continue }

    chosen = offers[choice % offers.size].set
    picks.pick(chosen, formula.parse(symbol.written))
    typed.add("({symbol.written}2)3")
    (set, shells) = sets[chosen.name]
    for shell in shells.filter(shell => shell.symbol == symbol) {
      expected_total += 6 * shell.contractions * built.count(set, shell.kind)
      expected_shells.push(shell)
    }
  }

  molecule = formula.parse(typed)
  printed = write(typed, molecule, picks)
  expect printed.starts_with("# Functions for {typed}: {expected_total}\n")
  expect expected_shells.all(shell => printed.contains("\n{shell.printed()}"))

  // A shell's rows are the only lines that start with an exponent.
  expect printed.lines().count(line => line.words().first() is some(word) and word.ends_with(".50"))
    == expected_shells.sum(shell => shell.primitives)

  var read_back = Picks.new()
  for set in library_file.parse(printed) {
    read_back.pick(set, molecule.filter(amount => set.defines(amount.element)))
  }

  expect read_back.total(molecule) == i128(expected_total)
}
