import ./formula
import ./library_file

// The library's one set is picked for the elements in `picked`.
fn heading_in(library: Str, typed: Str, picked: Str) -> Heading? {
  var picks = Picks.new()
  picks.pick(library_file.parse(library)[0], formula.parse(picked))
  heading_for(formula.parse(typed), picks)
}

// Each count, such as D=5, gives hydrogen one shell.
fn heading_of(counts: Str) -> Heading? {
  var shells = ""
  for count in counts.words() {
    kind = count.cut('=').0
    columns = if count == "L=4" { 2 } else { kind.size }
    shells.add("H {kind}\n1{" 1".repeat(columns)}\n")
  }

  heading_in("FUNCTIONS {counts}\nBASIS A\n{shells}END", "H", picked: "H")
}

const spherical_row = "S=1 P=3 SP=4 D=5 F=7 G=9 H=11 I=13"
const cartesian_row = "S=1 P=3 SP=4 D=6 F=10 G=15 H=21 I=28"

expect heading_of(each(spherical_row, "S=1 P=3 SP=4", "sp=4 d=5")) == :spherical
expect heading_of(each(cartesian_row, "sp=4 d=6")) == :cartesian
expect heading_of(each("D=6 F=7", "D=5 F=10", "S=2 D=5", "P=4 D=6")) is none
expect heading_of("S=1 " + each("L=4", "L=17", "K=15", "K=36", "PS=4", "SPD=9")) is none

test "a type fits no count but those in the table" {
  count = "{each("S", "P", "SP", "D", "F", "G", "H", "I")}={each(1..=29)}"
  expected: Heading? = if spherical_row.words().has(count) {
    :spherical
  } else if cartesian_row.words().has(count) {
    :cartesian
  } else {
    none
  }

  expect heading_of(count) == expected
}

// Two columns of P=3 make 6 functions, and so do two of D=3.
test "a general contraction goes by its stated count" {
  expect heading_in("FUNCTIONS P=3\nBASIS A\nH P\n1 1 1\nEND", "H", picked: "H") == :spherical
  expect heading_in("FUNCTIONS D=3\nBASIS A\nH D\n1 1 1\nEND", "H", picked: "H") is none
}

test "only the shells that are printed decide the heading" {
  library = """
    FUNCTIONS S=1 D=6 F=7 K=15
    BASIS A
    He S
      1 1
    C D
      1 1
    O F
      1 1
    END
    ECP
    He nelec 0
    He K
      2 1 1
    END
    """
  expect heading_in(library, "He", picked: "HeCO") == :spherical
  expect heading_in(library, "HeC", picked: "HeCO") == :cartesian
  expect heading_in(library, "HeCO", picked: "HeCO") is none
}
