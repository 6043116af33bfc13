import ./formula
import ./library_file
import ./samples { sample_library }

fn ranked(library: basis.Library, typed: Str) -> Text {
  offers(library, formula.parse(typed)).map(offer => "{offer.set.name}={offer.functions}").join(" ")
}

test "water and benzene have their textbook sizes" {
  expect ranked(sample_library(), "H2O") == "STO-3G=7 6-31G=13 6-31G*=19 cc-pVDZ=24"
  expect ranked(sample_library(), "(CH)6") == "STO-3G=36 6-31G=66 6-31G*=102 cc-pVDZ=114"
}

test "copies are written with brackets, or after a hydrate's dot" {
  expect ranked(sample_library(), "(H2O)2") == "STO-3G=14 6-31G=26 6-31G*=38 cc-pVDZ=48"
  expect ranked(sample_library(), "NH3*2H2O") == "STO-3G=22 6-31G=41 6-31G*=59"
}

test "a set that lacks an element is left out" {
  expect ranked(sample_library(), "NH3") == "STO-3G=8 6-31G=15 6-31G*=21"
  expect ranked(sample_library(), "(NH4)2SO4") == "STO-3G=47"
  expect ranked(sample_library(), "Fe(CO)5") == ""
}

test "the order depends on the molecule, and a tie keeps the library's" {
  expect ranked(sample_library(), "C60") == "STO-3G=300 6-31G=540 cc-pVDZ=840 6-31G*=900"
  expect ranked(sample_library(), "H2") == "STO-3G=2 6-31G=4 6-31G*=4 cc-pVDZ=10"
}

test "a total beyond 64 bits is exact" {
  library = library_file.parse("FUNCTIONS S=65535\nBASIS A\nH S\n1 1\nEND")
  expect ranked(library, "H10000000000000000") == "A=655350000000000000000"
}

// Long lists are sorted another way than short ones, and the names here run against the order.
test "ties keep the library's order, however many sets there are" {
  count = each(3, 20, 21, 500)
  var text = "FUNCTIONS S=1\n"
  for at in 0..count {
    shells = List.filled_by(3 - at % 3, exponent => "H S\n{exponent + 1} 1\n")
    text.add("BASIS {count - at}\n{shells.join("")}END\n")
  }

  var expected = List<Text>()
  for size in 1..=3 {
    for at in 0..count {
      if 3 - at % 3 == size { expected.push("{count - at}={size}") }
    }
  }

  expect ranked(library_file.parse(text), "H") == expected.join(" ")
}
