// Which counts NWChem can take. It reads none from its input, since one word in a block's heading
// sets them for every shell.
import ./basis { Shell }
import ./nwchem_format as format
import ./picks { Picks }
import ./tally { Amount }

pub table Heading | keyword: Str {
  spherical       | "SPHERICAL"
  cartesian       | "CARTESIAN"
}

// The functions in one shell of a type, under SPHERICAL and under CARTESIAN.
table counts_for(kind: Str) -> (Int, Int)? {
  "S"  => (1, 1)
  "P"  => (3, 3)
  "SP" => (4, 4)
  "D"  => (5, 6)
  "F"  => (7, 10)
  "G"  => (9, 15)
  "H"  => (11, 21)
  "I"  => (13, 28)
  else => none
}

// Returns none if neither heading fits all of the picked shells. Every element has to have a pick.
pub fn heading_for(molecule: [Amount], picks: Picks) -> Heading? {
  claim (result is not none) == format.can_take(molecule, picks)
  claim (result == :spherical) == format.agrees("SPHERICAL", molecule, picks)
  claim if result is some(heading) { format.agrees(heading.keyword, molecule, picks) }

  // NWChem never runs a calculation of another size than the one that the student was shown.
  claim if result is some(heading) and picks.total(molecule) is some(shown) {
    format.size_in_nwchem(heading.keyword, molecule, picks) == shown
  } by {
    if result is some(heading) {
      format.agreeing_counts_give_one_size(heading.keyword, molecule, picks)
    }
  }

  if fits_all(:spherical, molecule, picks) { return :spherical }
  if fits_all(:cartesian, molecule, picks) { return :cartesian }
  none
}

fn fits_all(heading: Heading, molecule: [Amount], picks: Picks) -> Bool {
  claim result == format.agrees(heading.keyword, molecule, picks)

  molecule.all(amount => picks.shells(amount.element).all(shell => fits(heading, shell)))
}

fn fits(heading: Heading, shell: Shell) -> Bool {
  claim result == (format.functions_in(shell.kind, heading.keyword) == Int(shell.stated_count))

  (spherical, cartesian) = counts_for(shell.kind) else return false
  match heading {
    :spherical => shell.stated_count == spherical
    :cartesian => shell.stated_count == cartesian
  }
}
