// Which counts NWChem can take. It reads none from its input, since one word in a block's heading
// sets them for every shell.
import ./basis { Shell }
import ./picks { Picks }
import ./tally { Amount }

pub table Heading | keyword: Str {
  spherical       | "SPHERICAL"
  cartesian       | "CARTESIAN"
}

// The functions in one shell of a type, under SPHERICAL and under CARTESIAN.
table counts_for(kind: Str) -> (Int, Int)? {
  "S"  => (1, 1)
  "P"  => (3, 3)
  "SP" => (4, 4)
  "D"  => (5, 6)
  "F"  => (7, 10)
  "G"  => (9, 15)
  "H"  => (11, 21)
  "I"  => (13, 28)
  else => none
}

// Returns none if neither heading fits all of the picked shells. Every element has to have a pick.
pub fn heading_for(molecule: [Amount], picks: Picks) -> Heading? {
  if fits_all(:spherical, molecule, picks) { return :spherical }
  if fits_all(:cartesian, molecule, picks) { return :cartesian }
  none
}

fn fits_all(heading: Heading, molecule: [Amount], picks: Picks) -> Bool {
  molecule.all(amount => picks.shells(amount.element).all(shell => fits(heading, shell)))
}

fn fits(heading: Heading, shell: Shell) -> Bool {
  (spherical, cartesian) = counts_for(shell.kind) else return false
  match heading {
    :spherical => shell.stated_count == spherical
    :cartesian => shell.stated_count == cartesian
  }
}
