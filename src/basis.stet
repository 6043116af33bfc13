// Basis sets, and the number of functions that they give an atom.
import ./elements { Element }

// The number of functions in one shell of a type, as the library states it.
pub type StatedCount = Int where 1 <= it <= 65_535

pub data Shell {
  // The type, such as S, SP or D.
  kind: Text,
  stated_count: StatedCount,
  // How many shells of this type share these exponents. It's above 1 in a general contraction.
  contractions: Size,
  // A line of the library for each primitive, with its exponent and then its coefficients. They
  // stay as text, since a conversion to a float would lose digits.
  rows: List<Text>,
}

pub data Channel {
  // This is ul, or one capital letter.
  name: Text,
  // A line of the library for each term, with a power of r, an exponent and a coefficient.
  rows: List<Text>,
}

// A core potential (ECP), which stands in for an atom's inner electrons. It adds no functions.
pub data Potential {
  // How many electrons it replaces in each atom.
  electrons: u8,
  // The same number as the library writes it, with any leading zeros.
  written_electrons: Text,
  channels: List<Channel>,
}

pub data BasisSet {
  name: Text,
  shells: Map<Element, List<Shell>>,
  potentials: Map<Element, Potential>,
}

// The sets are shared, so that the screen's state is cheap to copy at each key.
pub type Library = List<Frozen<BasisSet>>

pub fn Shell.functions(self) -> i128 { i128(@stated_count) * @contractions }

pub fn BasisSet.defines(self, element: Element) -> Bool {
  // The claims about what's offered and picked all rest on this.
  claim result == any listed, shells in @shells { listed == element and shells.size > 0 }

  @shells.get(element) is some(shells) and not shells.is_empty()
}

pub fn BasisSet.functions_per_atom(self, element: Element) -> i128 {
  require @shells.has(element)

  @shells[element].sum(shell => shell.functions())
}
