// The periodic table.

// An atomic number.
pub type Element = Int where 1 <= it <= 118

const symbols: List<Text> = """
  H He
  Li Be B C N O F Ne
  Na Mg Al Si P S Cl Ar
  K Ca Sc Ti V Cr Mn Fe Co Ni Cu Zn Ga Ge As Se Br Kr
  Rb Sr Y Zr Nb Mo Tc Ru Rh Pd Ag Cd In Sn Sb Te I Xe
  Cs Ba La Ce Pr Nd Pm Sm Eu Gd Tb Dy Ho Er Tm Yb Lu Hf Ta W Re Os Ir Pt Au Hg Tl Pb Bi Po At Rn
  Fr Ra Ac Th Pa U Np Pu Am Cm Bk Cf Es Fm Md No Lr Rf Db Sg Bh Hs Mt Ds Rg Cn Nh Fl Mc Lv Ts Og
  """.words()
  .map(word => copy word)

pub fn symbol(element: Element) -> Str {
  claim never panics

  symbols[element - 1]
}

// Case matters, since Co is cobalt and CO is carbon monoxide.
pub fn from_symbol(text: Str) -> Element? {
  Element.of((try symbols.find_where(known => known == text)) + 1)
}

expect ["H", "C", "Fe", "I", "Au", "U", "Og"].filter_map(from_symbol) == [1, 6, 26, 53, 79, 92, 118]
expect from_symbol(each("", "CO", "h", "Xx")) is none

test "every element has a symbol of its own" {
  for element in 1..=118 { expect from_symbol(symbol(element)) == element }
}
