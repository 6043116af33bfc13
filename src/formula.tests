// Returns the atoms as in "C2 H6", or the reason that the formula is refused.
fn counted(text: Str) -> Text {
  found = parse(text) catch e { return e.reason() }
  found.map(amount => "{elements.symbol(amount.element)}{amount.atoms}").join(" ")
}

test "an element that's written twice is added up" {
  expect counted("CH3CH2OH") == "C2 H6 O1"
  expect counted(" CH3 COOH ") == "C2 H4 O2"
}

test "case tells cobalt from carbon monoxide" { expect counted("Co2(CO)8") == "Co2 C8 O8" }

test "brackets multiply all that's inside them" {
  expect counted("Ca3(PO4)2") == "Ca3 P2 O8"
  expect counted("Fe4[Fe(CN)6]3") == "Fe7 C18 N18"
  expect counted(`[Co{(OH)2Co(NH3)4}3](SO4)3`) == "Co4 O18 H42 N12 S3"
}

test "a number after a dot multiplies up to the next one" {
  expect counted(each("CuSO4*5H2O", "CuSO4 · 5 H2O")) == "Cu1 S1 O9 H10"
  expect counted("SiO2*3CaO*Al2O3") == "Si1 O8 Ca3 Al2"
}

const oxidation_reason =
  "Leave out oxidation states, such as (III). If you mean the element, write it without brackets."

test "an oxidation state is refused" {
  typed = each("Fe(III)Cl3", "Cu(I)Cl", "K3[Fe( III )(CN)6]", "V(V)2O5", "H*((I\tV))", "Fe(II)0")
  expect counted(typed) == oxidation_reason
}

test "iodine and vanadium are counted in any other brackets" {
  expect counted("[N(CH3)4][I]") == "N1 C4 H12 I1"
  expect counted("Cs(I3)") == "Cs1 I3"
  expect counted("(VO)SO4") == "V1 O5 S1"
  expect counted(each(`{IV}`, "([IV])", "(I1V)", "IV")) == "I1 V1"
  expect counted("(In)(Ir)") == "In1 Ir1"
  expect counted("FeIII") == "Fe1 I3"
  expect counted("Fe( )") == "The brackets are empty."
}

const isotope_reason =
  "A formula can't start with a number. Leave out isotope masses, and write copies as in (H2O)2."

test "a formula that starts with a number is refused" {
  expect counted(each("13CH4", " 2H2O", "2CaSO4*H2O", "\t1 H", "3CaO*Al2O3", "0H", "5", "0.5H2O"))
    == isotope_reason
}

test "a mass in the middle of a formula can't be told from a count" {
  expect counted("H218O") == "H218 O1"
}

test "an abbreviation, or an oxidation state in square brackets, can't be told from atoms" {
  expect counted("Cu(OAc)2") == "Cu1 O2 Ac2"
  expect counted("TsOH") == "Ts1 O1 H1"
  expect counted("Fe[III]Cl3") == "Fe1 I3 Cl3"
}

test "a blank formula has no atoms" { expect counted(each("", "  ")) == "" }

test "brackets nest to any depth" {
  expect counted("(".repeat(100_000) + "H2" + ")".repeat(100_000) + "3") == "H6"
}

test "a mistake is explained" {
  expect counted("Xx2") == "Xx isn't an element."
  expect counted("h2o") == "A symbol starts with a capital letter, and h isn't one."
  expect counted(each("C02", "H0", "(H)0", "H*0H")).starts_with("A count can't start with 0.")
  expect counted(each("H2 2", "(2H)")).starts_with("A count goes straight after")
  expect counted(each("Ca(OH", "(NH3")) == "The ( isn't closed."
  expect counted("OH)2") == "The ) has no opening bracket."
  expect counted("[Fe(CN]6)") == "The ( can't be closed by ]."
  expect counted("H()2") == "The brackets are empty."
  expect counted(each("H2O*", "*H2O", "H*5")) == "An element is missing."
  expect counted(each("Li1.5Al", "CuSO4.5H2O")).starts_with("Counts are whole numbers.")
  expect counted(each("NH4+", "SO4^2-")).starts_with("Leave out charges")
  expect counted("H₂O") == "A formula can't have ₂ in it."
}

const dot_reason = "A * or · can't go inside brackets."

test "a dot inside brackets is refused for that" {
  expect counted(each("(NH3·BH3)2", "(CuSO4*5H2O)2", "[Cu(NH3)4·H2O]SO4", "(H*O)")) == dot_reason
  expect counted("(NH3BH3)2") == "N2 H12 B2"
  expect counted("(CaSO4)2·H2O") == "Ca2 S2 O9 H2"
}

test "a bracket before a dot that's never closed is still refused for that" {
  expect counted(each("(NH3·BH3", "Ca(OH*(H2O)2", "[(H*O]", "(H*O]")) == "The ( isn't closed."
}

const whole_number_reason = "Counts are whole numbers. For a hydrate, use * as in CuSO4*5H2O."

test "a half hydrate isn't taken for a slip of 0 for O" {
  expect counted("CaSO4*0.5H2O") == whole_number_reason
  expect counted(each("C02", "C02.H2O")) == "A count can't start with 0. Did you mean the letter O?"
}

test "a formula with several mistakes gets one reason" {
  expect counted("13C(IV)0.5") == isotope_reason
  expect counted("Xx(IV)*0.5H2O") == oxidation_reason
  expect counted("Xx*0.5H2O") == whole_number_reason
  expect counted("(Xx*H2O)") == "Xx isn't an element."
  expect counted("(NH3*Xx)") == dot_reason
}

test "a count that doesn't fit is refused, and never wraps" {
  expect counted("H72057594037927936") == "H72057594037927936"
  too_many = each("H72057594037927936H", "H99999999999999999999", "((H9999999)9999999)9999999")
  expect counted(too_many) == "That's too many atoms to count."
}

// Each kind of count is drawn often: one that's left out, a written 1, a digit, and any size.
type Digit = Int where 2 <= it <= 9
type Times = left_out | one | digit(Digit) | several_digits(u8) | any_size(Count)

// A few elements are favored, so that they repeat, Co meets C and O, and I and V make numerals.
type Symbol = carbon | cobalt | oxygen | iodine | vanadium | other(elements.Element)

table Bracket | opener: Str | closer: Str {
  round       | "("         | ")"
  square      | "["         | "]"
  curly       | `{`         | `}`
}

table Gap | written: Str {
  no_gap  | ""
  space   | " "
  several | " \t\n "
}

table Dot | written: Str {
  star    | "*"
  raised  | "·"
}

type Piece =
  | atom(Symbol, Times, Gap)
  | pair(Piece, Piece)
  | bracketed(Bracket, Gap, Piece, Times, Gap)

// One side of a hydrate's dot.
type Part { before: Gap, copies: Times, after_copies: Gap, piece: Piece }

// The model stops counting here, since any more would be refused too.
const too_many_atoms: i128 = (1 << 56) + 1

fn Times.value(self) -> Int {
  match self {
    :left_out | :one => 1
    :digit(digit) => digit
    :several_digits(extra) => 10 + Int(extra)
    :any_size(count) => count
  }
}

fn Times.text(self) -> Text {
  if self is :left_out { "" } else { "{@value()}" }
}

fn Times.of(self, atoms: i128) -> i128 { min(atoms * @value(), too_many_atoms) }

fn Symbol.element(self) -> elements.Element {
  match self {
    :carbon => 6
    :cobalt => 27
    :oxygen => 8
    :iodine => 53
    :vanadium => 23
    :other(element) => element
  }
}

fn Piece.text(self) -> Text {
  match self {
    :atom(symbol, times, gap) => "{elements.symbol(symbol.element())}{times.text()}{gap.written}"
    :pair(first, second) => first.text() + second.text()
    :bracketed(bracket, inside, inner, times, after) =>
      "{bracket.opener}{inside.written}{inner.text()}{bracket.closer}{times.text()}{after.written}"
  }
}

fn Piece.atoms(self, element: elements.Element) -> i128 {
  match self {
    :atom(symbol, times, _) => if symbol.element() == element { times.of(1) } else { 0 }
    :pair(first, second) => first.atoms(element) + second.atoms(element)
    :bracketed(_, _, inner, times, _) => times.of(inner.atoms(element))
  }
}

fn Piece.is_numeral(self) -> Bool {
  match self {
    :atom(symbol, times, _) => symbol.element() is 23 | 53 and times is :left_out
    :pair(first, second) => first.is_numeral() and second.is_numeral()
    :bracketed(_, _, _, _, _) => false
  }
}

fn Piece.has_oxidation_state(self) -> Bool {
  match self {
    :atom(_, _, _) => false
    :pair(first, second) => first.has_oxidation_state() or second.has_oxidation_state()
    :bracketed(bracket, _, inner, _, _) =>
      bracket is :round and inner.is_numeral() or inner.has_oxidation_state()
  }
}

fn Part.text(self) -> Text {
  "{@before.written}{@copies.text()}{@after_copies.written}{@piece.text()}"
}

// The claim on `parse` covers what's accepted. This also checks that a good formula is accepted.
test "any formula that's written out is counted as it was built" (
  first: Part,
  others: List<(Dot, Part)>,
) {
  rest = others.map(((dot, part)) => dot.written + part.text()).join("")
  if first.copies is not :left_out { expect counted(first.text() + rest) == isotope_reason }

  // The same formula is then tried with no number in front.
  parts = [Part { ..first, copies: :left_out }] + others.map(((_, part)) => part)
  text = parts[0].text() + rest

  var expected = List<(Int, i128)>()
  for element in 1..=118 {
    atoms = parts.sum(part => part.copies.of(part.piece.atoms(element)))
    if atoms > 0 { expected.push((element, atoms)) }
  }

  if parts.any(part => part.piece.has_oxidation_state()) {
    expect counted(text) == oxidation_reason
  } else if expected.any(((_, atoms)) => atoms >= too_many_atoms) {
    expect counted(text) == "That's too many atoms to count."
  } else {
    expect parse(text).map(amount => (Int(amount.element), i128(amount.atoms))).sorted() == expected
  }
}

// Each layer has its bracket, and whether there's another pair of the same kind just inside it.
type Layers = List<(Bracket, Bool)> where 1 <= it.size <= 5

test "a bracket around a dot is only said to be open if it is" (
  layers: Layers,
  dot: Dot,
  gap: Gap,
  has_other_dots: Bool,
) {
  var closed = "NH3{gap.written}{dot.written}{gap.written}2BH3", left_open = copy closed
  for (bracket, has_pair) in layers {
    pair = if has_pair { "{bracket.opener}CO{bracket.closer}2" } else { "" }
    closed = "{bracket.opener}{pair}{closed}{pair}{bracket.closer}3"
    left_open = "{bracket.opener}{pair}{left_open}{pair}"
  }

  (before, after) = if has_other_dots { ("[Cu]*2", "·(H2O)2") } else { ("", "") }
  expect counted(before + closed + after) == dot_reason
  expect counted(before + left_open + after) == "The {layers[0].0.opener} isn't closed."
}

test "a fraction is explained wherever it's written" (whole: u8, fraction: u8, dot: Dot, gap: Gap) {
  before = each("Li", "Ca(OH)", "CaSO4{dot.written}{gap.written}")
  expect counted("{before}{whole}.{fraction}H2O") == whole_number_reason

  // No count can stand in these places, but it's still the fraction that's explained.
  misplaced = each("CaSO4 ", "CaSO4[", "Li0")
  expect counted("{misplaced}0.{fraction}H2O") == whole_number_reason
}

test "any text is counted or refused" (text: Text) { _ = counted(text) }
