// Returns the atoms as in "C2 H6", or the reason that the formula is refused.
fn counted(text: Str) -> Text {
  found = parse(text) catch e { return e.message }
  found.map(amount => "{elements.symbol(amount.element)}{amount.atoms}").join(" ")
}

test "an element that's written twice is added up" {
  expect counted("CH3CH2OH") == "C2 H6 O1"
  expect counted(" CH3 COOH ") == "C2 H4 O2"
}

test "case tells cobalt from carbon monoxide" { expect counted("Co2(CO)8") == "Co2 C8 O8" }

test "brackets multiply all that's inside them" {
  expect counted("Ca3(PO4)2") == "Ca3 P2 O8"
  expect counted("Fe4[Fe(CN)6]3") == "Fe7 C18 N18"
  expect counted(`[Co{(OH)2Co(NH3)4}3](SO4)3`) == "Co4 O18 H42 N12 S3"
}

test "a number in front multiplies up to the next dot" {
  expect counted(each("CuSO4*5H2O", "CuSO4 · 5 H2O")) == "Cu1 S1 O9 H10"
  expect counted("3CaO*Al2O3") == "Ca3 O6 Al2"
}

test "a blank formula has no atoms" { expect counted(each("", "  ")) == "" }

test "brackets nest to any depth" {
  expect counted("(".repeat(100_000) + "H2" + ")".repeat(100_000) + "3") == "H6"
}

test "a mistake is explained" {
  expect counted("Xx2") == "Xx isn't an element."
  expect counted("h2o") == "A symbol starts with a capital letter, and h isn't one."
  expect counted(each("C02", "H0", "(H)0", "0H")).starts_with("A count can't start with 0.")
  expect counted(each("H2 2", "(2H)")).starts_with("A count goes straight after")
  expect counted(each("Ca(OH", "(H*O)")) == "The ( isn't closed."
  expect counted("OH)2") == "The ) has no opening bracket."
  expect counted("[Fe(CN]6)") == "The ( can't be closed by ]."
  expect counted("H()2") == "The brackets are empty."
  expect counted(each("5", "H2O*", "*H2O", "H*5")) == "An element is missing."
  expect counted(each("Li1.5Al", "CuSO4.5H2O")).starts_with("Counts are whole numbers.")
  expect counted(each("NH4+", "SO4^2-")).starts_with("Leave out charges")
  expect counted("H₂O") == "A formula can't have ₂ in it."
}

test "a count that doesn't fit is refused, and never wraps" {
  expect counted("H72057594037927936") == "H72057594037927936"
  too_many = each("H72057594037927936H", "H99999999999999999999", "((H9999999)9999999)9999999")
  expect counted(too_many) == "That's too many atoms to count."
}

type Times = Int where 1 <= it <= 3

table Symbol | written: Str {
  carbon     | "C"
  cobalt     | "Co"
  oxygen     | "O"
}

type Piece = atom(Symbol, Times) | round(Piece, Piece, Times) | square(Piece, Times)

fn suffix(times: Times) -> Text {
  if times == 1 { "" } else { "{times}" }
}

fn write(piece: Piece) -> Text {
  match piece {
    :atom(symbol, times) => symbol.written + suffix(times)
    :round(first, second, times) => "({write(first)}{write(second)}){suffix(times)}"
    :square(inner, times) => "[{write(inner)}]{suffix(times)}"
  }
}

fn atoms_in(piece: Piece, wanted: Symbol) -> Int {
  match piece {
    :atom(symbol, times) => if symbol == wanted { times } else { 0 }
    :round(first, second, times) => (atoms_in(first, wanted) + atoms_in(second, wanted)) * times
    :square(inner, times) => atoms_in(inner, wanted) * times
  }
}

test "any formula that's written out is counted as it was built" (pieces: List<Piece>) {
  found = parse(pieces.map(write).join(""))
  for symbol in Symbol.all {
    expected = pieces.sum(piece => atoms_in(piece, symbol))
    matching = found.filter(amount => elements.symbol(amount.element) == symbol.written)
    expect matching.size == min(expected, 1) and matching.sum(amount => amount.atoms) == expected
  }
}

test "any text is counted or refused" (text: Text) { _ = counted(text) }
