// A library with core potentials, and names for the lines of it that tests change.

// Three sets for iodine, with no potential, a small core and a large one.
pub const heavy_text = """
  FUNCTIONS S=1 P=3
  BASIS full
  H S
    0.50 1.0
  I S
    900.0 1.0 0.0
    9.000 0.0 1.0
  I P
    80.0 1.0 0.0
    0.80 0.0 1.0
  END
  BASIS small
  H S
    0.60 1.0
  H P
    0.70 1.0
  I S
    0.30 1.0
  I P
    0.20 1.0
  Au S
    0.10 1.0
  END
  ecp
  I NELEC 28
  I UL
    2 19.45860 -21.8420
  I s
    2 40.0158 0.49990D+02  # a note
    0 1.00 -0.000
  Au nelec 60
  Au ul
    2 4.7890 30.490
  END
  BASIS large core
  I S
    0.40 1.0
  END

  ECP
  I nelec 46
  I ul
    1 1.50 -2.50
  END
  """

// Returns the number of the first line with just this text, below line `after`.
fn number_of(text: Str, after: Int = 0) -> Int {
  at = heavy_text.lines()[after..].find_where(line => line.trim() == text) else panic("it's there")
  after + at + 1
}

pub const counts = number_of("FUNCTIONS S=1 P=3")

pub const full_basis = number_of("BASIS full")
pub const full_shell = number_of("H S")
pub const full_row = number_of("0.50 1.0")
pub const full_end = number_of("END")

pub const small_end = number_of("END", after: full_end)
pub const small_ecp = number_of("ecp")
pub const iodine_nelec = number_of("I NELEC 28")
pub const iodine_ul = number_of("I UL")
pub const iodine_ul_row = number_of("2 19.45860 -21.8420")
pub const iodine_s = number_of("I s")
pub const iodine_s_row = number_of("0 1.00 -0.000")
pub const gold_nelec = number_of("Au nelec 60")
pub const small_ecp_end = number_of("END", after: small_ecp)

pub const large_basis = number_of("BASIS large core")
pub const large_end = number_of("END", after: large_basis)
pub const large_gap = number_of("")
pub const large_ecp = number_of("ECP")
pub const large_nelec = number_of("I nelec 46")
pub const large_ul = number_of("I ul")
pub const large_ul_row = number_of("1 1.50 -2.50")
pub const large_ecp_end = number_of("END", after: large_ecp)

// Each change has a line's number and its new text.
pub fn changed(changes: [(Int, Str)]) -> Text {
  var lines = heavy_text.lines().map(line => copy line)
  for (number, text) in changes { lines[number - 1] = text }
  lines.join("\n")
}
