// The sample library, for the tests of every module.
import ./basis { Library }
import ./library_file

pub const sample_bytes: [u8] = embed "../sample.basis"

pub fn sample_library() -> Library {
  library_file.parse(sample_bytes.utf8_lossy()) catch e { panic("{e.reason()}") }
}

// Three sets for iodine, with no potential, a small core and a large one. Tests name its lines by
// number.
pub const heavy_text = """
  FUNCTIONS S=1 P=3
  BASIS full
  H S
    0.50 1.0
  I S
    900.0 1.0 0.0
    9.000 0.0 1.0
  I P
    80.0 1.0 0.0
    0.80 0.0 1.0
  END
  BASIS small
  H S
    0.60 1.0
  H P
    0.70 1.0
  I S
    0.30 1.0
  I P
    0.20 1.0
  Au S
    0.10 1.0
  END
  ecp
  I NELEC 28
  I UL
    2 19.45860 -21.8420
  I s
    2 40.0158 0.49990D+02  # a note
    0 1.00 -0.000
  Au nelec 60
  Au ul
    2 4.7890 30.490
  END
  BASIS large core
  I S
    0.40 1.0
  END

  ECP
  I nelec 46
  I ul
    1 1.50 -2.50
  END
  """

pub fn heavy_library() -> Library {
  library_file.parse(heavy_text) catch e { panic("{e.reason()}") }
}

// Two sets that disagree about D shells, and shells that fit neither of NWChem's headings.
pub const mixed_text = """
  FUNCTIONS S=1 D=5 F=7 L=4
  BASIS round
  H S
    0.50 1.0
  C D
    0.550 1.0
  O S
    0.30D+00 1.000  # a note
  END
  BASIS six d
  FUNCTIONS D=6
  H S
    0.60 1.0
  C D
    0.80 1.0
  O D
    0.90 1.0
  Fe D
    0.40 1.0
  Fe F
    0.20 1.0
  Li L
    0.10 1.0 1.0
  END
  """
