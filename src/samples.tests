// The sample library, for the tests of every module.
import ./basis { Library }
import ./library_file

pub const sample_bytes: [u8] = embed "../sample.basis"

pub fn sample_library() -> Library {
  library_file.parse(sample_bytes.utf8_lossy()) catch e { panic("{e.reason()}") }
}

// Two sets that disagree about D shells, and shells that fit neither of NWChem's headings.
pub const mixed_text = """
  FUNCTIONS S=1 D=5 F=7 L=4
  BASIS round
  H S
    0.50 1.0
  C D
    0.550 1.0
  O S
    0.30D+00 1.000  # a note
  END
  BASIS six d
  FUNCTIONS D=6
  H S
    0.60 1.0
  C D
    0.80 1.0
  O D
    0.90 1.0
  Fe D
    0.40 1.0
  Fe F
    0.20 1.0
  Li L
    0.10 1.0 1.0
  END
  """
