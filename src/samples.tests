// The sample library, for the tests of every module.
import ./basis { Library }
import ./library_file

pub const sample_bytes: [u8] = embed "../sample.basis"

pub fn sample_library() -> Library {
  library_file.parse(sample_bytes.utf8_lossy()) catch e { panic("{e.message}") }
}
