// Plays the example in README.md.
import ./picker { after, down }

const readme: [u8] = embed "../README.md"

// Whether README.md has these lines as an indented block.
fn is_shown(lines: [Str]) -> Bool {
  block = lines.map(line => copy "    {line}".trim_end()).join("\n")
  readme.utf8_lossy().lines().join("\n").contains("\n\n{block}\n\n")
}

test "the example's screen and printout are as shown" {
  var picker = after("H2O\r{down}{down} ", 80, 20)
  expect is_shown(picker.text().lines())
  picker.press("p")
  expect picker.app().printout is some(text) and is_shown(text.lines()[..6])
}
