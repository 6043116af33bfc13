// Sets that are commented out.
import sim
import ../drawn { DrawnLibrary }
import ../heavy

test "a set is only taken to be commented out by BASIS and then END, above the block" {
  comments = each(
    "#BASIS b",
    "#END\n#BASIS b",
    "#BASIS b END",
    "#BASIS: b\n#END",
    "#BASIS b\n#ENDS",
    "# The basis\n# The end",
  )
  expect refusal_with([(heavy.large_gap, comments)]) == "accepted"
  expect refusal_with([(heavy.large_end, "END #BASIS b"), (heavy.large_gap, "#END")]) == "accepted"
  expect refusal_with([(heavy.large_basis, "#BASIS b\n#END\nBASIS c")]) == "accepted"
  expect refusal_with([(heavy.large_gap, "#BASIS b"), (heavy.large_nelec, "#END\nI nelec 46")])
    == "accepted"

  // These comments move the block down by four lines.
  expect refusal_with([(heavy.large_gap, "#BASIS b\n\n#END# of b\n#ECP\n#END")])
    == "{heavy.large_ecp + 4}: this ECP block's set seems to be commented out"
}

table CommentMark | written: Str {
  plain           | "#"
  spaced          | "# "
  doubled         | "## "
  indented        | " \t#\t"
  nested          | "# # "
  no_break_space  | "#\u{a0}"
}

test "commenting out a set never changes another one" (
  built: DrawnLibrary,
  mark: CommentMark,
  with_its_block: Bool,
) {
  var lines = built.text().lines().map(line => copy line), expected = parse(built.text())
  keywords = lines.map(line => line.first_bytes(3).upper_ascii())
  positions = List.filled_by(lines.size, at => Int(at))
  starts = positions.filter(at => keywords[at] == "BAS") + [lines.size]
  chosen = Sim.below(expected.size)
  (start, next) = (starts[chosen], starts[chosen + 1])
  block = positions[start..next].first_where(at => keywords[at] == "ECP") else next
  for at in start..if with_its_block { next } else { block } {
    lines[at] = mark.written + lines[at]
  }

  text = lines.join("\n")
  _ = expected.remove(chosen)
  if block < next and not with_its_block {
    expect refusal(text) == "{block + 1}: this ECP block's set seems to be commented out"
  } else if expected.is_empty() {
    expect refusal(text) == "1: there are no basis sets"
  } else {
    expect parse(text) == expected
  }
}
