// Line endings, and blanks that aren't spaces or tabs.
import sim
import ../drawn { DrawnLibrary }
import ../heavy { heavy_text }

fn reason_naming(blank: Str) -> Text { "the line has {blank}, where only spaces and tabs may be" }

test "a file from Windows reads the same" {
  expect parse("\u{feff}" + two_sets.replace("\n", "\r\n")) == parse(two_sets)
}

test "a row may have tabs, and any blank at all in its comment" {
  expect refusal_in_set("H S\n" + each("\t0.50\t1.0\t", "0.50 1.0 #\u{a0}a\x0cnote")) == "accepted"
}

test "a page break is still allowed outside rows, and after one" {
  expect refusal_in_set("\x0cH S\n\x0c\n1 1\x0c\n\x0c") == "accepted"
}

// These were once read as one row of three shells, and as a library with no set B.
test "a line that ends with CR alone can't join two rows, or hide a set in a comment" {
  reason = "a line ends with CR alone, so save the file with LF or CR LF line endings"
  expect refusal_in_set("H S\n1 1\r2 2") == "4: {reason}"
  expect refusal("FUNCTIONS S=1\nBASIS A\nH S\n1 1\nEND\n# Old\rBASIS B\rH S\r1 1\rEND\r")
    == "6: {reason}"
  expect parse(two_sets.replace("\n", "\r\r\n")) == parse(two_sets)
}

test "of a lone CR and a commented-out set's block, the earlier is reported" {
  (lone_cr, block) = ("#a\rb\n", "#BASIS b\n#END\nECP\n")
  expect refusal("?\n{lone_cr}{block}").starts_with("2: a line ends with CR alone")
  expect refusal("?\n{block}{lone_cr}").starts_with("4: this ECP block's set")
  expect refusal("?\n#BASIS b\n#END\nECP {lone_cr}").starts_with("4: a line ends with CR alone")
}

test "a blank in a row that isn't a space or a tab is refused by name" {
  (row, blank) = each(
    ("\u{a0}\u{a0}0.50 1.0", "a no-break space (U+00A0)"),
    ("  0.50\u{a0}1.0", "a no-break space (U+00A0)"),
    ("  2.0 0.4\x0c0.5 0.6", "a form feed (U+000C)"),
    ("\r0.50 1.0", "a carriage return (U+000D)"),
  )
  expect refusal_in_set("H S\n{row}") == "4: {reason_naming(blank)}"
}

test "a form feed in a row is named before any other blank, or any slip in its shell" {
  expect refusal_in_set("H S\n1 x\n\u{a0}1\x0c1") == "5: {reason_naming("a form feed (U+000C)")}"
}

test "an unseen character is named on any line but a set's first" {
  number = each(
    heavy.counts, heavy.full_shell, heavy.full_row, heavy.full_end, heavy.small_ecp,
    heavy.iodine_nelec, heavy.iodine_ul, heavy.small_ecp_end,
  )
  line = heavy_text.lines()[number - 1]
  expect refusal_with([(number, each("\u{a0}{line}", "{line}\u{a0}", "\u{a0}"))])
    == "{number}: {reason_naming("a no-break space (U+00A0)")}"
  expect refusal_with([(heavy.full_basis, "BASIS a\u{a0}b")]) == "accepted"
  expect refusal("BASIS a\u{a0}b\nEND") == "1: a\u{a0}b has no shells"
}

table OddBlank    | written: Str | code: Str {
  form_feed       | "\x0c"       | "U+000C"
  carriage_return | "\r"         | "U+000D"
  vertical_tab    | "\x0b"       | "U+000B"
  next_line       | "\u{85}"     | "U+0085"
  no_break        | "\u{a0}"     | "U+00A0"
  thin            | "\u{2009}"   | "U+2009"
  zero_width      | "\u{200b}"   | "U+200B"
  line_separator  | "\u{2028}"   | "U+2028"
  ideographic     | "\u{3000}"   | "U+3000"
  byte_order_mark | "\u{feff}"   | "U+FEFF"
}

test "any other blank before any number of any row is named, with its line" (
  built: DrawnLibrary,
  blank: OddBlank,
  is_in_every_gap: Bool,
) {
  var (lines, at) = with_any_row(built)
  numbers = lines[at].cut('#').0.words().map(word => copy word)
  (odd_at, space) = (Sim.below(numbers.size), sim.one_of(["", " "]))
  lines[at] = ""
  for position, number in numbers {
    is_odd = is_in_every_gap or position == odd_at
    lines[at].add(if is_odd { "{space}{blank.written}{space}{number}" } else { " {number}" })
  }

  // A CR after a number may be the end of a line.
  is_line_end = blank is :carriage_return and (is_in_every_gap or odd_at > 0)
  reason = refusal(lines.join("\n"))
  expect reason.starts_with("{at + 1}: ")
    and reason.contains(if is_line_end { "CR alone" } else { blank.code })
}
