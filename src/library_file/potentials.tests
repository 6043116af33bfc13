// ECP blocks, their potentials and their channels.
import ../heavy { heavy_text }

test "a block's potentials belong to the set before it, and to no other" {
  library = parse(heavy_text)
  expect library.map(set => set.potentials.map((element, held) => (element, Int(held.electrons))))
    == [[], [(53, 28), (79, 60)], [(53, 46)]]
  expect library[1].potentials[53].channels == [
    Channel { name: "ul", rows: ["  2 19.45860 -21.8420"] },
    Channel { name: "S", rows: ["  2 40.0158 0.49990D+02", "  0 1.00 -0.000"] },
  ]
}

test "a block runs from a line ECP to a line END" {
  expect refusal_with([(heavy.small_ecp, "ECP small")])
    == "{heavy.small_ecp}: ECP goes on a line of its own"
  expect refusal_with([(heavy.small_ecp_end, "END ECP")])
    == "{heavy.small_ecp_end}: END goes on a line of its own"
  expect refusal_with([(heavy.small_ecp_end, each("", "ECP"))])
    == "{heavy.small_ecp}: the ECP block has no END"
  expect refusal_with([(heavy.large_ecp_end, "")]) == "{heavy.large_ecp}: the ECP block has no END"
  expect refusal_with([(heavy.small_end, "")])
    .starts_with("{heavy.small_ecp}: expected an element and a shell type")
}

test "a block can't come before the first set, or after another block" {
  (lines, after) = (heavy_text.lines(), each(heavy.counts, heavy.small_ecp_end))
  block = heavy.large_ecp - 1
  expect refusal((lines[..after] + lines[block..] + lines[after..block]).join("\n"))
    == "{after + 1}: an ECP block goes straight after a set's END, and a set has at most one"
}

test "no block, potential or channel can be empty" {
  expect refusal_with([(heavy.iodine_ul_row, "")]) == "{heavy.iodine_ul}: the channel has no rows"
  expect refusal_with([(heavy.large_ul_row, "")]) == "{heavy.large_ul}: the channel has no rows"
  expect refusal_with([(heavy.iodine_ul, "I nelec 28")])
    == "{heavy.iodine_nelec}: the potential has no channels"
  expect refusal_with([(heavy.large_ul, ""), (heavy.large_ul_row, "")])
    == "{heavy.large_nelec}: the potential has no channels"
  expect refusal_with([(heavy.large_nelec, ""), (heavy.large_ul, ""), (heavy.large_ul_row, "")])
    == "{heavy.large_ecp}: the ECP block has no potentials"
}

test "a file that's cut short inside a block never gives part of it" {
  start = heavy_text.find_bytes("\necp") else panic("it has a block")
  end = heavy_text.find_bytes("\nBASIS large") else panic("it has the set")
  for size in start + 2..end { expect parse(heavy_text[..size]) fails BadLibrary { .. } }
}

test "a potential replaces from none of an atom's electrons to all but one" {
  expect refusal_with([(heavy.iodine_nelec, "I nelec " + each("0", "52", "028"))]) == "accepted"
  count = each("53", "284", "-1", "+28", "28.0", "2e1", "many", "9".repeat(30))
  expect refusal_with([(heavy.iodine_nelec, "I nelec {count}")])
    == "{heavy.iodine_nelec}: expected a number of electrons from 0 to 52 for I, not {count}"
}

test "a mistake in a potential's first line is refused with that line" {
  expect refusal_with([
    (heavy.iodine_nelec, each("I nelec", "I nelec 28 2", "I 28", "I ul", "2 1 1")),
  ])
    == "{heavy.iodine_nelec}: expected an element, nelec and a number of electrons, "
      + "such as I nelec 28"
  expect refusal_with([(heavy.iodine_nelec, "i nelec 28")])
    == "{heavy.iodine_nelec}: i isn't an element"
  expect refusal_with([(heavy.gold_nelec, "I nelec 28")])
    == "{heavy.gold_nelec}: I already has a potential in this block"
  expect refusal_with([(heavy.large_nelec, "Au nelec 46"), (heavy.large_ul, "Au ul")])
    == "{heavy.large_nelec}: Au has no shells in large core"
}

test "a channel is named once, by ul or any one letter, for its potential's element" {
  expect refusal_with([(heavy.iodine_s, each("I u", "I L", "I z"))]) == "accepted"
  expect refusal_with([(heavy.iodine_s, "I ul")])
    == "{heavy.iodine_s}: the potential for I already has a channel named ul"
  expect refusal_with([(heavy.iodine_ul, "I S")])
    == "{heavy.iodine_s}: the potential for I already has a channel named S"
  number = each(heavy.iodine_ul, heavy.iodine_s)
  line = each("Au S", "i S", "I SP", "I 1", "I é", "I", "I S 3", "FUNCTIONS S=1")
  expect refusal_with([(number, line)]).starts_with("{number}: expected a channel such as I ul")
}

test "a channel's row is a power in digits, and two numbers" {
  expect refusal_with([(heavy.iodine_ul_row, each("02 +1. -.5d-1", "9".repeat(30) + " 1 1"))])
    == "accepted"
  power = each("2.0", "2.", "+2", "-1", "2e0", "l")
  expect refusal_with([(heavy.iodine_ul_row, "{power} 19.45860 -21.8420")])
    == "{heavy.iodine_ul_row}: expected a power of r in digits alone, not {power}"
  expect refusal_with([(heavy.iodine_ul_row, each("2 19.45860", "2", "2 1 1 1"))])
    == "{heavy.iodine_ul_row}: expected 3 numbers: a power of r, an exponent and a coefficient"
  expect refusal_with([(heavy.iodine_s_row, each("0 1,0 1", "0 1 1,0"))])
    == "{heavy.iodine_s_row}: 1,0 isn't a number"
}

test "a potential's numbers may be zero or negative" {
  expect refusal_with([(heavy.iodine_ul_row, each("2 1.0 0.0", "0 0 0", "2 -1.0 1.0"))])
    == "accepted"
}
