// What each key does, and what the screen then shows.
import ./heavy { heavy_text }
import ./picker { Picker, after, after_in, backspace, down, left, right, shift_tab }
import ./samples { mixed_text }

test "the sets are ranked as the formula is typed" {
  expect after("").shows(["The library has 4 sets. Type a formula to compare them.", ""])
  expect after("H2O").shows([
    "4 of 4 sets, smallest first.",
    "▸ STO-3G 7 functions",
    "▸ 6-31G 13 functions",
    "▸ 6-31G* 19 functions",
    "▸ cc-pVDZ 24 functions",
  ])
}

test "a set that lacks an element isn't on the screen" {
  expect after("(NH4)2SO4")
    .shows(["1 of 4 sets, smallest first. The rest lack N or S.", "▸ STO-3G 47 functions", ""])
  expect after("FeO").shows(["No set has Fe.", ""])
  expect after("Cu(OAc)2").shows(["No set has Cu or Ac.", ""])
  expect after("KFeCl3SO4").shows(["No set has K, Fe or Cl.", ""])
}

test "a molecule that no one set covers can be picked element by element" {
  var picker = after_in("FUNCTIONS S=1\nBASIS A\nH S\n1 1\nEND\nBASIS B\nO S\n2 2\nEND", "H2O\r ")
  expect picker.text().contains("No one set has every element")
  picker.press("n n p")
  expect picker.app().printout is some(text) and text.starts_with("# Functions for H2O: 3\n")
}

test "a formula with a mistake shows the reason, and no sets" {
  picker = after("C(OH\r")
  expect picker.shows(["The ( isn't closed."]) and not picker.text().contains("STO-3G")
}

test "a formula with an oxidation state is offered no set" {
  picker = after(each("Fe(III)Cl3", "Cu(I)Cl", "K3[Fe( III )(CN)6]", "V(V)2O5"))
  expect picker.text().contains("Leave out oxidation states") and picker.app().rows() == []
}

test "letters are commands only after Enter" {
  expect not after("Hfq").has_quit() and after("H2\rq").has_quit()
  expect after("H2\rfO").app().typed == "H2O"
}

test "the atoms of each element are shown" {
  expect after("C6H4(OH)2")
    .shows(["All 14 none yet", "C 6 none yet", "H 6 none yet", "O 2 none yet"])
}

test "Space picks a set for the whole molecule" {
  picker = after("H2O\r{down} ")
  expect picker.shows(["All 3 6-31G 13", "H 2 6-31G 4", "O 1 6-31G 9"])
  expect picker.shows(["▸ STO-3G 7 functions", "▸ 6-31G ✓ 13 functions"])
}

test "one element can be given another set" {
  picker = after("H2O\r nn{down}{down} ")
  expect picker.shows(["All 3 STO-3G + cc-pVDZ 16", "H 2 STO-3G 2", "O 1 cc-pVDZ 14"])
  expect picker.text().contains("Sets for O alone")
}

test "a set that lacks N is offered for H, but not for the whole molecule" {
  expect after("NH3\rnn").shows(["▸ 6-31G* 6 functions", "▸ cc-pVDZ 15 functions"])
  expect after("NH3\rnnn").shows(["▸ 6-31G* 21 functions", ""])
}

test "an element can be chosen in the molecule's table too" {
  expect after("H2O\t{down}\r ").shows(["All 3 none yet for O", "H 2 STO-3G 2", "O 1 none yet"])
}

test "picks outlive a change of formula, but never spread to a new element" {
  expect after("H2O\r f2").shows(["All 4 STO-3G 12"])
  expect after("H2O\r f{backspace}S")
    .shows(["All 3 none yet for S", "H 2 STO-3G 2", "S 1 none yet"])
}

test "picks for earlier formulas can make a mix" {
  keys = "H2O\r f{backspace.repeat(3)}CO2\r{down.repeat(3)} f{backspace.repeat(3)}CH4\r"
  expect after(keys).shows(["All 5 6-31G* + STO-3G 19"])
  expect not after(keys).text().contains("✓")
  picker = after(keys + "w")
  picker.expect_block(19, "CARTESIAN")
  expect picker.app().printout is some(text)
    and text.lines().filter(line => line.starts_with("# "))[1..] == ["# C: 6-31G*", "# H: STO-3G"]
}

test "Space does nothing if no set is offered" {
  expect after(each("\r ", "Fe\r ", "FeO\r n ")).app().picks.sets.is_empty()
}

test "a set opens down to its primitives" {
  expect after("H2O\r{right}{down}{down}{right}{down}{down}\r").shows([
    "▾ STO-3G 7 functions",
    "▸ H: 1 shell 2 functions 1 per atom",
    "▾ O: 2 shells 5 functions 5 per atom",
    "▸ S shell of 3 primitives 1 per atom",
    "▾ SP shell of 3 primitives 4 per atom",
    "5.0331513 -0.09996723 0.15591627",
    "1.1695961 0.39951283 0.60768372",
    "0.3803890 0.70011547 0.39195739",
    "▸ 6-31G 13 functions",
  ])
}

test "a general contraction says how many shells it is" {
  expect after("H2\r{down.repeat(3)}\r{down}\r").shows([
    "▾ H: 3 shells 10 functions 5 per atom",
    "▸ 2 S shells on 4 primitives 2 per atom",
    "▸ P shell of 1 primitive 3 per atom",
  ])
}

test "Left closes a row, or else the one around it" {
  picker = after("H2O\r{down}{right}" + each("\r", left, "{down}{down}{left}", left + left))
  expect picker.shows(["▸ 6-31G 13 functions", "▸ 6-31G* 19 functions"])
  expect picker.app().cursor == 1
}

test "Space inside a set picks it for that element alone" {
  picker = after("H2O\r {down}{right}{down}{down}" + each(" ", "{right}{down} "))
  expect picker.shows(["All 3 STO-3G + 6-31G 11", "H 2 STO-3G 2", "O 1 6-31G 9"])
}

test "the total follows the formula as it's edited, and goes if an element has no set" {
  expect after("H2O\r f{left}O2C").text().contains("╭ Formula ─")
  expect after("H2O\r f{left}0O2").text().contains(" Formula (total: 35 functions) ")
  expect after("H2O\r f(").text().contains("╭ Formula ─")
}

test "p prepares the definitions and quits" {
  picker = after("H2O\r p")
  expect picker.has_quit() and picker.app().printout is some(text) and text.contains("BASIS STO-3G")
}

test "p is refused until every element has a set" {
  picker = after("NH3\rnn p")
  expect not picker.has_quit() and picker.app().printout is none
  expect picker.shows(["Can't print yet: no set is picked for N."])
  expect after(each("\rp", "H\r f(\tp"))
    .shows(["There's nothing to print. Press f, and type a formula."])
}

test "the key after a refusal dismisses it, and still works" {
  expect after("H2\rp ").shows(["All 2 STO-3G 2"])
  expect not after("H2\rp ").text().contains("Can't print")
  expect after("H2\rp p").has_quit()
}

// Expects that the keys quit, with a block that begins with this total and heading.
fn Picker.expect_block(self, total: Int, keyword: Str) {
  expect @has_quit()
    and @app().printout is some(text)
    and text.starts_with("# Functions for {@app().typed}: {total}\nBASIS \"ao basis\" {keyword}\n")
}

test "w prepares NWChem's block and quits" {
  after("H2O\r{down.repeat(3)} w").expect_block(24, "SPHERICAL")
  after("H2O\r{down}{down} w").expect_block(19, "CARTESIAN")
  after("H2O\r " + each("w", "{shift_tab}w")).expect_block(7, "SPHERICAL")
  after("H2O\r{down}{down} n{down.repeat(3)} w").expect_block(25, "CARTESIAN")
}

test "a set's count for D only matters where a D shell is printed from it" {
  after_in(mixed_text, "HCOOH\r nn{down} w").expect_block(10, "CARTESIAN")
  after_in(mixed_text, "HCOOH\r n{down} w").expect_block(9, "SPHERICAL")
  after_in(mixed_text, "H2\r{down} w").expect_block(2, "SPHERICAL")
}

test "every word after BASIS is the set's name, as far as a #" {
  (written, name) =
    each((`"ao basis" CARTESIAN PRINT`, `"ao basis" CARTESIAN PRINT`), ("mine #1", "mine"))
  library = "FUNCTIONS D=5\nBASIS {written}\nC D\n0.8 1.0\nEND"
  expect after_in(library, "C").shows(["▸ {name} 5 functions"])
  picker = after_in(library, "C\r w")
  picker.expect_block(5, "SPHERICAL")
  expect picker.app().printout is some(text) and text.contains("\n# C: {name}\n")
}

test "a row that's pasted twice is printed twice" {
  library = "FUNCTIONS S=1\nBASIS a\nH S\n0.5 1.0\n0.5 1.0\nEND"
  expect after_in(library, "H\r " + each("p", "w")).app().printout is some(text)
    and text.ends_with("\nH S\n0.5 1.0\n0.5 1.0\nEND\n")
}

const round_carbon_and_six_d_oxygen = "CO\r nn{down} "

test "w is refused if no heading fits, and the picks are kept" {
  keys = each(round_carbon_and_six_d_oxygen, "Fe\r ", "LiH\r ")
  picker = after_in(mixed_text, keys + "w")
  expect not picker.has_quit() and picker.app().printout is none
  expect picker.app().picks.sets == after_in(mixed_text, keys).app().picks.sets
  expect picker.shows(["NWChem can't take these counts: they fit neither SPHERICAL nor CARTESIAN."])
  expect after_in(mixed_text, keys + "w", 40).text().contains("NWChem can't take these counts")
}

test "after w is refused, p still prints, and so does w once the counts agree" {
  keys = round_carbon_and_six_d_oxygen
  picker = after_in(mixed_text, keys + "wp")
  expect picker.has_quit()
    and picker.app().printout == after_in(mixed_text, keys + "p").app().printout
  expect picker.app().printout is some(text)
    and text.starts_with("# Functions for CO: 11\n\nBASIS round\n")
    and text.contains("\nBASIS six d\n")
  after_in(mixed_text, keys + "wnn{down} w").expect_block(12, "CARTESIAN")
}

test "w needs the same picks as p" {
  picker = after("H2O\rn w")
  expect not picker.has_quit() and picker.app().printout is none
  expect picker.shows(["Can't print yet: no set is picked for O."])
  expect after(each("\rw", "H\r f(\tw"))
    .shows(["There's nothing to print. Press f, and type a formula."])
}

test "w is a letter in the formula's box" {
  picker = after("H2O\r fw")
  expect not picker.has_quit() and picker.app().typed == "H2Ow"
}

test "a set with a potential shows the electrons that it replaces, in the usual order" {
  expect after_in(heavy_text, "I2", each(40, 80))
    .shows(["▸ large core ECP 92 2 functions", "▸ small ECP 56 8 functions", "▸ full 16 functions"])
}

test "a set has no mark unless an element in view has a potential" {
  expect after_in(heavy_text, each("H2", "H2I\rn"))
    .shows(["▸ full 2 functions", "▸ small 8 functions", ""])
}

test "the mark counts every atom in view, however deep in brackets" {
  columns = each(40, 80)
  expect after_in(heavy_text, "[Au(HI2)2]3", columns).shows(["▸ small ECP 516 75 functions", ""])
  expect after_in(heavy_text, "[Au(HI2)2]3\rnnn", columns).shows([
    "▸ large core ECP 552 12 functions",
    "▸ small ECP 336 48 functions",
    "▸ full 96 functions",
  ])
}

test "a potential that replaces no electrons is still marked" {
  library = heavy_text.replace("nelec 46", "nelec 0")
  expect after_in(library, "I2").shows(["▸ large core ECP 0 2 functions"])
}

test "a printout is offered at the same size, with the same mark" {
  printed = after_in(heavy_text, "H[AuI4]\r p").app().printout else panic("it was printed")
  expect after_in(printed, "H[AuI4]").shows(["▸ small ECP 172 21 functions", ""])
}

// These open small and then I for HI, and go down to the potential.
const to_potential = "HI\r{right}{down}{down}{right}{down}{down}{down}"

test "a potential comes after the shells, and opens to its channels and their rows" {
  picker =
    after_in(heavy_text, "{to_potential}{right}{down}{down}{right}{down}{down}", each(40, 80))
  expect picker.shows([
    "▾ ECP: 28 electrons per atom",
    "▸ ul channel of 1 row",
    "▾ S channel of 2 rows",
    "2 40.0158 0.49990D+02",
    "0 1.00 -0.000",
  ])
}

test "Space anywhere in a potential picks the set for that element alone" {
  keys = each("", "{right}{down}", "{right}{down}{down}{right}{down}")
  expect after_in(heavy_text, "{to_potential}{keys} ")
    .shows(["All 2 none yet for H", "H 1 none yet", "I 1 small 4"])
}

test "Left on a channel's row closes the channel, and then the potential" {
  keys = "{to_potential}{right}{down}{right}{down}{right}{left}"
  expect after_in(heavy_text, keys).shows(["▸ ul channel of 1 row", "▸ S channel of 2 rows"])
  expect after_in(heavy_text, keys + left).shows([
    "▸ P shell of 1 primitive 3 per atom",
    "▸ ECP: 28 electrons per atom",
    "▸ full 9 functions",
  ])
}

const formulas: List<Text> = ["", "H2O", "NH3", "(NH4)2SO4", "FeO", "C("]

// Events that are chosen evenly tend to quit before they pick, so the way to a printout is favored.
type Step = any_event(u8) | pick | next_element | pick_and_print

test "no keys or clicks offer or print a set that lacks an element" (start: u8, steps: List<Step>) {
  var picker = after(formulas[start % formulas.size] + "\r", 60, 20)
  for step in steps.first_items(60) {
    match step {
      :any_event(choice) => {
        events = picker.session.active_events()
        picker.session.send_event(events[choice % events.size])
        picker.press("")
      }
      :pick => picker.press(" ")
      :next_element => picker.press("n")
      :pick_and_print => picker.press(" p")
    }

    (screen, app) = (picker.text(), picker.app())
    expect app.cursor < max(app.rows().size, 1)

    // The sample's cc-pVDZ has no nitrogen.
    has_nitrogen = app.molecule.any(amount => symbol(amount.element) == "N")
    if has_nitrogen and screen.contains("Sets for the whole molecule") {
      expect not screen.contains("▸ cc-pVDZ") and not screen.contains("▾ cc-pVDZ")
    }

    if app.printout is some(text) {
      expect app.molecule.all(amount => text.contains("\n{symbol(amount.element)} S\n"))
    }

    if picker.has_quit() { return }
  }
}
