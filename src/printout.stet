// Writes the picked definitions in the library's own format, or as input for NWChem.
import ./basis { Potential, Shell }
import ./elements { Element, symbol }
import ./nwchem { Heading }
import ./nwchem_format
import ./picks { Picks }
import ./printout_format as format
import ./tally { Amount }

// Every element has to have a pick.
pub fn write(formula: Str, molecule: [Amount], picks: Picks) -> Text {
  claim format.is_printout(result, formula, molecule, picks)

  printed_lines(formula, molecule, picks).join("\n") + "\n"
}

// Returns none if NWChem can't take the counts. Every element has to have a pick.
pub fn write_for_nwchem(formula: Str, molecule: [Amount], picks: Picks) -> Text? {
  claim (result is not none) == nwchem_format.can_take(molecule, picks)
  claim if result is some(text) { nwchem_format.is_block(text, formula, molecule, picks) }

  heading = try nwchem.heading_for(molecule, picks)
  nwchem_lines(heading, formula, molecule, picks).join("\n") + "\n"
}

fn printed_lines(formula: Str, molecule: [Amount], picks: Picks) -> List<Text> {
  claim result == format.all_lines(formula, molecule, picks)
  claim molecule.all(amount => picks.sets.has(amount.element))

  var lines: List<Text> = [total_line(formula, molecule, picks)]
  if core_electrons(molecule, picks) is some(electrons) {
    lines.push("# Electrons in core potentials: {electrons}")
  }

  names = picks.names_for(molecule)
  for name in names {
    amounts = molecule.filter(amount => picks.sets[amount.element].name == name)
    prove amounts == format.users_of(name, molecule, picks)
    lines.append(set_lines(name, amounts, picks))
  }

  lines
}

fn nwchem_lines(heading: Heading, formula: Str, molecule: [Amount], picks: Picks) -> List<Text> {
  claim result == nwchem_format.all_lines(heading.keyword, formula, molecule, picks)
  claim molecule.all(amount => picks.sets.has(amount.element))

  var lines: List<Text> = [
    total_line(formula, molecule, picks),
    "BASIS \"ao basis\" {heading.keyword}",
  ]
  spec top = lines
  for at, amount in molecule {
    invariant lines == top + nwchem_format.definitions(molecule[..at], picks)

    lines.push("# {symbol(amount.element)}: {picks.sets[amount.element].name}")
    lines.append(element_lines(amount.element, picks.shells(amount.element)))
  }

  lines.push("END")

  // Without its potential, an atom would have all of its electrons in shells for the outer ones.
  lines.append(ecp_block(molecule, picks))
  lines
}

fn total_line(formula: Str, molecule: [Amount], picks: Picks) -> Text {
  claim result == format.total_line(formula, molecule, picks)
  claim molecule.all(amount => picks.sets.has(amount.element))

  total = picks.total(molecule) else panic("every element has a pick")

  // A line break in the formula would end the comment.
  "# Functions for {formula.words().list().join(" ")}: {total}"
}

// Returns none if no potential is printed, which differs from potentials that replace 0.
fn core_electrons(molecule: [Amount], picks: Picks) -> i128? {
  claim (result is not none) == format.has_potentials(molecule, picks)
  claim if result is some(total) {
    total == molecule.sum(amount => format.electrons_of(amount, picks))
  }

  if molecule.all(amount => picks.potential(amount.element) is none) { return none }
  molecule.sum(amount => i128(amount.atoms) * (picks.potential(amount.element)?.electrons else 0))
}

fn set_lines(name: Str, amounts: [Amount], picks: Picks) -> List<Text> {
  claim result == format.set_lines(name, amounts, picks)

  var lines: List<Text> = ["", "BASIS {name}", counts_line(amounts, picks)]
  spec heading = lines
  for at, amount in amounts {
    invariant lines == heading + format.definitions(amounts[..at], picks)

    lines.append(element_lines(amount.element, picks.shells(amount.element)))
  }

  lines.push("END")
  lines.append(ecp_block(amounts, picks))
  lines
}

// Each set states its own counts, since two sets may disagree about a type.
fn counts_line(amounts: [Amount], picks: Picks) -> Text {
  claim result == "FUNCTIONS " + format.without_repeats(format.counts_of(amounts, picks)).join(" ")

  var counts = List<Text>()
  for done, amount in amounts {
    invariant counts == format.without_repeats(format.counts_of(amounts[..done], picks))

    for at, shell in picks.shells(amount.element) {
      invariant counts == format.without_repeats(
        format.counts_of(amounts[..done], picks)
          + format.shells_of(amount, picks)[..at].map(format.count_of)
      )

      counts.push_unique("{shell.kind}={shell.stated_count}")
    }
  }

  "FUNCTIONS {counts.join(" ")}"
}

fn element_lines(element: Element, shells: [Shell]) -> List<Text> {
  claim result == format.element_lines(element, shells)

  var lines = List<Text>()
  for shell in shells {
    lines.push("{symbol(element)} {shell.kind}")
    lines.extend(shell.rows)
  }

  lines
}

fn ecp_block(amounts: [Amount], picks: Picks) -> List<Text> {
  claim result == format.ecp_block(amounts, picks)

  var lines = List<Text>()
  for at, amount in amounts {
    invariant lines == format.potentials_lines(amounts[..at], picks)
    invariant (lines.size > 0) == format.has_potentials(amounts[..at], picks)

    if picks.potential(amount.element) is some(potential) {
      lines.append(potential_lines(amount.element, potential))
    }
  }

  if lines.is_empty() { return lines }
  lines.insert(0, "ECP")
  lines.push("END")
  lines
}

fn potential_lines(element: Element, potential: Potential) -> List<Text> {
  claim result == format.potential_lines(element, potential)

  var lines: List<Text> = ["{symbol(element)} nelec {potential.written_electrons}"]
  for channel in potential.channels {
    lines.push("{symbol(element)} {channel.name}")
    lines.extend(channel.rows)
  }

  lines
}
