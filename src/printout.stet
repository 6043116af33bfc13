// Writes the picked definitions in the library's own format.
import ./basis { Shell }
import ./elements { Element, symbol }
import ./picks { Picks }
import ./tally { Amount }

// Every element has to have a pick.
pub fn write(formula: Str, molecule: [Amount], picks: Picks) -> Text {
  printed_lines(formula, molecule, picks).join("\n") + "\n"
}

fn printed_lines(formula: Str, molecule: [Amount], picks: Picks) -> List<Text> {
  // Every row of every picked shell is printed, character for character.
  claim every amount in molecule { has_every_row(result, picks, amount.element) }

  total = picks.total(molecule) else panic("every element has a pick")

  // A line break in the formula would end the comment.
  var lines: List<Text> = ["# Functions for {formula.words().list().join(" ")}: {total}"]
  names = picks.names_for(molecule)
  for at, name in names {
    invariant every amount in molecule {
      if names[..at].has(picks.sets[amount.element].name) {
        has_every_row(lines, picks, amount.element)
      }
    }

    amounts = molecule.filter(amount => picks.sets[amount.element].name == name)
    lines.append(set_lines(name, amounts, picks))
  }

  lines
}

spec fn has_every_row(lines: [Text], picks: Picks, element: Element) -> Bool {
  set = picks.sets.get(element) else return false
  shells = set.shells.get(element) else return false
  every shell in shells {
    every row in shell.rows { lines.has(row) }
  }
}

fn set_lines(name: Str, amounts: [Amount], picks: Picks) -> List<Text> {
  claim every amount in amounts { has_every_row(result, picks, amount.element) }

  var lines: List<Text> = ["", "BASIS {name}", counts_line(amounts, picks)]
  for amount in amounts {
    lines.append(element_lines(amount.element, picked_shells(picks, amount.element)))
  }

  lines.push("END")
  lines
}

fn picked_shells(picks: Picks, element: Element) -> [Shell] { picks.sets[element].shells[element] }

// Each set states its own counts, since two sets may disagree about a type.
fn counts_line(amounts: [Amount], picks: Picks) -> Text {
  var counts = List<Text>()
  for amount in amounts {
    for shell in picked_shells(picks, amount.element) {
      counts.push_unique("{shell.kind}={shell.stated_count}")
    }
  }

  "FUNCTIONS {counts.join(" ")}"
}

fn element_lines(element: Element, shells: [Shell]) -> List<Text> {
  claim every shell in shells {
    every row in shell.rows { result.has(row) }
  }

  var lines = List<Text>()
  for shell in shells {
    lines.push("{symbol(element)} {shell.kind}")
    lines.extend(shell.rows)
  }

  lines
}
