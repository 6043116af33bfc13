// Writes the picked definitions in the library's own format.
import ./basis { Shell }
import ./elements { Element, symbol }
import ./picks { Picks }
import ./tally { Amount }

pub fn write(formula: Str, molecule: [Amount], picks: Picks) -> Text {
  total = picks.total(molecule) else panic("every element has a pick")

  // A line break in the formula would end the comment.
  var lines: List<Text> = ["# Functions for {formula.words().list().join(" ")}: {total}"]
  for set in picks.sets_for(molecule) {
    amounts = molecule.filter(amount => picks.is_picked(set, [amount]))
    lines.append(set_lines(set, amounts.map(amount => amount.element)))
  }

  lines.join("\n") + "\n"
}

// Each set states its own counts, since two sets may disagree about a type.
fn set_lines(set: basis.BasisSet, wanted: [Element]) -> List<Text> {
  var counts = List<Text>(), body = List<Text>()
  for element in wanted {
    for shell in set.shells[element] {
      counts.push_unique("{shell.kind}={shell.stated_count}")
      body.append(shell_lines(element, shell))
    }
  }

  heading: List<Text> = ["", "BASIS {set.name}", "FUNCTIONS {counts.join(" ")}"]
  heading + body + ["END"]
}

fn shell_lines(element: Element, shell: Shell) -> List<Text> {
  ["{symbol(element)} {shell.kind}"] + shell.rows
}
