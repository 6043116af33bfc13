// Exactly what the block for NWChem has in it, and what NWChem makes of it, for the claims. None of
// this runs.
import ./basis { Shell }
import ./elements { symbol }
import ./picks { Picks }
import ./printout_format { ecp_block, element_lines, functions_of, set_name, shells_of, total_line }
import ./tally { Amount }

// The heading agrees with every shell under it, and is only CARTESIAN if SPHERICAL wouldn't.
pub spec fn is_block(text: [u8], formula: Str, molecule: [Amount], picks: Picks) -> Bool {
  keyword = if agrees("SPHERICAL", molecule, picks) { "SPHERICAL" } else { "CARTESIAN" }
  molecule.all(amount => picks.sets.has(amount.element))
    and agrees(keyword, molecule, picks)
    and text == all_lines(keyword, formula, molecule, picks).join("\n") + "\n"
}

pub spec fn can_take(molecule: [Amount], picks: Picks) -> Bool {
  agrees("SPHERICAL", molecule, picks) or agrees("CARTESIAN", molecule, picks)
}

pub spec fn agrees(keyword: Str, molecule: [Amount], picks: Picks) -> Bool {
  every amount in molecule {
    every shell in shells_of(amount, picks) {
      functions_in(shell.kind, keyword) == Int(shell.stated_count)
    }
  }
}

// This works from a shell's angular momentum, so that it shares no slip with the code's table.
pub spec fn functions_in(kind: Str, keyword: Str) -> Int? {
  if kind == "SP" { return 1 + 3 }
  momentum = angular_momentum(kind) else return none
  if keyword == "SPHERICAL" { return 2 * momentum + 1 }
  if keyword == "CARTESIAN" { return (momentum + 1) * (momentum + 2) / 2 }
  none
}

spec fn angular_momentum(kind: Str) -> Int? {
  match kind {
    "S" => 0
    "P" => 1
    "D" => 2
    "F" => 3
    "G" => 4
    "H" => 5
    "I" => 6
    else => none
  }
}

// The size of the calculation that NWChem runs, which owes nothing to the library's counts.
pub spec fn size_in_nwchem(keyword: Str, molecule: [Amount], picks: Picks) -> Int {
  molecule.sum(amount => amount.atoms * per_atom_in_nwchem(keyword, shells_of(amount, picks)))
}

pub spec fn per_atom_in_nwchem(keyword: Str, shells: [Shell]) -> Int {
  shells.sum(shell => (functions_in(shell.kind, keyword) else 0) * shell.contractions)
}

pub spec fn all_lines(keyword: Str, formula: Str, molecule: [Amount], picks: Picks) -> [List<u8>] {
  [total_line(formula, molecule, picks), "BASIS \"ao basis\" ".bytes + keyword]
    + definitions(molecule, picks)
    + ["END".bytes]
    + ecp_block(molecule, picks)
}

pub spec fn definitions(amounts: [Amount], picks: Picks) -> List<List<u8>> {
  amounts.flat_map(amount => definition(amount, picks))
}

pub spec fn definition(amount: Amount, picks: Picks) -> List<List<u8>> {
  ["# ".bytes + symbol(amount.element) + ": " + set_name(amount, picks)]
    + element_lines(amount.element, shells_of(amount, picks))
}

pub proof fn agreeing_counts_give_one_size(keyword: Str, molecule: [Amount], picks: Picks) {
  require agrees(keyword, molecule, picks)
  claim size_in_nwchem(keyword, molecule, picks)
    == molecule.sum(amount => functions_of(amount, picks))

  if molecule.last() is some(last) {
    agreeing_counts_give_one_size(keyword, molecule[..molecule.size - 1], picks)
    prove per_atom_in_nwchem(keyword, shells_of(last, picks))
      == shells_of(last, picks).sum(shell => shell.stated_count * shell.contractions)
  }
}
