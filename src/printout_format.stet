// Exactly what a printout has in it, for the claims. None of this runs.
import ./basis { Channel, Potential, Shell }
import ./elements { Element, symbol }
import ./picks { Picks }
import ./ranking { replaced_in, stated_total }
import ./tally { Amount }

pub spec fn is_printout(text: [u8], formula: Str, molecule: [Amount], picks: Picks) -> Bool {
  molecule.all(amount => picks.sets.has(amount.element))
    and text == all_lines(formula, molecule, picks).join("\n") + "\n"
}

// Comments with the totals, and then each picked set once, with the elements it was picked for.
pub spec fn all_lines(formula: Str, molecule: [Amount], picks: Picks) -> [List<u8>] {
  [total_line(formula, molecule, picks)]
    + electrons_lines(molecule, picks)
    + sets_lines(set_names(molecule, picks), molecule, picks)
}

pub spec fn total_line(formula: Str, molecule: [Amount], picks: Picks) -> List<u8> {
  total = molecule.sum(amount => functions_of(amount, picks))
  "# Functions for ".bytes + formula.word_list().join(" ") + ": " + signed_decimal(total)
}

// This line is there just if a potential is printed, even one that replaces no electrons.
pub spec fn electrons_lines(molecule: [Amount], picks: Picks) -> List<List<u8>> {
  if not has_potentials(molecule, picks) { return [] }
  total = molecule.sum(amount => electrons_of(amount, picks))
  ["# Electrons in core potentials: ".bytes + signed_decimal(total)]
}

pub spec fn sets_lines(names: [List<u8>], molecule: [Amount], picks: Picks) -> List<List<u8>> {
  names.flat_map(name => set_lines(name, users_of(name, molecule, picks), picks))
}

pub spec fn set_lines(name: List<u8>, amounts: [Amount], picks: Picks) -> List<List<u8>> {
  [
    "".bytes,
    "BASIS ".bytes + name,
    "FUNCTIONS ".bytes + without_repeats(counts_of(amounts, picks)).join(" "),
  ]
    + definitions(amounts, picks)
    + ["END".bytes]
    + ecp_block(amounts, picks)
}

pub spec fn ecp_block(amounts: [Amount], picks: Picks) -> List<List<u8>> {
  if not has_potentials(amounts, picks) { return [] }
  ["ECP".bytes] + potentials_lines(amounts, picks) + ["END".bytes]
}

pub spec fn has_potentials(amounts: [Amount], picks: Picks) -> Bool {
  amounts.any(amount => potential_of(amount, picks) is not none)
}

pub spec fn potentials_lines(amounts: [Amount], picks: Picks) -> List<List<u8>> {
  amounts.flat_map(amount => picked_potential_lines(amount, picks))
}

pub spec fn picked_potential_lines(amount: Amount, picks: Picks) -> List<List<u8>> {
  potential = potential_of(amount, picks) else return []
  potential_lines(amount.element, potential)
}

pub spec fn potential_lines(element: Element, potential: Potential) -> List<List<u8>> {
  [symbol(element).bytes + " nelec " + potential.written_electrons]
    + potential.channels.flat_map(channel => channel_lines(element, channel))
}

pub spec fn channel_lines(element: Element, channel: Channel) -> List<List<u8>> {
  [symbol(element).bytes + " " + channel.name] + channel.rows
}

pub spec fn definitions(amounts: [Amount], picks: Picks) -> List<List<u8>> {
  amounts.flat_map(amount => element_lines(amount.element, shells_of(amount, picks)))
}

pub spec fn element_lines(element: Element, shells: [Shell]) -> List<List<u8>> {
  shells.flat_map(shell => shell_lines(element, shell))
}

pub spec fn shell_lines(element: Element, shell: Shell) -> List<List<u8>> {
  [symbol(element).bytes + " " + shell.kind] + shell.rows
}

pub spec fn counts_of(amounts: [Amount], picks: Picks) -> [List<u8>] {
  amounts.flat_map(amount => shells_of(amount, picks).map(count_of))
}

pub spec fn count_of(shell: Shell) -> List<u8> {
  shell.kind.bytes + "=" + signed_decimal(shell.stated_count)
}

pub spec fn set_names(molecule: [Amount], picks: Picks) -> [List<u8>] {
  without_repeats(molecule.map(amount => set_name(amount, picks)))
}

pub spec fn users_of(name: [u8], molecule: [Amount], picks: Picks) -> [Amount] {
  molecule.filter(amount => set_name(amount, picks) == name)
}

pub spec fn set_name(amount: Amount, picks: Picks) -> List<u8> {
  if picks.sets.get(amount.element) is some(set) { set.name } else { "" }
}

pub spec fn shells_of(amount: Amount, picks: Picks) -> [Shell] {
  set = picks.sets.get(amount.element) else return []
  set.shells.get(amount.element) else []
}

// This is from the same set as `shells_of`.
pub spec fn potential_of(amount: Amount, picks: Picks) -> Potential? {
  set = picks.sets.get(amount.element) else return none
  set.potentials.get(amount.element)
}

pub spec fn electrons_of(amount: Amount, picks: Picks) -> Int {
  if picks.sets.get(amount.element) is some(set) { replaced_in(set, amount) } else { 0 }
}

pub spec fn functions_of(amount: Amount, picks: Picks) -> Int {
  if picks.sets.get(amount.element) is some(set) { stated_total(set, [amount]) } else { 0 }
}

// Keeps the first of each.
pub spec fn without_repeats(items: [List<u8>]) -> [List<u8>] {
  claim result.all_distinct(item => item)
  claim every item in items { result.has(item) }
  claim every item in result { items.has(item) }

  last = items.last() else return []
  earlier = without_repeats(items[..items.size - 1])
  if earlier.has(last) { earlier } else { earlier + [last] }
}

// However the picks are mixed, the sets' elements together are the molecule's, each of them once.
pub proof fn each_element_is_printed_once(molecule: [Amount], picks: Picks) {
  claim is_permutation(
    set_names(molecule, picks).flat_map(name => users_of(name, molecule, picks)),
    molecule,
  )

  prove every amount: Amount {
    set_names(molecule, picks).flat_map(name => users_of(name, molecule, picks)).count_of(amount)
      == molecule.count_of(amount)
  } by {
    printed_under_its_name(set_names(molecule, picks), amount, molecule, picks)
  }
}

proof fn printed_under_its_name(
  names: [List<u8>],
  amount: Amount,
  molecule: [Amount],
  picks: Picks,
) {
  require names.all_distinct(name => name)
  claim names.flat_map(name => users_of(name, molecule, picks)).count_of(amount)
    == if names.has(set_name(amount, picks)) { molecule.count_of(amount) } else { 0 }

  if names.size > 0 {
    printed_under_its_name(names[..names.size - 1], amount, molecule, picks)
  }
}
