// Narrows the library to the sets that cover some atoms, and ranks those by size.
import ./basis { BasisSet }
import ./tally { Amount }

pub data Offer {
  set: Frozen<BasisSet>,
  functions: i128,
  // The electrons that its potentials replace, or none if it has no potential for these atoms.
  core_electrons: i128?,
}

// All that's asked of the list that the student chooses from.
pub spec fn is_ranking(offered: [Offer], library: [Frozen<BasisSet>], molecule: [Amount]) -> Bool {
  // Each set that has all of the elements is offered once, and no other is.
  covering = library.filter(set => molecule.all(amount => set.defines(amount.element)))
  if not is_permutation(offered.map(offer => offer.set), covering) { return false }
  if not offered.all(offer => offer.functions == stated_total(offer.set, molecule)) { return false }
  if not offered.all(offer => is_mark_of(offer.core_electrons, offer.set, molecule)) {
    return false
  }

  every later in 0..offered.size {
    every earlier in 0..later { may_come_before(offered[earlier], offered[later], library) }
  }
}

// A set is marked just if it has a potential for one of the elements, and then all atoms count.
spec fn is_mark_of(mark: i128?, set: BasisSet, molecule: [Amount]) -> Bool {
  (mark is not none) == molecule.any(amount => set.potentials.has(amount.element))
    and if mark is some(electrons) {
      electrons == molecule.sum(amount => replaced_in(set, amount))
    }
}

pub spec fn replaced_in(set: BasisSet, amount: Amount) -> Int {
  if set.potentials.get(amount.element) is some(potential) {
    amount.atoms * potential.electrons
  } else {
    0
  }
}

// The smaller set comes first, and sets of the same size stay in the library's order.
spec fn may_come_before(first: Offer, second: Offer, library: [Frozen<BasisSet>]) -> Bool {
  first.functions < second.functions
    or first.functions == second.functions and appears_before(library, first.set, second.set)
}

pub fn offers(library: [Frozen<BasisSet>], molecule: [Amount]) -> List<Offer> {
  claim is_ranking(result, library, molecule)

  var found = List<Offer>()
  for set in library {
    if covers(set, molecule) {
      found.push(Offer {
        set,
        functions: total_functions(set, molecule),
        core_electrons: core_electrons(set, molecule),
      })
    }
  }

  found.sort_by(offer => offer.functions)
  found
}

pub fn covers(set: BasisSet, molecule: [Amount]) -> Bool {
  molecule.all(amount => set.defines(amount.element))
}

pub fn total_functions(set: BasisSet, molecule: [Amount]) -> i128 {
  require covers(set, molecule)
  claim result == stated_total(set, molecule)

  molecule.sum(amount => amount.atoms * set.functions_per_atom(amount.element))
}

// Returns none if no element has a potential, which differs from potentials that replace 0.
fn core_electrons(set: BasisSet, molecule: [Amount]) -> i128? {
  claim is_mark_of(result, set, molecule)

  if not molecule.any(amount => set.potentials.has(amount.element)) { return none }
  molecule.sum(
    amount => i128(amount.atoms) * (set.potentials.get(amount.element)?.electrons else 0)
  )
}

// Every atom has every shell of its element, and each shell has the count that the library states.
pub spec fn stated_total(set: BasisSet, molecule: [Amount]) -> Int {
  molecule.sum(amount => amount.atoms * stated_per_atom(set, amount))
}

spec fn stated_per_atom(set: BasisSet, amount: Amount) -> Int {
  shells = set.shells.get(amount.element) else return 0
  shells.sum(shell => shell.stated_count * shell.contractions)
}
