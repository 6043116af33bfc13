// The set that's been picked for each element.
import ./basis { BasisSet, Potential, Shell }
import ./elements { Element }
import ./printout_format { set_names }
import ./ranking { covers, stated_total, total_functions }
import ./tally { Amount }

// A pick outlives a change of formula, so it may be for an element that the molecule doesn't have.
pub type Picks { pub readonly sets: Map<Element, Frozen<BasisSet>> }
  // No element is ever given a set that has nothing for it.
  claim every element, set in @sets { set.defines(element) }

pub fn Picks.new() -> Picks { Picks { sets: Map() } }

pub fn Picks.pick(edit self, set: Frozen<BasisSet>, amounts: [Amount]) {
  require covers(set, amounts)

  claim every amount in amounts { @sets.get(amount.element) == set }
  claim every other: Element {
    amounts.any(amount => amount.element == other) or @sets.get(other) == (old @sets).get(other)
  }

  claim every element, held in @sets {
    identical(held, set) or (old @sets).has(element) and identical(held, (old @sets)[element])
  }

  for amount in amounts { @sets[amount.element] = set }
}

// A library never has two sets of one name.
pub fn Picks.is_picked(self, set: BasisSet, amounts: [Amount]) -> Bool {
  amounts.all(amount => @sets.get(amount.element) is some(picked) and picked.name == set.name)
}

pub fn Picks.unpicked(self, amounts: [Amount]) -> List<Amount> {
  amounts.filter(amount => not @sets.has(amount.element))
}

// Returns none until every element has a set, since part of a total would pass for the whole.
pub fn Picks.total(self, amounts: [Amount]) -> i128? {
  claim (result is not none) == amounts.all(amount => @sets.has(amount.element))
  claim if result is some(total) {
    total == amounts.sum(amount => stated_total(@sets[amount.element], [amount]))
  }

  if not @unpicked(amounts).is_empty() { return none }
  amounts.sum(amount => total_functions(@sets[amount.element], [amount]))
}

// The element has to have a pick.
pub fn Picks.shells(self, element: Element) -> [Shell] { @sets[element].shells[element] }

// An element's potential only ever comes from the set that gives it its shells.
pub fn Picks.potential(self, element: Element) -> read Potential? {
  set = try @sets.get(element)
  set.potentials.get(element)
}

// Returns the names of the sets that these elements use, each of them once.
pub fn Picks.names_for(self, amounts: [Amount]) -> List<Text> {
  claim every amount in amounts {
    if @sets.get(amount.element) is some(set) { result.has(set.name) }
  }

  claim if amounts.all(amount => @sets.has(amount.element)) { result == set_names(amounts, self) }

  var names = List<Text>()
  for at, amount in amounts {
    invariant if amounts.all(each_one => @sets.has(each_one.element)) {
      names == set_names(amounts[..at], self)
    }

    if @sets.get(amount.element) is some(set) { names.push_unique(set.name) }
  }

  names
}
