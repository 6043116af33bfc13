// Counts the atoms in a formula that has been split into tokens.
import ./elements { Element }

pub type Count = Int where it >= 1

// An atom or a closing bracket holds the number that's written after it, or 1 if there is none.
pub type Token = atom(Element, Count) | open | close(Count)

// How many atoms of one element a molecule has.
pub data Amount { element: Element, atoms: Size }

pub type TooManyAtoms {}

// Returns the elements in the order that they first appear. The brackets have to balance.
pub fn amounts(tokens: [Token]) -> List<Amount> {
  // Every element that's written is listed once, and no other is.
  claim if succeeds {
    every token in tokens {
      if token is :atom(element, _) { result.any(amount => amount.element == element) }
    }
  }

  claim if succeeds {
    every amount in result {
      tokens.any(token => token is :atom(e, _) and e == amount.element)
    }
  }

  claim if succeeds { result.all_distinct(amount => amount.element) }

  // Whatever formula the tokens spell, each count is that formula's.
  claim if succeeds {
    every formula: Formula {
      if tokens == spelling(formula) {
        every amount in result { amount.atoms == atoms_in(formula, amount.element) }
      }
    }
  }

  var found = List<Amount>()
  for token in tokens {
    if token is :atom(element, _) and not found.any(amount => amount.element == element) {
      found.push(Amount { element, atoms: count_atoms(tokens, element) })
    }
  }

  found
}

// This keeps its own stack in place of recursion, so that brackets can nest to any depth.
fn count_atoms(tokens: [Token], element: Element) -> Size {
  claim if succeeds {
    every formula: Formula {
      if tokens == spelling(formula) { result == atoms_in(formula, element) }
    }
  }

  // `inside` counts the innermost open bracket, and `outside` has a count for each level around it.
  var inside: Size = 0, outside = List<Size>()
  for at, token in tokens {
    invariant inside == levels_after(tokens[..at], element).inside
    invariant outside == levels_after(tokens[..at], element).outside

    match token {
      :atom(found, count) => if found == element { inside = add_times(inside, 1, count) }
      :open => outside.push(replace(edit inside, 0))
      :close(count) => {
        before = outside.pop() else panic("the brackets balance")
        inside = add_times(before, inside, count)
      }
    }
  }

  prove every formula: Formula {
    levels_after(spelling(formula), element).inside == atoms_in(formula, element)
  } by {
    adds_its_atoms([], formula, element)
  }

  inside
}

fn add_times(total: Size, atoms: Size, times: Count) -> Size {
  Size.of(i128(atoms) * times + total) else fail TooManyAtoms {}
}

// What a formula means to a chemist, with no stack in it.
pub spec type Formula =
  | nothing
  | single(Element, Count)
  | side_by_side(Formula, Formula)
  | bracketed(Formula, Count)

pub spec fn atoms_in(formula: Formula, element: Element) -> Int {
  match formula {
    :nothing => 0
    :single(found, count) => if found == element { count } else { 0 }
    :side_by_side(left, right) => atoms_in(left, element) + atoms_in(right, element)
    :bracketed(inner, count) => atoms_in(inner, element) * count
  }
}

pub spec fn spelling(formula: Formula) -> [Token] {
  match formula {
    :nothing => []
    :single(element, count) => [Token.atom(element, count)]
    :side_by_side(left, right) => spelling(left) + spelling(right)
    :bracketed(inner, count) => [Token.open] + spelling(inner) + [Token.close(count)]
  }
}

// The state of `count_atoms` after some tokens, for the proof.
spec data Levels { inside: Int, outside: List<Int> }

spec fn levels_after(tokens: [Token], element: Element) -> Levels {
  last = tokens.last() else return Levels { inside: 0, outside: [] }
  Levels { inside, outside } = levels_after(tokens[..tokens.size - 1], element)
  match last {
    :atom(found, count) => Levels {
      inside: inside + if found == element { count } else { 0 },
      outside,
    }
    :open => Levels { inside: 0, outside: outside + [inside] }
    :close(count) => {
      before = outside.last() else return Levels { inside, outside }
      Levels { inside: before + inside * count, outside: outside[..outside.size - 1] }
    }
  }
}

// Wherever a whole formula is read, it adds its atoms to the innermost level and to no other.
proof fn adds_its_atoms(before: [Token], formula: Formula, element: Element) {
  claim levels_after(before + spelling(formula), element).inside
    == levels_after(before, element).inside + atoms_in(formula, element)
  claim levels_after(before + spelling(formula), element).outside
    == levels_after(before, element).outside

  match formula {
    :nothing | :single(_, _) => {}
    :side_by_side(left, right) => {
      adds_its_atoms(before, left, element)
      adds_its_atoms(before + spelling(left), right, element)
    }
    :bracketed(inner, _) => adds_its_atoms(before + [Token.open], inner, element)
  }
}

// A formula has atoms of just the elements that are written in it.
pub proof fn names_its_elements(formula: Formula) {
  claim every element: Element {
    atoms_in(formula, element) >= 0
      and (atoms_in(formula, element) > 0)
        == spelling(formula).any(token => token is :atom(found, _) and found == element)
  }

  match formula {
    :nothing | :single(_, _) => {}
    :side_by_side(left, right) => {
      names_its_elements(left)
      names_its_elements(right)
    }
    :bracketed(inner, _) => names_its_elements(inner)
  }
}
