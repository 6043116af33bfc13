// Counts the atoms in a formula that has been split into tokens.
import ./elements { Element }

pub type Count = Int where it >= 1

// An atom or a closing bracket holds the number that's written after it, or 1 if there is none.
pub type Token = atom(Element, Count) | open | close(Count)

// How many atoms of one element a molecule has.
pub data Amount { element: Element, atoms: Size }

pub type TooManyAtoms {}

// Returns each element once, in the order that they first appear. The brackets have to balance.
pub fn amounts(tokens: [Token]) -> List<Amount> {
  var found = List<Amount>()
  for token in tokens {
    if token is :atom(element, _) and not found.any(amount => amount.element == element) {
      found.push(Amount { element, atoms: count_atoms(tokens, element) })
    }
  }

  found
}

// This keeps its own stack in place of recursion, so that brackets can nest to any depth.
fn count_atoms(tokens: [Token], element: Element) -> Size {
  // `inside` counts the innermost open bracket, and `outside` has a count for each level around it.
  var inside: Size = 0, outside = List<Size>()
  for token in tokens {
    match token {
      :atom(found, count) => if found == element { inside = add_times(inside, 1, count) }
      :open => outside.push(replace(edit inside, 0))
      :close(count) => {
        before = outside.pop() else panic("the brackets balance")
        inside = add_times(before, inside, count)
      }
    }
  }

  inside
}

fn add_times(total: Size, atoms: Size, times: Count) -> Size {
  Size.of(i128(atoms) * times + total) else fail TooManyAtoms {}
}
