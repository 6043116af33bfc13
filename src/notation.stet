// What the text of a formula means, for the claims. None of this runs.
import ./elements { symbol }
import ./tally { Amount, Formula, atoms_in }

// Whether all of the text is a well-formed formula, and the molecule has exactly its atoms.
pub spec fn describes(text: Str, molecule: [Amount]) -> Bool {
  if text.is_blank() { return molecule.is_empty() }
  not has_oxidation_state(text) and not starts_with_number(text) and is_read_as(text, molecule)
}

pub spec fn is_read_as(text: Str, molecule: [Amount]) -> Bool {
  any formula: Formula {
    is_compound(text.bytes.replace("·", "*").parts('*'), formula) and is_tally_of(formula, molecule)
  }
}

// As in Fe(III). Round brackets that hold only I and V, apart from spaces, never stand for atoms.
pub spec fn has_oxidation_state(text: [u8]) -> Bool {
  any close in 0..text.size {
    any open in 0..close {
      text[open] == '(' and text[close] == ')' and is_roman_numeral(text[open + 1..close])
    }
  }
}

pub spec fn is_roman_numeral(text: [u8]) -> Bool {
  text.all(byte => byte is 'I' | 'V' or byte.is_space()) and text.any(byte => byte is 'I' | 'V')
}

// As in 13CH4, where the number may be an isotope's mass.
pub spec fn starts_with_number(text: [u8]) -> Bool {
  any at in 0..text.size {
    text[at] is '0'..='9' and text[..at].all(byte => byte.is_space())
  }
}

pub spec fn is_tally_of(formula: Formula, molecule: [Amount]) -> Bool {
  molecule.all_distinct(amount => amount.element)
    and molecule.all(amount => 0 < amount.atoms == atoms_in(formula, amount.element))
    and every element: elements.Element {
      atoms_in(formula, element) == 0 or molecule.any(amount => amount.element == element)
    }
}

// The parts are what's between a hydrate's dots.
pub spec fn is_compound(parts: [List<u8>], formula: Formula) -> Bool {
  last = parts.last() else return formula is :nothing
  formula is :side_by_side(left, right)
    and is_compound(parts[..parts.size - 1], left)
    and is_part(last.trim(), right)
}

// A number in front multiplies the whole part.
pub spec fn is_part(text: [u8], formula: Formula) -> Bool {
  formula is :bracketed(inner, copies) and any at in 0..=text.size {
    is_count(text[..at], copies) and is_written_as(text[at..], inner)
  }
}

pub spec fn is_written_as(text: [u8], formula: Formula) -> Bool {
  match formula {
    :nothing => text.all(byte => byte.is_space())
    :single(element, count) => any at in 0..=text.size {
      text[..at] == symbol(element) and is_count(text[at..], count)
    }
    :side_by_side(left, right) => any at in 0..=text.size {
      is_written_as(text[..at], left) and is_written_as(text[at..], right)
    }
    :bracketed(inner, count) => any at in 1..text.size {
      is_pair(text[0], text[at])
        and is_written_as(text[1..at], inner)
        and is_count(text[at + 1..], count)
    }
  }
}

pub spec fn is_pair(opener: Int, closer: Int) -> Bool {
  opener == '(' and closer == ')'
    or opener == '[' and closer == ']'
    or opener == '{' and closer == '}'
}

// A count that's left out is 1.
pub spec fn is_count(digits: [u8], count: Int) -> Bool {
  if digits.is_empty() { return count == 1 }
  digits[0] != '0'
    and digits.all(byte => byte is '0'..='9')
    and count == value_of_digits(digits, 10)
}
