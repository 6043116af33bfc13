// Reads a molecular formula, such as K4[Fe(CN)6]·3H2O.
part proofs/formula

import scan { Scanner }
import ./elements
import ./notation { is_count, is_pair, is_part, is_written_as }
import ./tally { Amount, Count, Formula, Token, spelling }

pub type BadFormula =
  | starts_with_number
  | oxidation_state
  | fraction
  | unknown_element(Text)
  | count_starts_with_zero
  | too_many_atoms
  | missing_element
  | empty_brackets
  | never_opened(Char)
  | never_closed(Char)
  | wrong_closer(Char, Char)
  | dot_inside_brackets
  | stray(Char)

// This is for the person who typed the formula.
pub fn BadFormula.reason(self) -> Text {
  match self {
    :starts_with_number => "A formula can't start with a number. "
      + "Leave out isotope masses, and write copies as in (H2O)2."
    :oxidation_state => "Leave out oxidation states, such as (III). "
      + "If you mean the element, write it without brackets."
    :fraction | :stray('.') => "Counts are whole numbers. For a hydrate, use * as in CuSO4*5H2O."
    :unknown_element(symbol) => "{symbol} isn't an element."
    :count_starts_with_zero => "A count can't start with 0. Did you mean the letter O?"
    :too_many_atoms => "That's too many atoms to count."
    :missing_element => "An element is missing."
    :empty_brackets => "The brackets are empty."
    :never_opened(closer) => "The {closer} has no opening bracket."
    :never_closed(opener) => "The {opener} isn't closed."
    :wrong_closer(opener, closer) => "The {opener} can't be closed by {closer}."
    :dot_inside_brackets => "A * or · can't go inside brackets."
    :stray(char) if char is 'a'..='z' =>
      "A symbol starts with a capital letter, and {char} isn't one."
    :stray('0'..='9') => "A count goes straight after an element or a closing bracket."
    :stray('+' | '-' | '^') => "Leave out charges and bonds, which don't change the basis."
    :stray(char) => "A formula can't have {char} in it."
  }
}

const capitals = ascii_set_where(c => c is 'A'..='Z')
const small_letters = ascii_set_where(c => c is 'a'..='z')
const digits = ascii_set("0123456789")
const numerals_and_spaces = ascii_set_where(c => c is 'I' | 'V' or c.is_space())

table closer_of(opener: Char) -> Char? {
  '('  => ')'
  '['  => ']'
  '{'  => '}'
  else => none
}

// Returns the atoms of each element. A blank formula has none.
pub fn parse(text: Str) -> List<Amount> {
  // No character is passed over, and no atom is missed or made up.
  claim if succeeds { notation.describes(text, result) }

  if text.is_blank() { return [] }

  // A formula gets one reason, the first of these that it has:
  // 1. A number at its start.
  // 2. An oxidation state.
  // 3. A 0 before a full stop, which reading would take for a slip for the letter O.
  // 4. The first mistake that reading meets, from the left.
  if text.trim_start()[0].is_digit() { fail BadFormula.starts_with_number }
  if has_oxidation_state(text) { fail BadFormula.oxidation_state }
  read_molecule(text) catch mistake {
    fail match mistake {
      _ if text.contains("0.") => BadFormula.fraction
      // Reading stops at a dot, so it can't tell whether a bracket is closed further on.
      :never_closed(opener) if is_closed_after_dot(text, opener) => :dot_inside_brackets
      else => mistake
    }
  }
}

fn read_molecule(text: Str) -> List<Amount> {
  claim if succeeds { notation.is_read_as(text, result) }

  var tokens = List<Token>()
  spec var whole = Formula.nothing
  parts = text.replace("·", "*")
  spec var done: List<List<u8>> = []
  for part in parts.split('*') {
    invariant parts.bytes.parts('*') == done + _rest.remaining()
    invariant notation.is_compound(done, whole) and tokens == spelling(whole)

    formula = read_part(part.trim(), edit tokens)
    spec whole = :side_by_side(whole, formula)
    spec done = done + [part.bytes]
  }

  molecule = tally.amounts(tokens) catch _ { fail BadFormula.too_many_atoms }
  proof tally.names_its_elements(whole)
  molecule
}

fn has_oxidation_state(text: [u8]) -> Bool {
  claim result == notation.has_oxidation_state(text)

  for open, byte in text {
    if byte != '(' { continue }
    close = text.skip(open + 1, numerals_and_spaces)
    if text.get(close) == ')' and text[open + 1..close].any(inside => not inside.is_space()) {
      return true
    }
  }

  false
}

// Whether the innermost bracket of this kind that's open at a dot is closed after it.
fn is_closed_after_dot(text: Str, opener: Char) -> Bool {
  var depth = 0, depth_at_dot: Int? = none
  for char in text.chars {
    if char == opener { depth += 1 }
    if char == closer_of(opener) { depth -= 1 }
    if char is '*' | '·' and depth > 0 and depth_at_dot is none { depth_at_dot = depth }
    if depth_at_dot is some(open) and depth < open { return true }
  }

  false
}

// Reads one side of a hydrate's dot. A number in front multiplies all of it, so 5H2O is (H2O)5.
fn read_part(text: Str, edit tokens: List<Token>) -> ProofOnly<Formula> {
  claim if succeeds {
    is_part(text, result) and tokens == old tokens + spelling(result)
  }

  var input = scan.new(text), open_brackets = List<Char>()
  copies = read_count(edit input)
  tokens.push(:open)

  spec body = input.rest.bytes
  spec var reading = Reading.outermost(nothing_yet())
  loop {
    invariant reading.is_valid() and open_brackets.map(char => Int(char)) == reading.openers()
    invariant body == reading.text() + input.rest
    invariant tokens == old tokens + [Token.open] + reading.tokens()

    spec before_spaces = input.rest.bytes
    next = input.skip_to_token()
    prove is_read_from(before_spaces, input.rest)
    spec reading = reading.with_spaces(taken(before_spaces, input.rest))
    prove reading.is_valid()
    prove body == reading.text() + input.rest
    byte = next else break

    if capitals.has(byte) {
      element = read_element(edit input)
      spec before_count = input.rest.bytes
      count = read_count(edit input)
      tokens.push(:atom(element, count))
      spec reading = reading.with_atom(element, taken(before_count, input.rest), count)
      continue
    }

    spec before_char = input.rest.bytes
    char = input.next() else panic("there's a token to read")
    prove if Int(char) < 128 { before_char == [u8(Int(char))] + input.rest }
    if closer_of(char) is not none {
      open_brackets.push(char)
      tokens.push(:open)
      spec reading = :inside(reading, byte, nothing_yet())
    } else if char is ')' | ']' | '}' {
      check_pair(open_brackets.pop(), char)
      if tokens.last() is some(:open) { fail BadFormula.empty_brackets }
      spec before_count = input.rest.bytes
      count = read_count(edit input)
      tokens.push(:close(count))
      spec reading = reading.closed(byte, taken(before_count, input.rest), count)
    } else {
      fail BadFormula.stray(char)
    }
  }

  if open_brackets.last() is some(opener) { fail BadFormula.never_closed(opener) }
  if tokens.last() is some(:open) { fail BadFormula.missing_element }
  tokens.push(:close(copies))
  prove is_count(text.bytes[..text.size - body.size], copies)
  prove is_written_as(text.bytes[text.size - body.size..], reading.current().formula)
  proof_only(Formula.bracketed(reading.current().formula, copies))
}

fn read_element(edit input: Scanner) -> elements.Element {
  claim if succeeds { old input.rest == elements.symbol(result) + input.rest }

  start = input.rest
  _ = input.next()
  input.skip_while(small_letters)
  symbol = start[..start.size - input.remaining()]
  elements.from_symbol(symbol) else fail BadFormula.unknown_element(symbol)
}

fn read_count(edit input: Scanner) -> Count {
  claim if succeeds {
    is_read_from(old input.rest, input.rest) and is_count(taken(old input.rest, input.rest), result)
  }

  written = input.eat_while(digits)
  if written.is_empty() { return 1 }

  // C02 is much likelier to be a slip for CO2 than to mean two carbons.
  if written.starts_with("0") { fail BadFormula.count_starts_with_zero }

  count = written.to_int() else fail BadFormula.too_many_atoms
  Count(count)
}

fn check_pair(last_opened: Char?, closer: Char) {
  claim if succeeds {
    last_opened is some(opener) and is_pair(Int(opener), Int(closer))
  }

  opener = last_opened else fail BadFormula.never_opened(closer)
  if closer_of(opener) != closer { fail BadFormula.wrong_closer(opener, closer) }
}
