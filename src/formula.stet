// Reads a molecular formula, such as K4[Fe(CN)6]·3H2O.
import scan { Scanner }
import ./elements
import ./tally { Amount, Count, Token }

// The message is for the person who typed the formula.
pub data BadFormula { message: Text }

const capitals = ascii_set_where(c => c is 'A'..='Z')
const small_letters = ascii_set_where(c => c is 'a'..='z')
const digits = ascii_set("0123456789")

table closer_of(opener: Char) -> Char? {
  '('  => ')'
  '['  => ']'
  '{'  => '}'
  else => none
}

// Returns the atoms of each element. A blank formula has none.
pub fn parse(text: Str) -> List<Amount> {
  if text.is_blank() { return [] }

  var tokens = List<Token>()
  for part in text.replace("·", "*").split('*') { read_part(part.trim(), edit tokens) }
  tally.amounts(tokens) catch _ {
    fail BadFormula { message: "That's too many atoms to count." }
  }
}

// Reads one side of a hydrate's dot. A number in front multiplies all of it, so 5H2O is (H2O)5.
fn read_part(text: Str, edit tokens: List<Token>) {
  var input = scan.new(text), open_brackets = List<Char>()
  copies = read_count(edit input)
  tokens.push(:open)

  while input.skip_to_token() is some(byte) {
    if capitals.has(byte) {
      element = read_element(edit input)
      tokens.push(:atom(element, read_count(edit input)))
      continue
    }

    char = input.next() else panic("there's a token to read")
    if closer_of(char) is not none {
      open_brackets.push(char)
      tokens.push(:open)
    } else if char is ')' | ']' | '}' {
      check_pair(open_brackets.pop(), char)
      if tokens.last() is some(:open) { fail BadFormula { message: "The brackets are empty." } }
      tokens.push(:close(read_count(edit input)))
    } else {
      fail BadFormula { message: explain_stray(char) }
    }
  }

  if open_brackets.last() is some(opener) {
    fail BadFormula { message: "The {opener} isn't closed." }
  }

  if tokens.last() is some(:open) { fail BadFormula { message: "An element is missing." } }
  tokens.push(:close(copies))
}

fn read_element(edit input: Scanner) -> elements.Element {
  start = input.offset()
  _ = input.next()
  input.skip_while(small_letters)
  symbol = input.text_since(start)
  elements.from_symbol(symbol) else fail BadFormula { message: "{symbol} isn't an element." }
}

fn read_count(edit input: Scanner) -> Count {
  written = input.eat_while(digits)
  if written.is_empty() { return 1 }

  // C02 is much likelier to be a slip for CO2 than to mean two carbons.
  if written.starts_with("0") {
    fail BadFormula { message: "A count can't start with 0. Did you mean the letter O?" }
  }

  count = written.to_int() else fail BadFormula { message: "That's too many atoms to count." }
  Count(count)
}

fn check_pair(last_opened: Char?, closer: Char) {
  opener = last_opened else fail BadFormula { message: "The {closer} has no opening bracket." }
  if closer_of(opener) != closer {
    fail BadFormula { message: "The {opener} can't be closed by {closer}." }
  }
}

table explain_stray(char: Char) -> Text {
  'a'..='z'         => "A symbol starts with a capital letter, and {char} isn't one."
  '0'..='9'         => "A count goes straight after an element or a closing bracket."
  '.'               => "Counts are whole numbers. For a hydrate, use * as in CuSO4*5H2O."
  '+' or '-' or '^' => "Leave out charges and bonds, which don't change the basis."
  else              => "A formula can't have {char} in it."
}
