// What `read_part` has read so far, for the proof that it reads a formula.
part of formula

// The bytes that a scanner has moved past.
spec fn taken(before: [u8], rest: [u8]) -> [u8] { before[..max(before.size - rest.size, 0)] }

spec fn is_read_from(before: [u8], rest: [u8]) -> Bool { before == taken(before, rest) + rest }

// A stretch of text whose brackets are all closed, and what it means.
spec data Stretch { text: List<u8>, formula: Formula }

// The stretch since the innermost open bracket, with that bracket and all that came before it.
spec type Reading = outermost(Stretch) | inside(Reading, u8, Stretch)

spec fn nothing_yet() -> Stretch { Stretch { text: [], formula: :nothing } }

spec fn Stretch.is_valid(self) -> Bool { is_written_as(@text, @formula) }

spec fn Stretch.then(self, next: Stretch) -> Stretch {
  claim if @is_valid() and next.is_valid() { result.is_valid() }

  prove (@text + next.text)[..@text.size] == @text
    and (@text + next.text)[@text.size..] == next.text

  Stretch { text: @text + next.text, formula: :side_by_side(@formula, next.formula) }
}

spec fn Reading.current(self) -> Stretch {
  match self {
    :outermost(current) | :inside(_, _, current) => current
  }
}

spec fn Reading.is_valid(self) -> Bool {
  match self {
    :outermost(current) => current.is_valid()
    :inside(outer, _, current) => outer.is_valid() and current.is_valid()
  }
}

spec fn Reading.text(self) -> [u8] {
  match self {
    :outermost(current) => current.text
    :inside(outer, opener, current) => outer.text() + [opener] + current.text
  }
}

spec fn Reading.tokens(self) -> [Token] {
  match self {
    :outermost(current) => spelling(current.formula)
    :inside(outer, _, current) => outer.tokens() + [Token.open] + spelling(current.formula)
  }
}

spec fn Reading.openers(self) -> [Int] {
  if self is :inside(outer, opener, _) { outer.openers() + [Int(opener)] } else { [] }
}

spec fn Reading.then(self, next: Stretch) -> Reading {
  claim if @is_valid() and next.is_valid() { result.is_valid() }
  claim result.text() == @text() + next.text
  claim result.tokens() == @tokens() + spelling(next.formula)
  claim result.openers() == @openers()

  match self {
    :outermost(current) => :outermost(current.then(next))
    :inside(outer, opener, current) => :inside(outer, opener, current.then(next))
  }
}

spec fn Reading.with_spaces(self, spaces: [u8]) -> Reading {
  @then(Stretch { text: spaces, formula: :nothing })
}

spec fn Reading.with_atom(self, element: elements.Element, number: [u8], count: Count) -> Reading {
  claim if @is_valid() and is_count(number, count) { result.is_valid() }

  symbol = elements.symbol(element).bytes
  text = symbol + number
  prove text[..symbol.size] == symbol and text[symbol.size..] == number
  @then(Stretch { text, formula: :single(element, count) })
}

spec fn Reading.closed(self, closer: u8, number: [u8], count: Count) -> Reading {
  claim if self is :inside(outer, opener, _) {
    result.text() == @text() + [closer] + number
      and result.tokens() == @tokens() + [Token.close(count)]
      and result.openers() == outer.openers()
      and if @is_valid() and is_pair(opener, closer) and is_count(number, count) {
        result.is_valid()
      }
  }

  :inside(outer, opener, inner) = self else return self
  text = [opener] + inner.text + [closer] + number
  at = 1 + inner.text.size
  prove text[0] == opener
    and text[1..at] == inner.text
    and text[at] == closer
    and text[at + 1..] == number
  outer.then(Stretch { text, formula: :bracketed(inner.formula, count) })
}
