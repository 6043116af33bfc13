// The offered sets as a tree, which opens down to elements, and then to shells and their
// primitives, or to a potential, its channels and their terms.
import ./elements { Element }
import ./ranking { Offer }
import ./tally { Amount }

// A place in one set. The numbers are positions among an element's shells or its potential's
// channels, and then among their rows.
pub type Place =
  | set
  | element(Element)
  | shell(Element, Size)
  | primitive(Element, Size, Size)
  | potential(Element)
  | channel(Element, Size)
  | term(Element, Size, Size)

pub data Row { offer: Offer, place: Place }

// This goes by a set's name, so what's open stays open when the ranking changes.
pub type Outline { opened: Set<(Text, Place)> }

pub fn Place.owner(self) -> Element? {
  match self {
    :set => none
    :element(element) | :shell(element, _) | :primitive(element, _, _) => element
    :potential(element) | :channel(element, _) | :term(element, _, _) => element
  }
}

pub fn Place.depth(self) -> Size {
  match self {
    :set => 0
    :element(_) => 1
    :shell(_, _) | :potential(_) => 2
    :primitive(_, _, _) | :channel(_, _) => 3
    :term(_, _, _) => 4
  }
}

pub fn Outline.new() -> Outline { Outline { opened: Set() } }

pub fn Outline.is_open(self, row: Row) -> Bool { @opened.has((row.offer.set.name, row.place)) }

pub fn Outline.open(edit self, row: Row) {
  if row.place is not :primitive(_, _, _) | :term(_, _, _) {
    @opened.add((row.offer.set.name, row.place))
  }
}

pub fn Outline.close(edit self, row: Row) {
  _ = @opened.swap_remove((row.offer.set.name, row.place))
}

// The offers that have a row of their own, from the top.
pub spec fn listed_offers(rows: [Row]) -> [Offer] {
  rows.filter(row => row.place is :set).map(row => row.offer)
}

// Returns the rows that can be seen, from the top. Every offer has to cover `amounts`.
pub fn Outline.rows(self, offers: [Offer], amounts: [Amount]) -> List<Row> {
  claim identical(listed_offers(result), offers)
  claim every row in result { offers.has(row.offer) }

  var rows = List<Row>()
  for offer in offers { @add_rows(Row { offer, place: :set }, amounts, edit rows) }
  rows
}

fn Outline.add_rows(self, row: Row, amounts: [Amount], edit rows: List<Row>) {
  claim identical(listed_offers(rows), listed_offers(old rows) + listed_offers([row]))
  claim (old rows).is_prefix_of(rows)
  claim every at in (old rows).size..rows.size { identical(rows[at].offer, row.offer) }

  rows.push(row)
  if not @is_open(row) { return }
  for place in children(row, amounts) {
    @add_rows(Row { offer: row.offer, place }, amounts, edit rows)
  }
}

fn children(row: Row, amounts: [Amount]) -> List<Place> {
  claim every place in result { place is not :set }

  shells = row.offer.set.shells
  potentials = row.offer.set.potentials
  match row.place {
    :set => amounts.map(amount => Place.element(amount.element))
    :element(element) => {
      var places = List.filled_by(shells[element].size, at => Place.shell(element, at))
      if potentials.has(element) { places.push(:potential(element)) }
      places
    }
    :shell(element, shell) => {
      List.filled_by(shells[element][shell].rows.size, at => Place.primitive(element, shell, at))
    }
    :potential(element) => {
      List.filled_by(potentials[element].channels.size, at => Place.channel(element, at))
    }
    :channel(element, channel) => {
      terms = potentials[element].channels[channel].rows.size
      List.filled_by(terms, at => Place.term(element, channel, at))
    }
    :primitive(_, _, _) | :term(_, _, _) => []
  }
}

// Returns the position of the row that this one is inside.
pub fn parent(rows: [Row], at: Size) -> Size? {
  rows[..at].find_last_where(row => row.place.depth() < rows[at].place.depth())
}
