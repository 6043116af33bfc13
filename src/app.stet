// What the student has typed and picked. This module knows nothing about the screen.
import ./basis { Library }
import ./elements { Element }
import ./formula
import ./notation
import ./nwchem_format
import ./outline { Outline, Place, Row }
import ./picks { Picks }
import ./printout
import ./printout_format { is_printout }
import ./ranking { Offer }
import ./tally { Amount }

// What sets are being offered for. An element is given by its position in the molecule.
pub type Scope = whole_molecule | element(Size)

// Whether the picks are printed as a library, or as a block to paste into NWChem's input.
pub type Format = library | nwchem

pub type App {
  pub readonly library: Library,
  pub readonly typed: Text = "",
  // This is empty while the formula is blank or has a problem, so no stale answer is ever shown.
  pub readonly molecule: List<Amount> = [],
  pub readonly formula_problem: Text? = none,
  pub readonly scope: Scope = :whole_molecule,
  pub readonly picks: Picks,
  pub readonly outline: Outline,
  // A position in `rows`.
  pub readonly cursor: Size = 0,
  // The definitions to print once the screen has closed.
  pub readonly printout: Text? = none,
}
  claim if @scope is :element(at) { at < @molecule.size }
  // The molecule is always that of the text that's typed now.
  claim if @formula_problem is none {
    notation.describes(@typed, @molecule)
  } else {
    @molecule.is_empty()
  }
  // A name stands for one set, and only the library's sets are ever picked.
  claim @library.all_distinct(set => set.name)
  claim every _, set in @picks.sets { @library.has(set) }
  claim every method { identical(@library, old @library) }
  // What's waiting to be printed is always for the present formula and picks.
  claim if @printout is some(text) {
    @molecule.size > 0
      and any format: Format { is_in_format(text, format, @typed, @molecule, @picks) }
  }

spec fn is_in_format(
  text: [u8],
  format: Format,
  typed: Str,
  molecule: [Amount],
  picks: Picks,
) -> Bool {
  match format {
    :library => is_printout(text, typed, molecule, picks)
    :nwchem => nwchem_format.is_block(text, typed, molecule, picks)
  }
}

pub fn App.new(take library: Library) -> App {
  proved require library.all_distinct(set => set.name)
  claim identical(result.library, library) and result.picks.sets.is_empty()

  App { library, picks: Picks.new(), outline: Outline.new() }
}

pub fn App.set_formula(edit self, typed: Str) {
  claim @typed == typed and identical(@picks, old @picks)
  claim (@formula_problem is none) == (formula.parse(typed) succeeds)

  @typed = typed
  @formula_problem = none
  @molecule = formula.parse(typed) catch e {
    @formula_problem = e.reason()
    []
  }

  @scope = :whole_molecule
  @cursor = 0
  @printout = none
}

pub fn App.amounts_in(self, scope: Scope) -> List<Amount> {
  match scope {
    :whole_molecule => @molecule
    :element(at) => [@molecule[at]]
  }
}

pub fn App.set_scope(edit self, scope: Scope) {
  require if scope is :element(at) { at < @molecule.size }

  if scope == @scope { return }
  @scope = scope
  @cursor = 0
}

// Whether these are the right offers for the molecule, or for the element that's in view.
spec fn App.should_offer(self, offers: [Offer]) -> Bool {
  if @molecule.is_empty() { return offers.is_empty() }
  match @scope {
    :whole_molecule => ranking.is_ranking(offers, @library, @molecule)
    :element(at) => ranking.is_ranking(offers, @library, @molecule[at..at + 1])
  }
}

// This follows from `should_offer`, but the proof of `pick_at_cursor` is slow to find it.
proof fn App.only_offers_its_own_sets(self, offers: [Offer]) {
  require @should_offer(offers)
  claim every offer in offers { @library.has(offer.set) }
}

pub fn App.offers(self) -> List<Offer> {
  claim @should_offer(result)

  if @molecule.is_empty() { [] } else { ranking.offers(@library, @amounts_in(@scope)) }
}

// The elements that keep some set from being offered.
pub fn App.lacking(self) -> List<Amount> {
  @amounts_in(@scope).filter(amount => @library.any(set => not set.defines(amount.element)))
}

pub fn App.in_no_set(self) -> List<Amount> {
  @amounts_in(@scope).filter(amount => not @library.any(set => set.defines(amount.element)))
}

pub fn App.rows(self) -> List<Row> {
  // Whatever is open or closed, the screen is given every offer, in order, and no other.
  claim @should_offer(outline.listed_offers(result))
  claim every row in result { outline.listed_offers(result).has(row.offer) }

  @outline.rows(@offers(), @amounts_in(@scope))
}

pub fn App.move_cursor(edit self, row: Size) { @cursor = row }

pub fn App.open_at_cursor(edit self) {
  if @rows().get(@cursor) is some(row) { @outline.open(row) }
}

pub fn App.toggle_at_cursor(edit self) {
  rows = @rows()
  row = rows.get(@cursor) else return
  if @outline.is_open(row) { @outline.close(row) } else { @outline.open(row) }
}

// Closes the row if it's open, or else the one that it's inside.
pub fn App.close_at_cursor(edit self) {
  rows = @rows()
  row = rows.get(@cursor) else return
  if not @outline.is_open(row) { @move_cursor(outline.parent(rows, @cursor) else return) }
  @outline.close(rows[@cursor])
}

// A set's row stands for the whole scope, and a row inside it for that row's element alone.
pub fn App.amounts_under(self, place: Place) -> List<Amount> {
  element = place.owner() else return @amounts_in(@scope)
  @molecule.filter(amount => amount.element == element)
}

spec fn App.is_under(self, place: Place, element: Element) -> Bool {
  if not @molecule.any(amount => amount.element == element) { return false }
  match place {
    :set => if @scope is :element(at) { @molecule[at].element == element } else { true }
    :element(owner) | :shell(owner, _) | :primitive(owner, _, _) => owner == element
    :potential(owner) | :channel(owner, _) | :term(owner, _, _) => owner == element
  }
}

pub fn App.pick_at_cursor(edit self) {
  // The set under the cursor goes to the elements that its row stands for, and to no others.
  claim if (old self).rows().get(old @cursor) is some(row) {
    every element: Element {
      @picks.sets.get(element)
        == if @is_under(row.place, element) {
          row.offer.set
        } else {
          (old @picks).sets.get(element)
        }
    }
  } else {
    identical(@picks, old @picks)
  }

  rows = @rows()
  row = rows.get(@cursor) else return
  prove @library.has(row.offer.set) by { @only_offers_its_own_sets(outline.listed_offers(rows)) }
  @printout = none
  @picks.pick(row.offer.set, @amounts_under(row.place))
}

// Returns false, and prepares nothing, unless every element has a set and the format can state
// their counts.
pub fn App.prepare_printout(edit self, format: Format) -> Bool {
  claim result
    == (@molecule.size > 0
      and @molecule.all(amount => @picks.sets.has(amount.element))
      and (format is :library or nwchem_format.can_take(@molecule, @picks)))
  claim if @printout is some(text) { is_in_format(text, format, @typed, @molecule, @picks) }
  claim result == (@printout is not none)
  claim identical(self, App { ..old self, printout: @printout })

  if @molecule.is_empty() or not @picks.unpicked(@molecule).is_empty() { return false }
  @printout = match format {
    :library => printout.write(@typed, @molecule, @picks)
    :nwchem => printout.write_for_nwchem(@typed, @molecule, @picks)
  }

  @printout is not none
}
