# Notes

## Rules that must always hold
1. I'm never offered a set for the whole molecule if it lacks one of my elements, and no set that
   has them all is kept from me. The smallest set comes first.
2. A total, or a count of replaced electrons, covers every atom that it speaks of, however deep in
   brackets it is.
3. A total uses the counts that the library states for each shell type, and never a guess. It never
   counts the same shell twice for one atom, or a shell whose coefficients are all zero.
4. What I print has every element of my molecule once, from the set that I picked for it, and
   nothing else. An element comes with the potential that its picked set has for it, if there is
   one, and never with another.
5. The numbers that I print, a shell's or a potential's, have exactly the digits that they have in
   the library.
6. The heading that `w` prints agrees with the stated count of every shell under it.
7. A library or a formula that can't be read is refused with a reason that's true of what I wrote,
   and never half used.
8. In every window that's allowed, I can bring all of a row's numbers, and all of a set's name, into
   view.
9. Once its screen has opened, the picker exits with 0 only if my definitions were printed.

## Other rules that a user would notice

### The formula
- A formula may use `()`, `[]` and `{}`, and each bracket is closed by its own kind.
- A number after a hydrate's `*` or `·` multiplies up to the next one. A full stop is refused in
  their place, since it could be a decimal point.
- An oxidation state is a pair of round brackets that hold only I and V, apart from spaces, at any
  depth and whatever count follows. `(I3)` and `(VO)` are atoms.
- Charges, isotope symbols such as D, and counts that start with 0 are refused.
- A formula gets one reason. A number at its start comes first, after any spaces and even in
  `0.5H2O`. Then comes an oxidation state, then a 0 before a full stop, and then any other mistake.
  That 0 gets the reason that counts are whole numbers, and not the hint about the letter O.

### The library
- Element symbols are case-sensitive, here and in a formula. Keywords, shell types and channels
  aren't.
- The file's `FUNCTIONS` lines come before its first set, and a set's before its first shell.
- An `L` shell whose stated count is 4 is an SP shell, and takes two columns.
- An element's shells needn't be together in a set. They all count, in the file's order.
- A shell that's written twice is refused whether or not the two are next to each other, and the
  reason has the line on which each begins. Spacing and comments make no difference, and an `L`
  shell is never the same as an `SP` one.
- If a refused line has a no-break space or an invisible character outside its comment, that's the
  reason that's given, except on a BASIS line. A form feed or CR at the end of a row is ignored.
- Nothing may be empty: a library has a set, a set has a shell, an ECP block has a potential, a
  potential has a channel, and a shell or a channel has a row.
- Nothing may be named twice, whether it's a set in a library, an element in an ECP block or a
  channel in a potential.
- An ECP block is refused unless it comes straight after a set's END. `ECP` and `END` have lines of
  their own.
- A commented BASIS or END is known in either case, after any `#` signs and spaces. The block under
  them is refused for that before the rest of the library is checked, even if no set is above it.
- The number after `nelec` is in digits alone, and is printed as it's written, so `028` stays `028`.
  A potential that replaces 0 electrons is still a potential. It's marked `ECP 0`, and it's printed.

### The printouts
- `w` prints core potentials, but not `p`'s comment about the electrons that they replace.
- Only the shells that are printed decide `w`'s heading, and not a set's other elements, a count
  that no shell uses or a potential's channels. A general contraction goes by its stated count.

### The screen
- A small window leaves things out. Below 74 columns it has no bars, and no count per atom on an
  element's row. Below 45 the key help says `n next` and `f edit`, so that it fits on two lines.
  Below 20 lines the molecule's table shrinks, and below 15 it's left out.
- Once every element has a set, the molecule's total is in the formula's title, in every window. One
  that's too long for that goes under the formula, without its commas if they don't fit. In a window
  of 10 lines, the line above the sets is then left out if any set has an `ECP` mark.
- A set's row has its name, any `ECP` mark and its total, in that order. The mark goes under the
  total if the name would otherwise have to wrap. If the total leaves the name no room, the mark and
  then the total go under the name. Both numbers have commas on the screen, and none in a printout.
- In the list of sets, a long name wraps, and a long row wraps between its numbers. The molecule's
  table and the one-line messages end in `…` if they don't fit.
- A row that's taller than the list takes one line, with a `…`, until the cursor is on it. Up enters
  it at its end, and Space moves to its tick. Page Up, Page Down and the wheel go by whole rows.
