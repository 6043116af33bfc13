# Notes

## Open questions about the spec
None.

## Rules that must always hold
1. I'm never offered a set for the whole molecule if it lacks one of my elements, and no set that
   has them all is kept from me.
2. Every atom in my formula is counted, however deep in brackets it is.
3. A total uses the counts that the library states for each shell type, and never a guess.
4. The smallest set comes first.
5. The numbers that I print, a shell's or a potential's, have exactly the digits that they have in
   the library.
6. What I print has every element of my molecule once, from the set that I picked for it, and
   nothing else.
7. A library or a formula that can't be read is refused with a reason that's true of what I wrote,
   and never half used.
8. A total never counts the same shell twice for one atom.
9. Once its screen has opened, the picker exits with 0 only if my definitions were printed.
10. An element is printed with the potential that its picked set has for it, and with no other. If
    that set has none for it, none is printed.
11. A count of replaced electrons covers every atom that it speaks of, however deep in brackets it
    is.
12. The heading that `w` prints agrees with the stated count of every shell under it.
13. A total never counts a shell whose coefficients are all zero.
14. In every window that's allowed, I can bring all of a row's numbers, and all of a set's name, into
    view.

## Other rules that a user would notice
- Sets of the same size stay in the library's order.
- Picks are kept when the formula changes. A new element has no set until one is picked for it.
- A formula may use `()`, `[]` and `{}`, and each bracket is closed by its own kind.
- A hydrate is joined by `*` or `·`. A full stop is refused, since it could be a decimal point.
- A formula that starts with a number, after any spaces, is refused, since that may be an isotope's
  mass. A number after a hydrate's `*` or `·` multiplies up to the next one.
- Round brackets that hold only I and V, apart from spaces, are refused as an oxidation state, at
  any depth and whatever count follows. `[I]`, `(I3)` and `(VO)` are atoms.
- Charges, isotope symbols such as D, and counts that start with 0 are refused. A 0 that's followed
  by a full stop gets the reason that counts are whole numbers, and not the hint about the letter O.
- A formula gets one reason. A number at its start comes first, even in `0.5H2O`, then an oxidation
  state, then a 0 before a full stop, and then any other mistake.
- A formula with more than 2^56 atoms of one element is refused as too many to count.
- Element symbols are case-sensitive everywhere. The library's keywords and shell types aren't.
- The file's `FUNCTIONS` lines come before its first set, and a set's before its first shell. A
  count is from 1 to 65535.
- An `L` shell whose stated count is 4 is an SP shell, and takes two columns.
- An element's shells needn't be together in a set. They all count, in the file's order.
- A library is refused if a set gives an element the same shell twice, next to each other or not,
  and the reason has the line on which each begins. Two shells are the same if they have the same
  type, in either case, and the same numbers, character for character, in the same rows and order.
  Spacing and comments make no difference. So `1.5` isn't `1.50`, and an `L` shell isn't an `SP` one.
- The library's lines end with LF or CR LF. One that ends with CR alone is refused.
- If a refused line has a no-break space or an invisible character outside its comment, that's the
  reason that's given, except on a BASIS line. A form feed or CR at the end of a row is ignored.
- A `#` starts a comment anywhere, even in a name, so a set written `6-31G#` is called `6-31G`.
- A byte of a set's name that isn't UTF-8 is shown and printed as `�`.
- An ECP block is refused unless it comes straight after a set's END, and so is an empty block, a
  potential with no channels and a channel with no rows. `ECP` and `END` have lines of their own.
- A commented BASIS or END is known in either case, after any `#` signs and spaces. The block under
  them is refused for that before the rest of the library is checked, even if no set is above it.
- A library is refused if a block has two potentials for one element, or one for an element that has
  no shells in its set, or if a potential names a channel twice, in either case.
- The number after `nelec` is in digits alone, and is printed as it's written, so `028` stays `028`.
- A potential that replaces 0 electrons is still a potential. It's marked `ECP 0`, and it's printed.
- `w` prints core potentials, but not `p`'s comment about the electrons that they replace.
- Only the shells that are printed decide `w`'s heading, and not a set's other elements, a count
  that no shell uses or a potential's channels. A general contraction goes by its stated count.
- Two sets of one name, a set with no shells and a library with no sets are refused.
- The screen needs 40 columns and 10 lines. Below 74 columns it leaves out the bars and an element's
  count per atom. Below 20 lines the molecule's table shrinks, and below 15 it's left out.
- Below 45 columns the key help says `n next` and `f edit`, so that every key fits on two lines.
- Once every element has a set, the molecule's total is in the formula's title, in every window. One
  that's too long for that goes under the formula, without its commas if they don't fit.
- A set's `ECP` mark comes before its total, or under it if the name would otherwise have to wrap.
  Its number has commas on the screen, as a total does, and none in the printout. In a window of 10
  lines, if the molecule's total needs a line of its own, the line above the sets is left out to
  make room for marks.
- In the list of sets, a long name wraps, and a long row wraps between its numbers. The molecule's
  table and the one-line messages end in `…` if they don't fit.
- A row that's taller than the list takes one line, with a `…`, until the cursor is on it. Up enters
  it at its end, and Space moves to its tick. Page Up, Page Down and the wheel go by whole rows.
- If a total is so long that it leaves a name no room, it goes under the name, after any mark.
- The exit code is 0 after `p` or `w`, 3 after `q`, 130 after Ctrl-C, 2 for a wrong command line,
  and 1 if the library, the terminal or the output can't be used.
