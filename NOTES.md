# Notes

## Open questions about the spec
- **What does the library file look like?** The spec gives no format, only that the file states a
  count for each shell type. The picker reads NWChem's shell layout, with `FUNCTIONS` lines added
  for the counts. If the group already has a file in another layout, the reader has to change.
- **Where does "prints" send the definitions?** They go to standard output as the picker closes, in
  the library's own format, so that they can be redirected to a file or a printer.
- **Does the group use core potentials (ECPs)?** The spec speaks only of shells. A library with an
  ECP block is refused, since a set that's printed without its potential would give wrong results.

## Rules that must always hold
1. I'm never offered a set for the whole molecule if it lacks one of my elements, and no set that
   has them all is kept from me.
2. Every atom in my formula is counted, however deep in brackets it is.
3. A total uses the counts that the library states for each shell type, and never a guess.
4. The smallest set comes first.
5. The numbers that I print have exactly the digits that they have in the library.
6. What I print has every element of my molecule once, from the set that I picked for it, and
   nothing else.
7. A library or a formula that can't be read is refused with the reason, and never half used.
