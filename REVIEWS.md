# Reviews

## 2027-01-07, at a9704ee

Two bugs, both in what the screen says. No wrong total or printout, lost pick or panic was found
for a formula and library that are written as README.md says.

Tried, with the built program on a terminal:
- Formulas with hydrates, odd spaces, control characters and pastes, 60,000 nested brackets, and
  2^56 atoms and one more.
- Libraries with a BOM, CR LF, Latin-1, keywords as names, repeats and one set inside another. One
  was cut at every byte, and one each was written twice, linked to and replaced while in use.
  20,000 sets, and a shell of 100,000 rows, each took under a second.
- `p` and `w` with potentials and with counts that NWChem can't take, each printout loaded as a
  library, keys sent after `p`, signals, and full, closed or piped output.
- 120 random sessions of keys, clicks, edits and resizes. In the 89 that printed, the total was
  the one on the screen.

### Bugs

1. **In a short window, the end of a wrapped row or name can't be read, and nothing marks the cut.**
   - Input: `tmp/main sample.basis C` in 40 columns and 10 lines. Press Enter, Down, Down to reach
     cc-pVDZ, and then Right, Down three times over, to reach the first row of its S shells.
   - Right: `6665.0000000 0.0006920 -0.0001460 0.0000000`, or some way to reach the rest. NOTES.md
     allows this window and says that long rows and names wrap, and README.md said that they're
     shown whole.
   - Seen: the first three numbers, with no `…`, so the row seems to have two coefficients. Down,
     Page Down and the wheel all go on to the next row.
   - Wider windows have it too. Give H one S row of the 12 numbers `1.0000000000E+00` to
     `12.0000000000E+00`, each in a field of 20. In 80 by 10, no key shows the 7th to the 9th. With
     that row for each element of `CHONS`, 60 by 20 hides two numbers, and 40 by 20 hides seven.
   - So do names. Take sets of one S shell for I, named
     `aug-cc-pwCVTZ-PP (Peterson 2003, group copy) old` and the same with `new`. For `I2` in 40 by
     10, both read `aug-cc-pwCVTZ-PP (Peterson 2003,`, and Space shows no tick. So she can't see
     which one she has picked.

2. **A `*` or `·` inside brackets is refused with a reason that's false.**
   - Input: `(NH3·BH3)2`, `(CuSO4*5H2O)2` or `[Cu(NH3)4·H2O]SO4`.
   - Right: count it (N2 H12 B2 for the first), or say that the dot can't go inside brackets. Rule
     7 promises the reason, and nothing tells her of this limit. `NH3*BH3` is accepted, and the
     picker's own hint says to write copies in brackets.
   - Seen: `The ( isn't closed.`, or the same for `[`, though every bracket is closed.
     src/formula.tests expects that message for `(H*O)`.

### For the owner to decide

Each of these is accepted with no warning. None breaks a rule as it's written.

- **Oxidation states and isotope masses that pass for atoms.** `Fe[III]Cl3`, `Fe{III}Cl3` and
  `FeIIICl3` have three iodines, and `H218O` has 218 hydrogens. `H2O*18OH2` is 19 waters. Only the
  molecule's table shows it, and that's left out below 15 lines.
- **A repeated shell that's written a little differently counts again.** `H S` with `0.5 1.0`,
  `0.50 1.0`, `5.0D-01 1.0` and `5.0d-01 1.0` gives H 4 functions. A shell also counts twice if
  its rows are in another order, or if it's written as both `L` and `SP`. This is likely when a set
  is merged from two sources, and `w` prints a linearly dependent basis.
- **Slips inside a shell.** Rows that are pasted twice under one heading are printed twice, in a
  potential's channel too. A column of zeros counts as a shell, and an exponent may be 0 or less.
  Rows that are numbered as in GAMESS (`1 3.42 0.15`) are read as two shells, with the row's number
  as the exponent.
- **CARTESIAN on a pasted BASIS line is only part of the name.** Under the file's `D=5`, a set that
  begins `BASIS "ao basis" CARTESIAN PRINT` counts 5 for a D shell, and `w` prints SPHERICAL.
- **A set that has lost its ECP block looks like an all-electron set.** A file that's cut just after
  a set's END loads, and `w` prints iodine's outer shells with no potential. Cuts inside a block
  were all refused.
- **No output has been given to NWChem,** which this review didn't have either. Worth trying there:
  an SP shell with four columns of coefficients, and a set whose name has `;` or ends in `\`. `w`
  prints each as it's written.
