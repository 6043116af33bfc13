# Reviews

## 2027-01-07, at a9704ee

Two bugs, both in what the screen says. No wrong total or printout, lost pick or panic was found
for a formula and library that are written as README.md says.

Tried, with the built program on a terminal:
- Formulas with hydrates, odd spaces, control characters and pastes, 60,000 nested brackets, and
  2^56 atoms and one more.
- Libraries with a BOM, CR LF, Latin-1, keywords as names, repeats and one set inside another. One
  was cut at every byte, and one each was written twice, linked to and replaced while in use.
  20,000 sets, and a shell of 100,000 rows, each took under a second.
- `p` and `w` with potentials and with counts that NWChem can't take, each printout loaded as a
  library, keys sent after `p`, signals, and full, closed or piped output.
- 120 random sessions of keys, clicks, edits and resizes. In the 89 that printed, the total was
  the one on the screen.

### Bugs

1. **In a short window, the end of a wrapped row or name can't be read, and nothing marks the cut.**
   - Input: `tmp/main sample.basis C` in 40 columns and 10 lines. Press Enter, Down, Down to reach
     cc-pVDZ, and then Right, Down three times over, to reach the first row of its S shells.
   - Right: `6665.0000000 0.0006920 -0.0001460 0.0000000`, or some way to reach the rest. NOTES.md
     allows this window and says that long rows and names wrap, and README.md said that they're
     shown whole.
   - Seen: the first three numbers, with no `…`, so the row seems to have two coefficients. Down,
     Page Down and the wheel all go on to the next row.
   - Wider windows have it too. Give H one S row of the 12 numbers `1.0000000000E+00` to
     `12.0000000000E+00`, each in a field of 20. In 80 by 10, no key shows the 7th to the 9th. With
     that row for each element of `CHONS`, 60 by 20 hides two numbers, and 40 by 20 hides seven.
   - So do names. Take sets of one S shell for I, named
     `aug-cc-pwCVTZ-PP (Peterson 2003, group copy) old` and the same with `new`. For `I2` in 40 by
     10, both read `aug-cc-pwCVTZ-PP (Peterson 2003,`, and Space shows no tick. So she can't see
     which one she has picked.

2. **A `*` or `·` inside brackets is refused with a reason that's false.**
   - Input: `(NH3·BH3)2`, `(CuSO4*5H2O)2` or `[Cu(NH3)4·H2O]SO4`.
   - Right: count it (N2 H12 B2 for the first), or say that the dot can't go inside brackets. Rule
     7 promises the reason, and nothing tells her of this limit. `NH3*BH3` is accepted, and the
     picker's own hint says to write copies in brackets.
   - Seen: `The ( isn't closed.`, or the same for `[`, though every bracket is closed.
     src/formula.tests expects that message for `(H*O)`.

### For the owner to decide

Each of these is accepted with no warning. None breaks a rule as it's written.

- **Oxidation states and isotope masses that pass for atoms.** `Fe[III]Cl3`, `Fe{III}Cl3` and
  `FeIIICl3` have three iodines, and `H218O` has 218 hydrogens. `H2O*18OH2` is 19 waters. Only the
  molecule's table shows it, and that's left out below 15 lines.
- **A repeated shell that's written a little differently counts again.** `H S` with `0.5 1.0`,
  `0.50 1.0`, `5.0D-01 1.0` and `5.0d-01 1.0` gives H 4 functions. A shell also counts twice if
  its rows are in another order, or if it's written as both `L` and `SP`. This is likely when a set
  is merged from two sources, and `w` prints a linearly dependent basis.
- **Slips inside a shell.** Rows that are pasted twice under one heading are printed twice, in a
  potential's channel too. A column of zeros counts as a shell, and an exponent may be 0 or less.
  Rows that are numbered as in GAMESS (`1 3.42 0.15`) are read as two shells, with the row's number
  as the exponent.
- **CARTESIAN on a pasted BASIS line is only part of the name.** Under the file's `D=5`, a set that
  begins `BASIS "ao basis" CARTESIAN PRINT` counts 5 for a D shell, and `w` prints SPHERICAL.
- **A set that has lost its ECP block looks like an all-electron set.** A file that's cut just after
  a set's END loads, and `w` prints iodine's outer shells with no potential. Cuts inside a block
  were all refused.
- **No output has been given to NWChem,** which this review didn't have either. Worth trying there:
  an SP shell with four columns of coefficients, and a set whose name has `;` or ends in `\`. `w`
  prints each as it's written.

## 2027-01-07, at 81bef44

A second look at the same code, where the review above didn't go. One small bug, in the reason that's
given for a bad library. No wrong total or printout, lost pick or panic was found. The two bugs above
are still open.

Tried, with the built program on a terminal:
- 1,500 random sessions against a model written from README.md, with the keys sent in one burst.
  They had generated libraries, changes of formula, mixed picks, potentials and counts that NWChem
  can't take. Every exit code matched, and so did all 1,031 printouts, byte for byte.
- 400 sessions of random keys, clicks and resizes, watching standard error for a panic that the
  screen had survived. Windows from 0 by 0 to 1000 by 500.
- Ctrl-Z and `fg`, closing the terminal, NO_COLOR, a slow non-blocking pipe for output, a library
  that comes through a pipe, and the picker's own output as its library.
- The wheel, a paste while a refusal is shown, and the molecule's table going away while it has the
  focus. Wide, combining and invisible characters in names, and libraries pasted from a web page.
- Time for each key, with 700 sets of up to 118 elements: about 2 ms for an ordinary formula, and
  35 ms for one with every element.

### Bugs

1. **A slip at the start of a shell's first row is refused with a false reason, on the wrong line.**
   - Input: this library, with the letter O for the zero. It's the same with `0.50 1.0` indented by
     no-break spaces, as a row copied from a web page may be.

         FUNCTIONS S=1
         BASIS a
         H S
           O.50 1.0
         END

   - Right: a refusal that points to line 4, such as `O.50 isn't a number`. Rule 7 promises the
     reason, and the same slips in a channel's first row are reported on that row's line.
   - Seen: `line 3 of the library: the shell has no exponents or coefficients`, and exit code 1.
     Line 3 is right as it is, and the shell has both. With no-break spaces she can see nothing wrong
     in the file, and the message doesn't help her to find it.

### For the owner to decide

These give an answer that she may not expect, with no warning:

- **Commenting out part of a library gives the rest to its neighbour.** If a set is commented out or
  deleted from BASIS to END, its ECP block goes to the set above, if that has the elements and no
  block of its own. `w` then prints an all-electron set with `I nelec 46`, and only the ECP mark
  shows it. Likewise the rows under `#H P` are printed as more primitives of the shell above.
- **Picks for earlier formulas make a mix that she never chose.** With sample.basis, pick STO-3G for
  `H2O` and 6-31G* for `CO2`, then type `CH4` and press Enter and `w`. It prints 6-31G* for C and
  STO-3G for H, 19 functions. No set is ticked, and below 15 lines the screen doesn't name the picks.
- **A column that repeats a shell counts again,** as README.md says. `H S` with the rows
  `2.0 0.4 0.0` and `0.5 0.6 1.0`, and then `H S` with `0.5 1.0`, gives 3 functions where there are 2.
- **Chemists' abbreviations pass for elements.** `Cu(OAc)2` has actinium and `TsOH` has tennessine,
  and each gets a total if a set has that element. Pr for propyl and Ar for aryl are likelier to.
- **A `#` cuts a name,** as NOTES.md says. `6-31G#` is shown and printed as `6-31G`, which is another
  set's name, and a library with `mine #1` and `mine #2` is refused for two sets of one name.
- **A long formula is cut in its box with no `…`.** In 40 columns,
  `[Ru(C10H8N2)2(C12H8N2)](PF6)2*CH3CN*2H2O` is shown without its water, which is still counted.

These are refused, which is safe, but the reason may not help her:

- **Standard input that isn't the terminal.** `cat sample.basis | tmp/main /dev/stdin H2O`, or a run
  inside `while read`, gets `can't use the terminal: the path or the operation is invalid`, though
  there is a terminal. `tmp/main <(cat sample.basis) H2O` works. README.md says neither.
- **Other encodings.** sample.basis saved as UTF-16 gets `line 1 of the library: expected BASIS and
  the name of a set`, and line 1 is a comment. In Latin-1, `Müller` and `Möller` are refused as two
  sets of one name.

README.md says that names and totals in the list are whole from 40 columns up. At 40 columns that
stops at about 10^16 functions, even in a tall window: the name goes, and from about 10^17 the row
is cut too. No real molecule comes near that.
