# Basis Set Picker

A full-screen terminal program that narrows your group's basis sets to those that cover a molecule,
ranks them by their total number of functions, and prints the definitions that you pick.

    stet build
    tmp/main sample.basis                             # type the formula on the screen
    tmp/main sample.basis 'C6H4(OH)2' > picked.basis  # start with one, and print to a file

sample.basis is only for trying it out. Its numbers haven't been checked against published tables.

Type a formula such as `Fe4[Fe(CN)6]3` or `CuSO4*5H2O`, and press Enter. Then:

| Key | What it does |
|-|-|
| Up, Down | Move through the sets |
| Right, Left, Enter | Open or close a set, an element, a shell, a potential or a channel |
| Space | Pick the set. On a row inside a set, pick it for that element alone |
| n | Show the sets for the next element alone, and after the last, for the whole molecule |
| f | Change the formula |
| p | Quit, and print the picked definitions to standard output |
| w | Quit, and print them as one block to paste into NWChem |
| q, Ctrl-C | Quit without printing. The exit code is 3 after q, and 130 after Ctrl-C |
| Tab | Go to the next panel |

If a name or a row of numbers needs more lines than the list has, a `…` shows that there's more. Up
and Down then go through it a line at a time before they leave it.

Leave out oxidation states and isotope masses. `Fe(III)Cl3` and `13CH4` are refused, and so are
`(I)` for iodine and `2H2O` for a dimer, so write `I` and `(H2O)2`. Other ways of writing them can't
be told from atoms: `FeIII` is still three iodines, and `H218O` has 218 hydrogens.

A `*` or `·` can't go inside brackets, so write `(NH3BH3)2` for `(NH3·BH3)2`.

## The library

    # The number of functions in one shell of each type. There are no defaults.
    FUNCTIONS S=1 P=3 SP=4 D=5

    BASIS My set
    FUNCTIONS D=6   # This overrides the file's count, for this set alone.
    C SP
      0.1687144   1.0000000   1.0000000
    C D
      0.8000000   1.0000000
    END

Shells are laid out as in NWChem: an element and a type, and then a row for each primitive, with its
exponent and its coefficients. A shell takes one column of coefficients for each letter of its type,
and further columns count as further shells. What `p` prints is in the same format.

Only spaces and tabs may come before or between the numbers of a row, in a shell or a channel. Any
other blank, such as a no-break space from a web page, is refused, and the reason says which it is.

A shell is refused if a column of its coefficients is all zeros, or if an exponent is zero or
negative. So if you delete a diffuse function's row, delete its column too. A number is zero if all
of its digits before any E or D are 0. A potential's numbers may be zero or negative.

A library is refused if a set gives an element the same shell twice, with the same type and the same
rows of numbers. Shells are compared whole. So a general contraction with two equal columns still
loads and counts both, as does one with a column that's also written as a shell of its own, though
either makes the basis linearly dependent.

### Core potentials

A set's END may be followed by one ECP block, which belongs to that set alone.

    FUNCTIONS S=1 P=3

    BASIS Small core
    H S
      0.60  1.0
    I S
      0.30  1.0
    I P
      0.20  1.0
    END
    ECP
    I nelec 28   # The electrons that are replaced in each atom.
    I ul
      2  19.45860  -21.8420
    I S
      2  40.0158    49.990
      0   1.00      -0.500
    END

Potentials are laid out as in NWChem, and each is for an element that has shells in the set. A
channel is named by `ul` or one letter, and needs no FUNCTIONS count. Each of its rows has a power
of r, an exponent and a coefficient.

To comment out a set, comment out its ECP block too. A block is refused if the comment lines just
above it have one whose first word is BASIS, and a later one whose first word is END. Two such slips
can't be seen, so take care:
- A set that's deleted leaves no trace, so its ECP block goes to the set above.
- If only a shell's heading is commented out, its rows look like more rows of the shell above.

A potential adds no functions. If a set has one for an element in view, its row shows the electrons
that are replaced in all of the atoms in view, so this set is marked `ECP 56` for `I2`. An element's
potential is printed by `p` in an ECP block after the set that was picked for it, and the printout's
second line then gives the electrons that are replaced in the whole molecule.

## Pasting into NWChem

`w` needs the same picks as `p`, and has the same exit codes. It prints one block for an input file,
with the elements in the order in which the formula first names them. This isn't a library.

    # Functions for CO: 7
    BASIS "ao basis" CARTESIAN
    # C: My set
    C D
      0.80 1.0
    # O: Another set
    O S
      0.30 1.0
    END

NWChem takes the number of functions in a shell from the heading. That's SPHERICAL if every printed
shell's stated count is the one in the first row below, and otherwise CARTESIAN if every one is in
the second. Any other type, including L, fits neither.

| | S | P | SP | D | F | G | H | I |
|-|-|-|-|-|-|-|-|-|
| SPHERICAL | 1 | 3 | 4 | 5 | 7 | 9 | 11 | 13 |
| CARTESIAN | 1 | 3 | 4 | 6 | 10 | 15 | 21 | 28 |

If neither row fits, NWChem wouldn't run the calculation whose size you were shown. So `w` prints
nothing, and the screen says so and keeps your picks.

If any element has a core potential in its picked set, one ECP block with all of those potentials
follows the END. Paste that too.

## What's proved, and what's tested

The proofs are about calls that finish, so they don't rule out a crash. The numbers below are those
of the rules in NOTES.md.

Proved:
- **The formula (2, 7).** If a formula is accepted, all of it is well formed, and the molecule has
  exactly its atoms, through any brackets and hydrates. It doesn't start with a number, and has no
  round brackets with only I and V in them. The molecule is always that of the text that's typed
  now, and it's empty if that was refused. src/notation.stet says what a formula means.
- **The library (3, 5, 7).** If a library is accepted, every line that isn't blank or a comment is
  accounted for. Each set has its own shells, under the right elements and in the file's order, and
  each row is its line, less its comment and the spaces at its end. A row has only numbers, spaces
  and tabs. A shell's count is the one that its set states, or else the file's, and it counts as
  many shells as its columns make. No two sets share a name. src/library_format.stet says what a
  library means.
- **Core potentials (5, 7).** In a library that's accepted, a set has just the potentials of the
  block after its END, under the right elements, with their channels in the file's order and their
  numbers unchanged. Each replaces fewer electrons than its atom has, names no channel twice, and is
  for an element that has shells in that set.
- **Repeated shells (8).** In a library that's accepted, no set gives an element two shells of one
  type whose rows have the same numbers, character for character and in the same order. A shell
  that's repeated with `0.50` for `0.5` isn't caught, and counts twice.
- **Empty shells (13).** In a library that's accepted, every column of a shell's coefficients has a
  number that isn't zero, and every exponent of a shell is above zero.
- **What's offered (1, 3, 4).** The screen is given each set that has all of the elements in view
  once, and no other. The smallest is first, and ties are in the library's order. A total, for one
  set or for a mix, is the sum over every atom and shell of that shell's count.
- **The ECP mark (11).** A set is offered with a count of replaced electrons if it has a potential
  for an element in view, and otherwise with none. That count is the sum over every atom in view.
- **Picks (6).** A pick gives the set under the cursor to the elements that its row stands for, and
  changes no others. That the set has those elements is checked on every pick.
- **What `p` prints (5, 6, 10, 11).** It can be printed whenever there's a molecule and each of its
  elements has a set, and never otherwise. It has the total, and each element once, under its set's
  name and counts, with all of its shells and rows unchanged and in order. An element that has a
  potential in its picked set has that too, unchanged, in the block after that set. If any does, the
  second line has the electrons replaced in all of the molecule's atoms. There's nothing else in it,
  and src/printout_format.stet gives the exact text.
- **What `w` prints (5, 6, 10, 12).** It needs the same picks as `p`, and beyond that it's refused
  only if neither heading fits. Its heading agrees with the stated count of every shell under it, so
  the counts that the heading stands for add up to the molecule's total. It's SPHERICAL if both fit.
  The block has the total, and each element once, with its picked set's name, shells and any
  potential unchanged. There's nothing else in it, and src/nwchem_format.stet gives the exact text.
- **Either printout** is for the present formula and picks. It's written to standard output
  unchanged, at most once, and only after the student has quit.
- **The exit code (9).** Once the screen has opened, it's 0 only if there was a printout, and all of
  it was written to standard output.

Only tested:
- That a good formula or library is accepted, and the reason that's given for a bad one. Generated
  tests write formulas and libraries in many layouts, and expect each to be read.
- The refusals that the proofs don't need, such as empty brackets or a line that ends in CR alone.
- That an ECP block is refused if its set is commented out. The proofs pass over comments. A
  generated test comments out any set, and expects that refusal or else the other sets unchanged.
- The table of element symbols, which the claims share with the code.
- The screen: what it draws from those offers, totals and counts, which rows open inside a set, what
  each key calls, and that no other key changes a pick. src/session.tests plays generated sessions
  on generated libraries against a separate model. It compares every row and total after each step,
  and the whole printout.
- That the molecule's total is shown whole once every element has a set, and that the cursor's row
  is in view. src/layout.tests tries windows from 40 columns and from 10 lines up.
- That names, totals, marks and numbers in the list of sets are shown whole, from 40 columns up.
- That Down and Up each bring all of a name or a row into view, that a `…` marks the part that's out
  of view, and that Space shows the tick (14). Generated tests try windows from 10 lines up.
- That the screen starts with the library and formula on the command line, and that nothing but the
  printout lands in redirected output.
- Which of the other exit codes is given.
- That the elements are in the order in which the formula first names them.
- That what `p` prints can be read back as a library.
- Size. A script runs the built program on a 62 MB library of 500 sets, a third of them with
  potentials, and a formula that has all 118 elements.

Neither proved nor tested: no printout has been given to NWChem itself.
