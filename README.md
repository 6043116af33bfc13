# Basis Set Picker

This is a full-screen terminal program that helps a chemistry student choose a basis set for a
calculation. You give it your group's library and a molecular formula. It shows the sets that cover
the molecule, smallest first, and prints the definitions of the ones that you pick.

- A **basis set** is a published list of mathematical functions for each element, which a quantum
  chemistry program uses to describe the electrons.
- A **shell** is a group of those functions. It has a type, such as S, P or D, and the library
  states how many functions a shell of each type counts for.
- A **total** is the number of functions in every shell of every atom in the molecule. The larger it
  is, the larger the calculation.

## An example

Build the program, and start it on the sample library with the formula for water.

    stet build
    tmp/main sample.basis H2O > picked.basis

Press Enter to accept the formula. Press Down twice to reach 6-31G*, and Space to pick it. In a
window of 80 columns by 20 lines, the screen now shows this:

    ╭ Formula (total: 19 functions) ───────────────────────────────────────────────╮
    │ H2O                                                                          │
    ╰──────────────────────────────────────────────────────────────────────────────╯
    ╭ Molecule ────────────────────────────────────────────────────────────────────╮
    │ Element Atoms Picked set                                          Functions  │
    │ All         3 6-31G*                                                     19  │
    │ H           2 6-31G*                                                      4  │
    │ O           1 6-31G*                                                     15  │
    ╰──────────────────────────────────────────────────────────────────────────────╯
    ╭ Sets for the whole molecule ─────────────────────────────────────────────────╮
    │ 4 of 4 sets, smallest first.                                                 │
    │ ▸ STO-3G                                  7 functions  ■■■■■■                │
    │ ▸ 6-31G                                  13 functions  ■■■■■■■■■■■           │
    │ ▸ 6-31G* ✓                               19 functions  ■■■■■■■■■■■■■■■■      │
    │ ▸ cc-pVDZ                                24 functions  ■■■■■■■■■■■■■■■■■■■■  │
    │                                                                              │
    │                                                                              │
    ╰──────────────────────────────────────────────────────────────────────────────╯
    right open  left close  space pick  n next element  f formula  p print  w NWChem
    q quit

Press `p`. The program quits, and picked.basis begins like this:

    # Functions for H2O: 19

    BASIS 6-31G*
    FUNCTIONS S=1 SP=4 D=6
    H S
         18.7311370    0.03349460

If you leave the formula off the command line, you type it on the screen. It may have brackets, as
in `Fe4[Fe(CN)6]3`, and a hydrate is joined by `*` or `·`, as in `CuSO4*5H2O`. These keys work once
you've pressed Enter:

| Key | What it does |
|-|-|
| Up, Down | Move through the sets |
| Right, Left, Enter | Open or close a set, an element, a shell, a potential or a channel |
| Space | Pick the set. On a row inside a set, pick it for that element alone |
| n | Show the sets for the next element alone, and after the last, for the whole molecule |
| f | Change the formula |
| p | Quit, and print the picked definitions to standard output |
| w | Quit, and print them as one block to paste into NWChem |
| q, Ctrl-C | Quit without printing |
| Tab | Go to the next panel |

If a name or a row of numbers needs more lines than the list has, a `…` shows that there's more. Up
and Down then go through it a line at a time before they leave it.

The exit code is 0 after `p` or `w`, 3 after `q` and 130 after Ctrl-C. It's 2 for a wrong command
line, and 1 if the library, the terminal or the output can't be used.

## The library

A library is a text file like this one. What `p` prints is in the same format.

    # The number of functions in one shell of each type. There are no defaults.
    FUNCTIONS S=1 P=3 SP=4 D=5

    BASIS My set
    FUNCTIONS D=6   # This overrides the file's count, for this set alone.
    C SP
      0.1687144   1.0000000   1.0000000
    C D
      0.8000000   1.0000000
    END

Shells are laid out as in NWChem, a quantum chemistry program. A shell has an element and a type,
and then a row for each primitive, which is an exponent and its coefficients. It takes one column of
coefficients for each letter of its type, and further columns count as further shells. Only spaces
and tabs may come before or between the numbers of a row. Any other blank, such as a no-break space
from a web page, is refused by name.

A library with a mistake is refused, with the line and the reason. It's a mistake to give an element
the same shell twice in one set. So is an exponent that's zero or negative, or a column of
coefficients that's all zeros, so if you delete a diffuse function's row, delete its column too. A
number is zero if all of its digits before any E or D are 0.

### Core potentials

A core potential, or ECP, stands in for an atom's inner electrons. A set's END may be followed by
one ECP block, which belongs to that set alone.

    FUNCTIONS S=1 P=3

    BASIS Small core
    H S
      0.60  1.0
    I S
      0.30  1.0
    I P
      0.20  1.0
    END
    ECP
    I nelec 28   # The electrons that are replaced in each atom.
    I ul
      2  19.45860  -21.8420
    I S
      2  40.0158    49.990
      0   1.00      -0.500
    END

Potentials are laid out as in NWChem. Each is for an element that has shells in the set, and
replaces fewer electrons than its atom has. A channel is named by `ul` or one letter, and needs no
FUNCTIONS count. Each of its rows has a power of r, an exponent and a coefficient, and the last
two may be zero or negative.

To comment out a set, comment out its ECP block too. A block is refused if the comment lines just
above it have one whose first word is BASIS, and a later one whose first word is END.

A potential adds no functions. If a set has one for an element in view, its row shows the electrons
that are replaced in all of the atoms in view, so this set is marked `ECP 56` for `I2`. An element's
potential is printed by `p` in an ECP block after the set that was picked for it, and the printout's
second line then gives the electrons that are replaced in the whole molecule.

## Pasting into NWChem

`w` needs the same picks as `p`, and has the same exit codes. It prints one block for an input file,
with the elements in the order in which the formula first names them. This isn't a library.

    # Functions for CO: 7
    BASIS "ao basis" CARTESIAN
    # C: My set
    C D
      0.80 1.0
    # O: Another set
    O S
      0.30 1.0
    END

NWChem takes the number of functions in a shell from the heading. That's SPHERICAL if every printed
shell's stated count is the one in the first row below, and otherwise CARTESIAN if every one is in
the second. Any other type, including L, fits neither.

| | S | P | SP | D | F | G | H | I |
|-|-|-|-|-|-|-|-|-|
| SPHERICAL | 1 | 3 | 4 | 5 | 7 | 9 | 11 | 13 |
| CARTESIAN | 1 | 3 | 4 | 6 | 10 | 15 | 21 | 28 |

If neither row fits, NWChem wouldn't run the calculation whose size you were shown. So `w` prints
nothing, and the screen says so and keeps your picks.

If any element has a core potential in its picked set, one ECP block with all of those potentials
follows the END. Paste that too.

## Limits

Some formulas aren't read as a chemist would read them, so check the atoms in the molecule's table.
- `OAc`, `Ts` and `Fe[III]` are read as atoms. They give you actinium, tennessine and three iodines,
  and `FeIII` has those iodines too. `H218O` has 218 hydrogens.
- Oxidation states in round brackets and numbers at the start are refused, as in `Fe(III)Cl3` and
  `13CH4`. So write `I` for `(I)`, and `(H2O)2` for `2H2O`.
- A `*` or `·` can't go inside brackets, so write `(NH3BH3)2` for `(NH3·BH3)2`.
- A formula can have at most 2^56 atoms of one element.

Picks outlive a formula, and can make a mix. If you pick STO-3G for `H2O` and 6-31G* for `CO2`, then
`CH4` has 6-31G* for C and STO-3G for H. No set is ticked, but the molecule's table names both, and
`p` and `w` print them. An element that you haven't picked for has no set.

Some slips in a library load without a warning.
- Every word after BASIS is part of the set's name, so CARTESIAN there changes no count. A `#`
  starts a comment anywhere, and so cuts the name: `6-31G#` is called `6-31G`.
- Rows that are pasted twice under one heading are printed twice. If rows are numbered as in GAMESS,
  a row's number is taken for its exponent, and its exponent for a coefficient of another shell.
- If only a shell's heading is commented out, its rows become more rows of the shell above.
- A set that has lost its ECP block looks like one that never had it. If a set is deleted and its
  block isn't, the block goes to the set above.
- A repeated shell is only caught if it has the same type and the same numbers, character for
  character and in the same order. It counts twice if it has `0.50` for `0.5`. Shells are compared
  whole, so two equal columns both count, as does a column that's also a shell of its own, though
  either makes the basis linearly dependent.

The program also has limits of its own.
- The library is read as UTF-8, so a file in UTF-16 is refused. A byte of a set's name that isn't
  UTF-8 is shown and printed as `�`. Lines have to end with LF or CR LF.
- A stated count has to be from 1 to 65535.
- Standard input must be the terminal, so the library can't be piped in that way.
- The window needs at least 40 columns and 10 lines.
- sample.basis is only for trying it out. Its numbers haven't been checked against published tables.

## What's proved, and what's only tested

The compiler proves the following for every input. The proofs are about calls that finish, so they
don't rule out a crash.
- If a formula is accepted, it's well formed, and the molecule has exactly its atoms.
- If a library is accepted, each set has just the shells, counts and potentials that the file gives
  it, in order and digit for digit. No set gives an element two shells whose type and numbers are
  written alike, and no shell has a column of zeros or an exponent that isn't above zero.
- The screen is given every set that has all of the elements in view, and no other. The smallest is
  first, and ties are in the library's order. Each total, and each count of replaced electrons,
  covers every atom.
- A pick changes just the elements that its row stands for. That the set has them is checked on
  every pick.
- A printout can be made just when there's a molecule and each of its elements has a set, and for
  `w`, when a heading also agrees with every shell. It has the total, and each element once, with
  the shells and any potential of its picked set, unchanged. It has no other definitions.
- The printout is written at most once, after you quit. Once the screen has opened, the exit code is
  0 only if all of it was written.

The rest is only tested.
- Tests check that good formulas and libraries are accepted, and that bad ones get the right reason.
  That includes the refusal of an ECP block whose set is commented out.
- Tests check what the screen draws and what each key does. They play generated sessions against a
  separate model, and check that every name, number and total can be read in small windows.
- Tests check the table of element symbols, the order of the elements in a printout, that `p`'s
  printout loads as a library, the command line and the other exit codes.
- A script runs the built program on a 62 MB library of 500 sets, with all 118 elements.

No printout has been given to NWChem itself. To run the checks, use `stet prove` and
`stet test --scripts`.
