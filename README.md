# Basis Set Picker

A full-screen terminal program that narrows your group's basis sets to those that cover a molecule,
ranks them by their total number of functions, and prints the definitions that you pick.

    stet build
    tmp/main sample.basis                             # type the formula on the screen
    tmp/main sample.basis 'C6H4(OH)2' > picked.basis  # start with one, and print to a file

sample.basis is only for trying it out. Its numbers haven't been checked against published tables.

Type a formula such as `Fe4[Fe(CN)6]3` or `CuSO4*5H2O`, and press Enter. Then:

| Key | What it does |
|-|-|
| Up, Down | Move through the sets |
| Right, Left, Enter | Open or close a set, an element or a shell |
| Space | Pick the set. On a row inside a set, pick it for that element alone |
| n | Show the sets for the next element alone, and after the last, for the whole molecule |
| f | Change the formula |
| p | Quit, and print the picked definitions to standard output |
| q, Ctrl-C | Quit without printing |
| Tab | Go to the next panel |

## The library

    # The number of functions in one shell of each type. There are no defaults.
    FUNCTIONS S=1 P=3 SP=4 D=5

    BASIS My set
    FUNCTIONS D=6   # This overrides the file's count, for this set alone.
    C SP
      0.1687144   1.0000000   1.0000000
    C D
      0.8000000   1.0000000
    END

Shells are laid out as in NWChem: an element and a type, and then a row for each primitive, with its
exponent and its coefficients. A shell takes one column of coefficients for each letter of its type,
and further columns count as further shells. What's printed is in the same format.

## What's proved, and what's tested

Proved, for every input that's accepted:
- A set that's offered for the whole molecule has every element of it. The ranking leaves out no
  set that has them all, and puts smaller sets first.
- Once a formula has been split into elements, counts and brackets, every atom is counted, however
  the brackets nest. The splitting is only tested.
- A total, for one set or for a mix, is the sum over every atom and shell of that shell's count.
  Finding the count in the file's `FUNCTIONS` lines, and counting columns, are only tested.
- No element is given a set that lacks it, which is also checked on every pick. A pick changes no
  other element's set, and no printout is made until every element has one.
- Every row of numbers that's read is a line of the library, less its comment and the spaces at its
  end, and every row of a picked shell is among the printed lines, unchanged.

Only tested: which inputs are accepted, that each row lands under the right shell in the right
order, that nothing extra is printed, and the screen and its keys. A script runs the built program
on a 55 MB library of 500 sets, with a formula that has all 118 elements.
