#!/usr/bin/env python3
"""Runs the built program, $PROGRAM, on a large library with its output sent to a file."""
import on_terminal

SYMBOLS = """H He Li Be B C N O F Ne Na Mg Al Si P S Cl Ar K Ca Sc Ti V Cr Mn Fe Co Ni Cu Zn Ga Ge As
Se Br Kr Rb Sr Y Zr Nb Mo Tc Ru Rh Pd Ag Cd In Sn Sb Te I Xe Cs Ba La Ce Pr Nd Pm Sm Eu Gd Tb Dy Ho
Er Tm Yb Lu Hf Ta W Re Os Ir Pt Au Hg Tl Pb Bi Po At Rn Fr Ra Ac Th Pa U Np Pu Am Cm Bk Cf Es Fm Md
No Lr Rf Db Sg Bh Hs Mt Ds Rg Cn Nh Fl Mc Lv Ts Og""".split()
FORMULA = "[(" + "".join(SYMBOLS) + ")2]5"
SETS = 500
SMALLEST = 321  # This set has one shell fewer than the rest.
LACKING = 123  # This one would be smaller still, but it has no oganesson.


def shells_of(number, at):
    kinds = {SMALLEST: "SSSPPD", LACKING: "S"}.get(number, "SSSPPDD")
    return "".join(
        f"{SYMBOLS[at]} {kind}\n"
        + f"  {number + 1}.{at:03}00D+02  -0.{shell}000000000000000000010\n" * 3
        for shell, kind in enumerate(kinds)
    )


def shells(number):
    return "".join(shells_of(number, at) for at in range(117 if number == LACKING else 118))


def potentials(number):
    """Every third set has one for each element from Rb on, which replaces 28 electrons."""
    if number % 3 != SMALLEST % 3:
        return ""
    rows = f"  2  {number}.00D+00  -0.1000000000000000000010\n" * 3
    block = "".join(
        f"{symbol} nelec 28\n" + "".join(f"{symbol} {name}\n{rows}" for name in ["ul", "S", "P", "D"])
        for symbol in (SYMBOLS[36:-1] if number == LACKING else SYMBOLS[36:])
    )
    return f"ECP\n{block}END\n"


def printed_after(key):
    """Picks the smallest set, presses the key, and returns what's printed."""
    steps = [("499 of 500 sets", b"\r \r"), ("He: 6 shells", key)]
    exit_code, printed = on_terminal.run(["large.basis", FORMULA], steps)
    assert exit_code == 0
    return printed


with open("large.basis", "w") as library:
    library.write("FUNCTIONS S=1 P=3 D=5\n")
    for number in range(SETS):
        library.write(f"BASIS set-{number}\n{shells(number)}END\n{potentials(number)}")

assert printed_after(b"p") == (
    f"# Functions for {FORMULA}: {118 * 10 * 14}\n"
    f"# Electrons in core potentials: {82 * 10 * 28}\n\n"
    f"BASIS set-{SMALLEST}\nFUNCTIONS S=1 P=3 D=5\n{shells(SMALLEST)}END\n"
    + potentials(SMALLEST)
)
assert printed_after(b"w") == (
    f'# Functions for {FORMULA}: {118 * 10 * 14}\nBASIS "ao basis" SPHERICAL\n'
    + "".join(f"# {SYMBOLS[at]}: set-{SMALLEST}\n{shells_of(SMALLEST, at)}" for at in range(118))
    + "END\n"
    + potentials(SMALLEST)
)
