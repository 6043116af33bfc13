# Basis Set Picker

A full-screen terminal program that finds the basis sets that cover a molecule. See SPEC.md.
