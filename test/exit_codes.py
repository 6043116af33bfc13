#!/usr/bin/env python3
"""Checks what a script sees of the built program, $PROGRAM, when it redirects the output."""
import os
import shutil

import on_terminal

SAMPLE = os.path.join(os.path.dirname(os.path.abspath(__file__)), "..", "sample.basis")


def run(keys):
    """Presses the keys once the sets for water are shown."""
    return on_terminal.run(["group.basis", "H2O"], [("STO-3G", keys)])


shutil.copyfile(SAMPLE, "group.basis")

assert run(b"\r q") == (3, "")
assert run(b"\r \x03") == (130, "")
assert run(b"\rwq") == (3, "")

exit_code, printed = run(b"\r p")
assert exit_code == 0 and printed.startswith("# Functions for H2O: 7\n")

exit_code, printed = run(b"\r w")
assert exit_code == 0
assert printed.startswith('# Functions for H2O: 7\nBASIS "ao basis" SPHERICAL\n# H: STO-3G\n')
