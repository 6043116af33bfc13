#!/usr/bin/env python3
"""Checks what a script sees of the built program, $PROGRAM, when it redirects the output."""
import fcntl
import os
import pty
import select
import struct
import subprocess
import termios

SAMPLE = os.path.join(os.path.dirname(os.path.abspath(__file__)), "..", "sample.basis")


def run(keys):
    """Presses the keys once the sets for water are shown, and returns the exit code."""
    keyboard, terminal = pty.openpty()
    fcntl.ioctl(terminal, termios.TIOCSWINSZ, struct.pack("4H", 24, 80, 0, 0))
    with open("picked.basis", "w") as output:
        program = subprocess.Popen(
            [os.environ["PROGRAM"], "group.basis", "H2O"],
            stdin=terminal,
            stdout=output,
            stderr=terminal,
            start_new_session=True,
            preexec_fn=lambda: fcntl.ioctl(0, termios.TIOCSCTTY, 0),
        )
    os.close(terminal)

    try:
        seen = b""
        while b"STO-3G" not in seen:
            assert select.select([keyboard], [], [], 60)[0], f"it didn't show the sets: {seen}"
            seen += os.read(keyboard, 65536)
        os.write(keyboard, keys)
        try:
            while select.select([keyboard], [], [], 60)[0] and os.read(keyboard, 65536):
                pass
        except OSError:
            pass  # On Linux, this is how a read says that the program has closed the terminal.
        return program.wait(10)
    finally:
        program.kill()
        os.close(keyboard)


def printed():
    with open("picked.basis") as output:
        return output.read()


with open(SAMPLE) as sample, open("group.basis", "w") as library:
    library.write(sample.read())

assert (run(b"\r q"), printed()) == (3, "")
assert (run(b"\r \x03"), printed()) == (130, "")
assert run(b"\r p") == 0 and printed().startswith("# Functions for H2O: 7\n")
assert (run(b"\rwq"), printed()) == (3, "")
assert run(b"\r w") == 0
assert printed().startswith('# Functions for H2O: 7\nBASIS "ao basis" SPHERICAL\n# H: STO-3G\n')
