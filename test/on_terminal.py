"""Runs the built program, $PROGRAM, on a terminal of its own, for the scripts in this folder."""
import fcntl
import os
import pty
import select
import struct
import subprocess
import termios
import time


def run(arguments, steps):
    """Returns the exit code, and what was printed to the file that the output is redirected to.

    Each step has a text to wait for on the screen, and the keys to press once it's there.
    """
    keyboard, terminal = pty.openpty()
    fcntl.ioctl(terminal, termios.TIOCSWINSZ, struct.pack("4H", 24, 80, 0, 0))
    with open("picked.basis", "w") as output:
        program = subprocess.Popen(
            [os.environ["PROGRAM"], *arguments],
            stdin=terminal,
            stdout=output,
            stderr=terminal,
            start_new_session=True,
            preexec_fn=lambda: fcntl.ioctl(0, termios.TIOCSCTTY, 0),
        )
    os.close(terminal)

    try:
        for text, keys in steps:
            wait_for(keyboard, text)
            os.write(keyboard, keys)
        drain(keyboard)
        exit_code = program.wait(10)
    finally:
        program.kill()
        os.close(keyboard)

    with open("picked.basis") as output:
        return exit_code, output.read()


def wait_for(keyboard, text):
    seen, start = b"", time.monotonic()
    while text.encode() not in seen:
        assert select.select([keyboard], [], [], 60)[0], f"it didn't show {text}: {seen}"
        seen += os.read(keyboard, 65536)
    print(f"{text}: {time.monotonic() - start:.2f} s")


def drain(keyboard):
    """Reads to the end, since the program can't finish while the terminal's buffer is full."""
    try:
        while select.select([keyboard], [], [], 60)[0] and os.read(keyboard, 65536):
            pass
    except OSError:
        pass  # On Linux, this is how a read says that the program has closed the terminal.
