"""Runs the built program, PROGRAM, on a terminal of its own. The scripts beside this use it."""
import fcntl
import os
import re
import select
import struct
import subprocess
import termios
import time

REDRAW = "\x0c"
ESCAPE_CODE = re.compile(r"\x1b\[[0-9;?<>=]*[ $]?[a-zA-Z]")


def squeezed(text):
    return "".join(ESCAPE_CODE.sub("", text).split())


class Laptop:
    def __init__(self, *arguments):
        self.terminal, child_side = os.openpty()
        fcntl.ioctl(child_side, termios.TIOCSWINSZ, struct.pack("HHHH", 24, 80, 0, 0))
        self.process = subprocess.Popen(
            [os.environ["PROGRAM"], *arguments],
            stdin=child_side, stdout=child_side, stderr=child_side,
            env={**os.environ, "TERM": "xterm"}, start_new_session=True,
            preexec_fn=lambda: fcntl.ioctl(0, termios.TIOCSCTTY, 0),
        )
        os.close(child_side)
        self.wait_for("Buildings")

    def wait_for(self, text):
        output, deadline = b"", time.monotonic() + 60
        while squeezed(text) not in squeezed(output.decode(errors="replace")):
            if not select.select([self.terminal], [], [], max(deadline - time.monotonic(), 0))[0]:
                self.process.kill()
                raise AssertionError(f"it didn't show {text!r}, but {output[-3000:]!r}")
            output += os.read(self.terminal, 65536)

    def press(self, keys, expected):
        # Without a redraw, only the cells that have changed would be sent.
        os.write(self.terminal, (keys + REDRAW).encode())
        self.wait_for(expected)

    def close_dialog(self):
        # A key that came straight after Esc would be read as Alt with that key.
        os.write(self.terminal, b"\x1b")
        self.wait_for("q quit")

    def timed(self, title, keys, expected):
        start = time.monotonic()
        self.press(keys, expected)
        print(f"{title}: {time.monotonic() - start:.2f} s")

    def quit(self):
        os.write(self.terminal, b"q")
        try:
            # It can't end while the terminal's buffer is full.
            while select.select([self.terminal], [], [], 60)[0] and os.read(self.terminal, 65536):
                pass
        except OSError:
            pass  # Linux reports the end of a terminal's output as an error.
        assert self.process.wait(10) == 0
