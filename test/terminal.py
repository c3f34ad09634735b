"""Runs the built program, $PROGRAM, on a pseudo-terminal."""
import fcntl
import os
import pty
import select
import struct
import subprocess
import termios
import time

END, HOME, LEFT = "\x1b[F", "\x1b[H", "\x1b[D"
LEFT_FULL_SCREEN = "\x1b[?1049l"


class Terminal:
    """Use it in a `with`, which stops the program if a check fails."""

    def __init__(self, arguments, rows=30, columns=100):
        self.output = b""
        self.keyboard, screen = pty.openpty()
        fcntl.ioctl(screen, termios.TIOCSWINSZ, struct.pack("4H", rows, columns, 0, 0))
        self.program = subprocess.Popen([os.environ["PROGRAM"], *arguments], stdin=screen, stdout=screen)
        os.close(screen)

    def __enter__(self):
        return self

    def __exit__(self, *_):
        self.program.kill()
        os.close(self.keyboard)

    def press(self, keys, expected):
        """Types the keys, and returns the seconds that it took to draw the expected text."""
        start, seen = time.monotonic(), len(self.output)
        os.write(self.keyboard, keys.encode())
        while expected.encode() not in self.output[seen:]:
            is_ready = select.select([self.keyboard], [], [], 60)[0]
            assert is_ready, f"it didn't show {expected}: {self.output[seen:]}"
            self.output += os.read(self.keyboard, 65536)
        return time.monotonic() - start

    def quit(self, after=""):
        self.press(after + "q", LEFT_FULL_SCREEN)
        assert self.program.wait(60) == 0
