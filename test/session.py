"""Runs the built program, $PROGRAM, on a pseudo-terminal. The other scripts here share this."""
import fcntl
import os
import pty
import select
import struct
import subprocess
import tempfile
import termios


class Session:
    def __init__(self, arguments, output=None):
        self.output = output or tempfile.TemporaryFile()
        self.keyboard, terminal = pty.openpty()
        fcntl.ioctl(terminal, termios.TIOCSWINSZ, struct.pack("4H", 24, 80, 0, 0))
        self.program = subprocess.Popen(
            [os.environ["PROGRAM"], *arguments],
            stdin=terminal,
            stdout=self.output,
            start_new_session=True,
            preexec_fn=lambda: fcntl.ioctl(0, termios.TIOCSCTTY, 0),
        )
        os.close(terminal)

    def read(self):
        assert select.select([self.keyboard], [], [], 60)[0], "the program stopped drawing"
        try:
            return os.read(self.keyboard, 65536)
        except OSError:
            return b""  # On Linux, this is how a read says that the program has ended.

    def press(self, keys, expected):
        """Types the keys, and waits until the program draws the expected text."""
        os.write(self.keyboard, keys.encode())
        drawn = b""
        while expected.encode() not in drawn:
            output = self.read()
            assert output, f"it ended without showing {expected!r}, after {drawn!r}"
            drawn += output

    def finish(self):
        """Presses q, and returns the exit code."""
        os.write(self.keyboard, b"q")
        while self.read():
            pass
        return self.program.wait()

    def quit(self):
        """Returns what the program printed."""
        assert self.finish() == 0
        self.output.seek(0)
        return self.output.read().decode()
