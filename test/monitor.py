"""Runs the built program, $PROGRAM, on a pseudo-terminal, for the scripts beside this file."""
import fcntl
import os
import pty
import re
import select
import struct
import subprocess
import termios
import time


class Monitor:
    def __init__(self, *arguments):
        self.keyboard, terminal = pty.openpty()
        fcntl.ioctl(terminal, termios.TIOCSWINSZ, struct.pack("4H", 24, 100, 0, 0))
        self.program = subprocess.Popen(
            [os.environ["PROGRAM"], *arguments], stdin=terminal, stdout=terminal
        )
        os.close(terminal)

    def __enter__(self):
        return self

    def __exit__(self, *_):
        self.program.kill()
        self.program.wait()

    def press(self, keys):
        os.write(self.keyboard, keys.encode())

    def wait_for(self, text, seconds=30):
        """Waits until `text` is drawn. Ctrl-L has the whole screen drawn, not just its changes."""
        deadline, output = time.monotonic() + seconds, b""
        while True:
            shown = re.sub(r"(\x1b\[[0-9;?]*[ -/]*[@-~]|\s)+", " ", output.decode(errors="replace"))
            if text in shown:
                return
            assert time.monotonic() < deadline, f"it didn't show {text!r}, but {shown[-2000:]}"
            if select.select([self.keyboard], [], [], 0.1)[0]:
                output = output[-20_000:] + os.read(self.keyboard, 65536)
            else:
                self.press("\x0c")

    def quit(self):
        self.press("q")
        try:
            while select.select([self.keyboard], [], [], 30)[0] and os.read(self.keyboard, 65536):
                pass
        except OSError:
            pass  # On Linux, this is how a read says that the program has closed the terminal.
        assert self.program.wait(30) == 0
