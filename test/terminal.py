"""Runs the built program on a pseudo-terminal, and reads what it saves."""
import fcntl
import json
import os
import pty
import re
import select
import struct
import termios
import time
from pathlib import Path

SAMPLE = Path(__file__).resolve().parent.parent / "sample"
ESCAPE_SEQUENCE = re.compile(r"\x1b\[[0-9;?<>=]*[ -/]*[@-~]")


def plain(output):
    return ESCAPE_SEQUENCE.sub("", output.decode(errors="replace"))


def wait_until(is_done, seconds):
    deadline = time.monotonic() + seconds
    while not is_done():
        assert time.monotonic() < deadline, f"it didn't happen within {seconds} s"
        time.sleep(0.02)


def saved_km(name="study.json"):
    return json.loads(Path(name).read_text())["interpretations"][0]["evidence_km"]


def wait_for_first_save(name="study.json"):
    """The sample and the large study have no areas until a desk has opened and saved them."""
    wait_until(lambda: "area_km2" in Path(name).read_text(), 40)


class Desk:
    def __init__(self, *arguments, columns=120, rows=40):
        program = os.environ["PROGRAM"]
        self.pid, self.terminal = pty.fork()
        if self.pid == 0:
            fcntl.ioctl(0, termios.TIOCSWINSZ, struct.pack("HHHH", rows, columns, 0, 0))
            os.execve(program, [program, *arguments], {"TERM": "xterm-256color", "LANG": "C.UTF-8"})

    def read(self, deadline):
        """Returns the next output, which is empty once the program has ended."""
        ready, _, _ = select.select([self.terminal], [], [], max(deadline - time.monotonic(), 0))
        assert ready, "the program stopped drawing"
        try:
            return os.read(self.terminal, 1 << 16)
        except OSError:
            return b""

    def press(self, keys, expected):
        """Types the keys, and waits for the text. Ctrl-L has the whole screen drawn again."""
        os.write(self.terminal, keys.encode() + (b"\x0c" if keys else b""))
        output, deadline = b"", time.monotonic() + 40
        while expected not in plain(output):
            more = self.read(deadline)
            assert more, f"the program ended before it showed {expected!r}: {output[-500:]!r}"
            output += more

    def paste(self, text, seconds):
        """Pastes the text, which the program has to take within this time."""
        rest, deadline = f"\x1b[200~{text}\x1b[201~".encode(), time.monotonic() + seconds
        while rest:
            assert time.monotonic() < deadline, f"{len(rest)} bytes of the paste are still waiting"
            has_output, has_room, _ = select.select([self.terminal], [self.terminal], [], 0.1)
            if has_output:
                self.read(deadline)
            if has_room:
                rest = rest[os.write(self.terminal, rest[:1024]) :]

    def watch(self, seconds):
        """Takes what the program draws for this long, and returns it."""
        output, deadline = b"", time.monotonic() + seconds
        while (left := deadline - time.monotonic()) > 0:
            if select.select([self.terminal], [], [], left)[0]:
                output += self.read(deadline)
        return plain(output)

    def stop(self, signal):
        """Sends the signal, and returns what the program draws before it ends."""
        os.kill(self.pid, signal)
        output = b""
        while more := self.read(time.monotonic() + 40):
            output += more
        os.waitpid(self.pid, 0)
        return plain(output)

    def quit(self):
        os.write(self.terminal, b"q")
        while self.read(time.monotonic() + 40):
            pass
        assert os.waitpid(self.pid, 0)[1] == 0, "the program didn't end cleanly"
