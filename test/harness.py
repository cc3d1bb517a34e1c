"""What the Python scripts here share. It has no #! line, so it isn't run as a test."""
import fcntl, json, os, pty, select, struct, subprocess, termios
from pathlib import Path

PROGRAM = os.environ["PROGRAM"]
TIMEOUT = 60  # seconds


class Editor:
    """The program on a terminal of its own, until the end of a `with` block."""

    def __init__(self, *arguments):
        self.terminal, program_side = pty.openpty()
        fcntl.ioctl(self.terminal, termios.TIOCSWINSZ, struct.pack("HHHH", 24, 100, 0, 0))
        self.process = subprocess.Popen(
            [PROGRAM, *arguments], stdin=program_side, stdout=program_side, stderr=program_side,
            env={**os.environ, "TERM": "xterm"}, start_new_session=True,
        )

    def __enter__(self):
        return self

    def __exit__(self, *_):
        self.process.kill()

    def wait_for(self, text):
        seen = b""
        while text.encode() not in seen:
            assert select.select([self.terminal], [], [], TIMEOUT)[0], f"it didn't show {text}"
            seen += os.read(self.terminal, 65536)

    def press(self, keys, text):
        """Types the keys, and waits for the program to write the text."""
        os.write(self.terminal, keys.encode())
        self.wait_for(text)

    def save_and_quit(self):
        self.press("s\rq", "\x1b[?1049l")  # It has left the full screen.
        assert self.process.wait(TIMEOUT) == 0


def write_layout(name, fields, allows_short_rows=False, **settings):
    """Each field is a name, a width and a type."""
    entries, start = [], 1
    for field_name, width, kind in fields:
        entries.append({"name": field_name, "start": start, "width": width, "type": kind})
        start += width
    layout = {**settings, "allows_short_rows": allows_short_rows, "fields": entries}
    Path(name).write_text(json.dumps(layout))


def write_parts(count):
    """Writes this many pairs of rows to a.txt, and their layout to L.

    Returns the rows, and what their export should be.
    """
    rows = b"0017 BOLT\n0342 NUTS\n" * count
    Path("a.txt").write_bytes(rows)
    write_layout("L", [("id", 5, "code"), ("item", 4, "text")])
    return rows, b"id,item\n" + b"0017,BOLT\n0342,NUTS\n" * count


def export(source, target, before="", after=""):
    """Has bash export with the layout L. `before` and `after` are for pipes and redirections."""
    command = f'{before} "$PROGRAM" {source} --layout L --export {target} {after}'
    return subprocess.run(["bash", "-c", command], capture_output=True, timeout=TIMEOUT)
