#!/usr/bin/env python3
"""Moves and replaces the original while the editor is open, on a real disk, which reuses inodes."""
import fcntl, os, pty, select, struct, subprocess, termios

ROWS = b"007 ANN\n012 BOB\n"


def press(keys, text):
    os.write(terminal, keys)
    seen = b""
    while text not in seen:
        assert select.select([terminal], [], [], 30)[0], f"it didn't show {text}"
        seen += os.read(terminal, 65536)


with open("people", "wb") as file:
    file.write(ROWS)

terminal, program_side = pty.openpty()
fcntl.ioctl(terminal, termios.TIOCSWINSZ, struct.pack("HHHH", 24, 100, 0, 0))
editor = subprocess.Popen(
    [os.environ["PROGRAM"], "people"], stdin=program_side, stdout=program_side, stderr=program_side,
    env={**os.environ, "TERM": "xterm"}, start_new_session=True,
)
try:
    press(b"", b"2 rows")
    os.rename("people", "archived")
    press(b"e\x15archived\r", b"original")
    with open("archived", "rb") as file:
        assert file.read() == ROWS

    # The next file would get the original's inode, if the editor didn't hold on to that.
    os.remove("archived")
    open("next.csv", "wb").close()
    press(b"\x15next.csv\r", b"exists")
    press(b"y", b"Exported")
finally:
    editor.kill()

with open("next.csv", "rb") as file:
    assert file.read() == b"field_1,field_2\n007,ANN\n012,BOB\n"
