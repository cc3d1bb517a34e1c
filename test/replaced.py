#!/usr/bin/env python3
"""Moves and replaces the original while the editor is open, on a real disk, which reuses inodes."""
import os
from pathlib import Path
from harness import Editor

ROWS = b"007 ANN\n012 BOB\n"
Path("people").write_bytes(ROWS)

with Editor("people") as editor:
    editor.wait_for("2 rows")
    os.rename("people", "archived")
    editor.press("e\x15archived\r", "original")
    assert Path("archived").read_bytes() == ROWS

    # The next file would get the original's inode, if the editor didn't hold on to that.
    os.remove("archived")
    Path("next.csv").touch()
    editor.press("\x15next.csv\r", "exists")
    editor.press("y", "Exported")

assert Path("next.csv").read_bytes() == b"field_1,field_2\n007,ANN\n012,BOB\n"
