#!/usr/bin/env python3
"""Exports rows from a file that has no name, and so could be a copy of any file."""
from pathlib import Path
from harness import export, write_parts

ROWS, EXPORT = write_parts(5_000)  # For fewer, bash uses a pipe.

for source, copy in [("/dev/stdin", '<<< "$(cat a.txt)"'), ("/dev/fd/3", '3<<< "$(cat a.txt)"')]:
    refused = export(source, "a.txt", after=copy)
    assert Path("a.txt").read_bytes() == ROWS, f"{copy} changed the original"
    assert refused.returncode == 1 and refused.stderr == export("<(cat a.txt)", "a.txt").stderr

    Path("o.csv").unlink(missing_ok=True)
    assert export(source, "o.csv", after=copy).returncode == 0
    assert Path("o.csv").read_bytes() == EXPORT

Path("o.csv").write_bytes(b"earlier")
assert export("/dev/stdin", "o.csv", after="< a.txt").returncode == 0
assert Path("o.csv").read_bytes() == EXPORT
