#!/usr/bin/env python3
"""Exports rows that come through a real pipe, which hides the file that they came from."""
from pathlib import Path
from harness import export, write_parts

ROWS, EXPORT = write_parts(1)


def export_piped(target):
    return export("/dev/stdin", target, before="cat a.txt |")


# A new name, an empty file and a pipe have nothing to lose.
Path("empty.csv").touch()
for name in ["o.csv", "empty.csv"]:
    assert export_piped(name).returncode == 0 and Path(name).read_bytes() == EXPORT, name

printed = export_piped("/dev/stdout")
assert printed.returncode == 0 and printed.stdout == EXPORT

Path("o.csv").write_bytes(b"earlier")
Path("link").symlink_to("a.txt")
for target in ["a.txt", "link", "o.csv", "/dev/stdout >> a.txt"]:
    refused = export_piped(target)
    assert Path("a.txt").read_bytes() == ROWS, f"--export {target} changed the original"
    assert Path("o.csv").read_bytes() == b"earlier", target
    assert refused.returncode == 1 and b"Remove it or choose another name" in refused.stderr, target

# Standard input is the file itself here, so the program can tell it from any other.
assert export("/dev/stdin", "o.csv", after="< a.txt").returncode == 0
assert Path("o.csv").read_bytes() == EXPORT
assert export("/dev/stdin", "a.txt", after="< a.txt").returncode == 1
assert Path("a.txt").read_bytes() == ROWS
