#!/usr/bin/env python3
"""Exports rows that come through a real pipe, which hides the file that they came from."""
import subprocess
from pathlib import Path

ROWS = b"007 ANN\n012 BOB\n"
EXPORT = b"field_1,field_2\n007,ANN\n012,BOB\n"
PIPED = 'cat a.txt | "$PROGRAM" /dev/stdin --layout L --export'


def run(command):
    return subprocess.run(command, shell=True, capture_output=True, timeout=60)


Path("a.txt").write_bytes(ROWS)
Path("L").write_text("""{"allows_short_rows": false, "fields": [
  {"start": 1, "width": 4, "type": "code"}, {"start": 5, "width": 3, "type": "text"}]}""")

# A new name, an empty file and a pipe have nothing to lose.
Path("empty.csv").touch()
for name in ["o.csv", "empty.csv"]:
    assert run(f"{PIPED} {name}").returncode == 0 and Path(name).read_bytes() == EXPORT, name

printed = run(f"{PIPED} /dev/stdout")
assert printed.returncode == 0 and printed.stdout == EXPORT

Path("o.csv").write_bytes(b"earlier")
Path("link").symlink_to("a.txt")
for target in ["a.txt", "link", "o.csv", "/dev/stdout >> a.txt"]:
    refused = run(f"{PIPED} {target}")
    assert Path("a.txt").read_bytes() == ROWS, f"--export {target} changed the original"
    assert Path("o.csv").read_bytes() == b"earlier", target
    assert refused.returncode == 1 and b"Remove it or choose another name" in refused.stderr, target

# Standard input is the file itself here, so the program can tell it from any other.
assert run('"$PROGRAM" /dev/stdin --layout L --export o.csv < a.txt').returncode == 0
assert Path("o.csv").read_bytes() == EXPORT
assert run('"$PROGRAM" /dev/stdin --layout L --export a.txt < a.txt').returncode == 1
assert Path("a.txt").read_bytes() == ROWS
