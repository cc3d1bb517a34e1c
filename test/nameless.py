#!/usr/bin/env python3
"""Exports rows from a file that has no name, and so could be a copy of any file."""
import subprocess
from pathlib import Path

ROWS = b"0017 BOLT\n" * 10_000  # For fewer, bash uses a pipe.
EXPORT = b"id,item\n" + b"0017,BOLT\n" * 10_000


def export(source, target, redirection):
    command = f'"$PROGRAM" {source} --layout L --export {target} {redirection}'
    return subprocess.run(["bash", "-c", command], capture_output=True, timeout=60)


Path("a").write_bytes(ROWS)
Path("L").write_text("""{"allows_short_rows": false, "fields": [
  {"name": "id", "start": 1, "width": 5, "type": "code"},
  {"name": "item", "start": 6, "width": 4, "type": "text"}]}""")

for source, redirection in [("/dev/stdin", '<<< "$(cat a)"'), ("/dev/fd/3", '3<<< "$(cat a)"')]:
    refused = export(source, "a", redirection)
    assert Path("a").read_bytes() == ROWS, f"{redirection} changed the original"
    assert refused.returncode == 1 and refused.stderr == export("<(cat a)", "a", "").stderr

    Path("o.csv").unlink(missing_ok=True)
    assert export(source, "o.csv", redirection).returncode == 0
    assert Path("o.csv").read_bytes() == EXPORT

Path("o.csv").write_bytes(b"earlier")
assert export("/dev/stdin", "o.csv", "< a").returncode == 0
assert Path("o.csv").read_bytes() == EXPORT
