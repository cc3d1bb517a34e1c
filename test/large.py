#!/usr/bin/env python3
"""Takes a million rows through the built program, and reads its exports with Python's csv module."""
import csv, os, subprocess
from harness import PROGRAM, Editor, write_layout

ROWS = 1_000_000


def values(number):
    date = "19991308" if number == ROWS else f"{1950 + number % 70}0{1 + number % 9}15"
    return [f"{number:08}", ["LEE, ANN", 'O"NEIL', "ZOË"][number % 3], date]


original = "".join("{}{:10}{}\n".format(*values(n)) for n in range(1, ROWS + 1)).encode()
with open("big.txt", "wb") as file:
    file.write(original)

with Editor("big.txt") as editor:
    editor.wait_for("1,000,000 rows")
    editor.press("n", "19991308")  # The only bad row is the last.
    editor.save_and_quit()
subprocess.run([PROGRAM, "big.txt", "--export", "big.csv"], check=True)
with open("big.csv", newline="", encoding="utf-8") as file:
    rows = csv.reader(file)
    assert next(rows) == ["field_1", "field_2", "field_3"]
    for number in range(1, ROWS + 1):
        assert next(rows) == values(number), number
    assert next(rows, None) is None

os.link("big.txt", "hard.csv")
os.symlink("big.txt", "soft.csv")
for name in ["hard.csv", "soft.csv", os.path.abspath("big.txt")]:
    refused = subprocess.run([PROGRAM, "big.txt", "--export", name], capture_output=True)
    assert refused.returncode == 1 and b"is your original file" in refused.stderr, name

# Every third row gets a type of its own, and the bad row is left in other.
with Editor("big.txt") as editor:
    editor.wait_for("1,000,000 rows")
    editor.press("jm\x159\rzoe\r", "333,333")
    editor.press("n", "19991308")
    editor.save_and_quit()
subprocess.run([PROGRAM, "big.txt", "--export", "big.csv"], check=True)
for name, is_zoe in [("big.zoe.csv", True), ("big.csv", False)]:
    with open(name, newline="", encoding="utf-8") as file:
        rows = csv.reader(file)
        assert next(rows) == ["row", "field_1", "field_2", "field_3"]
        for number in range(1, ROWS + 1):
            if (number % 3 == 2) == is_zoe:
                assert next(rows) == [str(number)] + values(number), number
        assert next(rows, None) is None

# Columns 17 and 18 are always blank. Column 27 is too, but for a last row that's added here.
with open("later.txt", "wb") as file:
    file.write(original + b"00000000LEE       20240101x\n")
kinds = [(8, "code"), (8, "text"), (2, "filler"), (8, "yyyymmdd"), (1, "filler")]
fields = [("", width, kind) for width, kind in kinds]
write_layout("later.txt.layout.json", fields, allows_short_rows=True, unit="characters")
later = subprocess.run([PROGRAM, "later.txt", "--export", "later.csv"], capture_output=True)
assert later.returncode == 0 and b"Left out 1 filler field." in later.stderr, later.stderr
assert b"Kept filler that isn't blank: field_5." in later.stderr, later.stderr
with open("later.csv", newline="", encoding="utf-8") as file:
    rows = csv.reader(file)
    assert next(rows) == ["field_1", "field_2", "field_4", "field_5"]
    for number in range(1, ROWS + 1):
        assert next(rows) == values(number) + [""], number
    assert list(rows) == [["00000000", "LEE", "20240101", "x"]]

with open("big.txt", "rb") as file:
    assert file.read() == original
