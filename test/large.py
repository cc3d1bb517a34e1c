#!/usr/bin/env python3
"""Takes a million rows through the built program, and reads its exports with Python's csv module."""
import csv, fcntl, json, os, pty, select, struct, subprocess, termios

PROGRAM = os.environ["PROGRAM"]
ROWS = 1_000_000


def values(number):
    date = "19991308" if number == ROWS else f"{1950 + number % 70}0{1 + number % 9}15"
    return [f"{number:08}", ["LEE, ANN", 'O"NEIL', "ZOË"][number % 3], date]


def wait_for(terminal, text):
    seen = b""
    while text.encode() not in seen:
        assert select.select([terminal], [], [], 60)[0], f"it didn't show {text}"
        seen += os.read(terminal, 65536)


original = "".join("{}{:10}{}\n".format(*values(n)) for n in range(1, ROWS + 1)).encode()
with open("big.txt", "wb") as file:
    file.write(original)

def edit(*steps):
    """Opens the editor, types each step's keys and waits for its text, and then saves and quits."""
    terminal, program_side = pty.openpty()
    fcntl.ioctl(terminal, termios.TIOCSWINSZ, struct.pack("HHHH", 24, 100, 0, 0))
    editor = subprocess.Popen(
        [PROGRAM, "big.txt"], stdin=program_side, stdout=program_side, stderr=program_side,
        env={**os.environ, "TERM": "xterm"}, start_new_session=True,
    )
    try:
        wait_for(terminal, "1,000,000 rows")
        for keys, text in steps:
            os.write(terminal, keys)
            wait_for(terminal, text)
        os.write(terminal, b"s\rq")
        wait_for(terminal, "\x1b[?1049l")  # It has left the full screen.
        assert editor.wait(60) == 0
    finally:
        editor.kill()


edit((b"n", "19991308"))  # The only bad row is the last.
subprocess.run([PROGRAM, "big.txt", "--export", "big.csv"], check=True)
with open("big.csv", newline="", encoding="utf-8") as file:
    rows = csv.reader(file)
    assert next(rows) == ["field_1", "field_2", "field_3"]
    for number in range(1, ROWS + 1):
        assert next(rows) == values(number), number
    assert next(rows, None) is None

os.link("big.txt", "hard.csv")
os.symlink("big.txt", "soft.csv")
for name in ["hard.csv", "soft.csv", os.path.abspath("big.txt")]:
    refused = subprocess.run([PROGRAM, "big.txt", "--export", name], capture_output=True)
    assert refused.returncode == 1 and b"is your original file" in refused.stderr, name

# Every third row gets a type of its own, and the bad row is left in other.
edit((b"jm\x159\rzoe\r", "333,333"), (b"n", "19991308"))
subprocess.run([PROGRAM, "big.txt", "--export", "big.csv"], check=True)
for name, is_zoe in [("big.zoe.csv", True), ("big.csv", False)]:
    with open(name, newline="", encoding="utf-8") as file:
        rows = csv.reader(file)
        assert next(rows) == ["row", "field_1", "field_2", "field_3"]
        for number in range(1, ROWS + 1):
            if (number % 3 == 2) == is_zoe:
                assert next(rows) == [str(number)] + values(number), number
        assert next(rows, None) is None

# Columns 17 and 18 are always blank. Column 27 is too, but for a last row that's added here.
with open("later.txt", "wb") as file:
    file.write(original + b"00000000LEE       20240101x\n")
kinds = [(1, 8, "code"), (9, 8, "text"), (17, 2, "filler"), (19, 8, "yyyymmdd"), (27, 1, "filler")]
with open("later.txt.layout.json", "w") as file:
    fields = [{"start": start, "width": width, "type": kind} for start, width, kind in kinds]
    json.dump({"unit": "characters", "allows_short_rows": True, "fields": fields}, file)
later = subprocess.run([PROGRAM, "later.txt", "--export", "later.csv"], capture_output=True)
assert later.returncode == 0 and b"Left out 1 filler field." in later.stderr, later.stderr
assert b"Kept filler that isn't blank: field_5." in later.stderr, later.stderr
with open("later.csv", newline="", encoding="utf-8") as file:
    rows = csv.reader(file)
    assert next(rows) == ["field_1", "field_2", "field_4", "field_5"]
    for number in range(1, ROWS + 1):
        assert next(rows) == values(number) + [""], number
    assert list(rows) == [["00000000", "LEE", "20240101", "x"]]

with open("big.txt", "rb") as file:
    assert file.read() == original
