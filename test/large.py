#!/usr/bin/env python3
"""Forecasts a tree with many files, and with one file in many pieces."""
import glob
import os
import resource

from harness import PAGE, ask, method_rows

FOLDERS, FILES_EACH, PIECES = 50, 1000, 20_000
FILE_SIZE = 1 << 40

for folder in range(FOLDERS):
    os.makedirs(f"tree/{folder}")
    for name in range(FILES_EACH):
        with open(f"tree/{folder}/{name}", "wb") as file:
            file.truncate(FILE_SIZE)

with open("tree/pieces", "wb") as file:
    for piece in range(PIECES):
        os.pwrite(file.fileno(), b"x", piece * 2 * PAGE)
    file.truncate(2 * FILE_SIZE)

# If holes.c left anything open, the later files couldn't be mapped.
resource.setrlimit(resource.RLIMIT_NOFILE, (256, 256))

ran = ask("tree", "--free=1G", "--block-size=64K", "--bytes", "--top=1", timeout=60)
out, rows = ran.stdout, method_rows(ran)
assert ran.returncode == 0, ran
assert rows["plain"].data == (FOLDERS * FILES_EACH + 2) * FILE_SIZE, out
assert rows["archive"].data == PIECES * 2 * PAGE, out
assert "the top 1 of 50,001 files" in out and out.endswith("holes filled  pieces\n"), out

# Each file may be a source, as after a shell's wildcard. Each folder has the same names.
ran = ask(*glob.glob("tree/*/*"), "--free=1G", "--top=0", timeout=60)
assert (ran.returncode, ran.stderr) == (1, ""), ran.stderr
assert "Can't be stored: 50,000 names\n" in ran.stdout, ran.stdout
