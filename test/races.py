#!/usr/bin/env python3
"""Changes a sparse file, or fails a call, at each step of its mapping. It must be counted as full."""
import errno
import os
import re
import shutil

import meddler
from harness import ask, method_rows, skip

SIZE, CHUNK = 1 << 30, 1 << 16
FILE = "work/tree/sub/file"
CHANGED = "it changed while it was being examined"
IMPOSSIBLE = "the system gave impossible regions"

RESIZES = {
    "grown": f"truncate -s +1 {FILE}",
    "shrunk": f"truncate -s -1 {FILE}",
    "emptied": f"truncate -s 0 {FILE}",
}

# The old file is kept, so that the new one can't be given its inode number.
MOVE_AWAY = f"mv {FILE} work/old"
REPLACEMENTS = {
    "replaced by an empty file of its size": f"{MOVE_AWAY} && truncate -s {SIZE} {FILE}",
    "replaced by a link to itself": f"{MOVE_AWAY} && ln -s ../../old {FILE}",
    "replaced by a pipe": f"{MOVE_AWAY} && mkfifo {FILE}",
    "replaced by a folder": f"{MOVE_AWAY} && mkdir {FILE}",
    "removed": f"rm {FILE}",
}


def make_file():
    """The file has two regions of data, and a hole before, between and after them."""
    shutil.rmtree("work", ignore_errors=True)
    os.makedirs(os.path.dirname(FILE))
    with open(FILE, "wb") as file:
        for chunk in (16, 64):
            os.pwrite(file.fileno(), b"x" * CHUNK, chunk * CHUNK)
        file.truncate(SIZE)

    # A change to a folder has to show, even if it comes within the same tick of the clock.
    for folder in ("work/tree", "work/tree/sub"):
        os.utime(folder, (0, 0))


def forecast(source, at, changed_folder=None, **meddling):
    """Returns the data that cp -a would write, what was unmapped, and the calls that holes.c made.

    The answer has to be "yes", unless there's a `changed_folder`, which has to be named last.
    """
    make_file()
    env = meddler.environment("holes", at, **meddling)
    ran = ask(source, "--free=1P", "--bytes", "--method=archive", env=env)
    warning = f'willitfit: "{changed_folder}": it has changed since it was read\n'
    assert ran.returncode == (3 if changed_folder else 0), ran
    assert ran.stderr.endswith(warning) == bool(changed_folder), ran
    unmapped = ran.stderr.removesuffix(warning)
    assert ("Unmapped:    1 file, counted as full" in ran.stdout) == (unmapped != ""), ran
    return method_rows(ran)["archive"].data, unmapped, meddler.calls()


def expect_full(what, source, at, reason=None, **meddling):
    data, stderr, calls = forecast(source, at, **meddling)
    context = f"{source}, {what} at call {at} of {calls}: {data} bytes, {stderr!r}"
    assert data == SIZE, context
    name = "." if source == FILE else "sub/file"
    why = re.escape(reason) if reason else ".+"
    assert re.fullmatch(f"willitfit: \"?{name}\"?: can't map its holes: {why}\n", stderr), context


def check(source):
    # Stepping in does no harm by itself.
    data, stderr, calls = forecast(source, 0, run="true")
    assert (data, stderr) == (2 * CHUNK, ""), (data, stderr)
    seeks = [at for at, call in enumerate(calls) if call == "lseek"]
    assert len(seeks) == 5, calls

    for at in range(len(calls)):
        expect_full("a failure", source, at, errno=errno.EIO)
        for what, command in RESIZES.items():
            expect_full(what, source, at, run=command)
        for what, command in REPLACEMENTS.items():
            folder = None if source == FILE else "sub"
            expect_full(what, source, at, changed_folder=folder, run=command)

    # A file that has already changed isn't searched at all.
    assert forecast(source, 0, run=RESIZES["grown"])[2] == calls[: seeks[0]]
    expect_full("grown", source, seeks[0], CHANGED, run=RESIZES["grown"])

    # In a snapshot, another file has the same inode number and size.
    for at in (seeks[0] - 1, seeks[-1] + 1):
        expect_full("on another disk", source, at, CHANGED, device=os.stat(".").st_dev ^ 1 << 40)

    for at in seeks:
        expect_full("no SEEK_DATA", source, at, os.strerror(errno.EINVAL), errno=errno.EINVAL)

    # ENXIO only means "no more data" from SEEK_DATA, which is every other seek.
    for at in seeks[1::2]:
        expect_full("no hole", source, at, os.strerror(errno.ENXIO), errno=errno.ENXIO)
        expect_full("an end past the file's", source, at, IMPOSSIBLE, offset=SIZE + 1)

    for at in seeks[1:]:
        expect_full("a step back", source, at, IMPOSSIBLE, offset=0)

    expect_full("an empty region", source, seeks[1], IMPOSSIBLE, offset=16 * CHUNK)


make_file()
if os.stat(FILE).st_blocks * 512 >= SIZE:
    skip("this file system has no holes")

meddler.build()
check("work/tree")
check(FILE)

swap_folder = "mv work/tree/sub work/old && ln -s ../old work/tree/sub"
expect_full("its folder replaced by a link", "work/tree", 0, changed_folder=".", run=swap_folder)

# The link isn't followed even to open what it leads to, which might be a device.
swap_file = REPLACEMENTS["replaced by a link to itself"]
is_link = os.strerror(errno.ELOOP)
expect_full("replaced by a link", "work/tree", 0, is_link, changed_folder="sub", run=swap_file)
