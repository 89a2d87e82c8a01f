#!/usr/bin/env python3
"""Checks that asking changes none of the user's files, nor the destination, on any file system."""
import ctypes
import hashlib
import os
import random
import stat
import struct

from harness import ask, expect_only_link_warnings, is_on_ext4
from trees import make_tree
from xattrs import attributes, draw_attributes, set_attributes

# inotify's events. A file that's opened for writing is reported, even if nothing is written.
OPENED = 0x20
CHANGES = {
    0x2: "written", 0x4: "given new attributes", 0x8: "opened for writing", 0x40: "moved out",
    0x80: "moved in", 0x100: "created", 0x200: "removed", 0x4000: "too many events to keep",
}

libc = ctypes.CDLL(None, use_errno=True)


def all_paths():
    return ["."] + [f"{top}/{name}" for top, *lists in os.walk(".") for name in sum(lists, [])]


def events_during(work):
    """Returns each event in or below this folder, and the name that it happened to."""
    watcher = libc.inotify_init1(os.O_NONBLOCK)
    for folder, _, _ in os.walk("."):
        watch = libc.inotify_add_watch(watcher, os.fsencode(folder), OPENED | sum(CHANGES))
        assert watch >= 0, os.strerror(ctypes.get_errno())

    work()
    with open(watcher, "rb", buffering=0) as stream:
        # inotify refuses a read with no room for a whole event, which readall can make.
        unread = b"".join(iter(lambda: stream.read(1 << 16), None))

    events = []
    while unread:
        _, mask, _, size = struct.unpack_from("iIII", unread)
        events.append((mask, os.fsdecode(unread[16 : 16 + size].rstrip(b"\0"))))
        unread = unread[16 + size :]
    return events


def changes_in(events):
    return [(name, what) for mask, name in events for bit, what in CHANGES.items() if mask & bit]


def details():
    """Listing a folder may set its access time, as ls does. Nothing may set a file's."""
    found = {}
    for path in all_paths():
        it = os.lstat(path)
        accessed = it.st_atime_ns if stat.S_ISREG(it.st_mode) else None
        found[path] = (it.st_ino, it.st_mode, it.st_uid, it.st_gid, it.st_nlink, it.st_size,
                       it.st_blocks, it.st_mtime_ns, it.st_ctime_ns, accessed, attributes(path))
    return found


def contents(paths):
    hashes = []
    for path in paths:
        with open(path, "rb") as file:
            hashes.append(hashlib.sha256(file.read()).digest())
    return hashes


def expect_report(sources, *options):
    ran = ask(*sources, *options)
    assert ran.stdout.startswith("Source:"), ran
    expect_only_link_warnings(ran, sources)


def ask_in_every_way():
    limits = ["--no-holes", "--no-hard-links", "--max-file-size=1", "--max-files=1"]
    expect_report(["tree"], "--free=1P")
    expect_report(["tree"], "--free=0", *limits)
    expect_report(["link/"], "--free=1P", "--method=archive")
    expect_report(["tree/hollow"], "--free=1P")
    expect_report(["tree"], "--to=there")
    expect_report(["tree", "link", "tree/hollow", "tree/pipe"], "--to=there")
    expect_report(["tree"], "--to=link-there", "--fs=fat32")


paths = [file.paths[0] for file in make_tree(random.Random(0))] + ["tree/hollow"]
with open("tree/hollow", "wb") as hollow:
    hollow.truncate(1 << 20)
    os.fsync(hollow.fileno())
os.mkfifo("tree/pipe")
os.symlink("tree", "link")
os.mkdir("there")
os.symlink("there", "link-there")

# Only on ext4 is it known which attributes a file can be given.
rng = random.Random(0)
for path in all_paths() if is_on_ext4() else []:
    if path.startswith("./tree/") and not attributes(path):
        set_attributes(path, draw_attributes(rng, path))

contents_before = contents(paths)
for path in paths:
    os.utime(path, (0, 1))  # Even under relatime, a read would now set the access time.
details_before = details()

events = events_during(ask_in_every_way)
assert changes_in(events) == [], changes_in(events)
assert details() == details_before, details().items() - details_before.items()
assert contents(paths) == contents_before, "a file's bytes changed"
assert (OPENED, "pipe") not in events, "opening a pipe would wake a writer that waits for it"

# holes.c did run, and the watch would have seen it open a file for writing.
assert (OPENED, "hollow") in events or os.stat("tree/hollow").st_blocks * 512 >= 1 << 20, events
events = events_during(lambda: open("tree/hollow", "r+b").close())
assert changes_in(events) == [("hollow", "opened for writing")], events
