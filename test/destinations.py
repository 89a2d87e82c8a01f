#!/usr/bin/env python3
"""Reads real disks with --to. It mounts nothing, so meddle.c plays the read-only one."""
import errno
import os
import re
import subprocess

import meddler
from harness import ask, run

KNOWN = {name: name for name in ("ext4", "xfs", "btrfs", "tmpfs", "exfat")} | {"vfat": "fat32"}
UNKNOWN = "unknown file system"
NO_WRITING = f"can't make files in it: {os.strerror(errno.EACCES)}"
CALLS = ["open", "fstatvfs", "fstat", "statx", "faccessat", "getxattr"]  # those of disks.c

# A command that starts with this is bound by modes, even if it's run by root.
DROP_RIGHTS = ["setpriv", "--inh-caps=-all", "--bounding-set=-dac_override,-dac_read_search"]
UNPRIVILEGED = DROP_RIGHTS if os.geteuid() == 0 else []


def ask_to(source, folder, *more, prefix=(), **meddling):
    env = meddler.environment("disks", **meddling) if meddling else None
    return ask(source, "--to", folder, "--bytes", *more, prefix=prefix, env=env)


def destination(ran):
    """Returns the file system, block size, free space and free inodes that the report gives."""
    line = re.search(r"^Destination: (.+), (\d+) free, (\d+)-byte.*", ran.stdout, re.M)
    assert line and ran.stderr == "", ran
    room = re.search(r"room for ([\d,]+) file", line[0])
    return line[1], int(line[3]), int(line[2]), room and int(room[1].replace(",", ""))


def check_disk(folder):
    """Other programs change a real disk's free space at any time, so check_figures has that."""
    disk = os.statvfs(folder)
    mounted_as = run("findmnt", "-no", "FSTYPE", "-T", os.path.realpath(folder)).split()[-1]
    ran = ask_to("tree", folder)
    if not os.access(folder, os.W_OK):
        return expect_refusal(ran, NO_WRITING)

    name, block_size, _, room = destination(ran)
    assert (name, block_size) == (KNOWN.get(mounted_as, UNKNOWN), disk.f_frsize), ran
    assert (room is None) == (disk.f_files == 0), ran
    assert name != UNKNOWN or (ran.returncode != 0 and "yes:" not in ran.stdout), ran


def check_real_disks():
    os.mkdir(b"odd\xff")
    os.symlink("/dev", "link")
    for folder in filter(os.path.isdir, (".", b"odd\xff", "link", "/dev/shm", "/dev", "/proc")):
        check_disk(folder)


def check_figures():
    """The space and inodes are those that the program's own call got, less the part for root."""
    _, block_size, free, room = destination(ask_to("tree", ".", at=CALLS.index("fstatvfs")))
    with open("figures") as file:
        available_blocks, free_inodes = map(int, file.read().split())
    assert (free, room or 0) == (available_blocks * block_size, free_inodes)


def expect_refusal(ran, problem):
    assert (ran.returncode, ran.stdout) == (2, ""), ran
    assert ran.stderr.startswith("willitfit: --to ") and ran.stderr.endswith(f": {problem}\n"), ran


def check_modes():
    """There's a forecast just if cp can copy a file there, whatever the folder's mode."""
    for prefix in ([], UNPRIVILEGED):
        for mode in [owner << 6 | rest for owner in range(8) for rest in (0, 0o77)]:
            os.mkdir("box")
            os.chmod("box", mode)
            ran = ask_to("tree/file", "box", prefix=prefix)
            copied = subprocess.run([*prefix, "cp", "tree/file", "box"], capture_output=True)
            if copied.returncode == 0:
                assert destination(ran)
            else:
                expect_refusal(ran, NO_WRITING)
            os.chmod("box", 0o700)
            run("rm", "-r", "box")


def check_typed_figures():
    """A folder that can't be written in is refused, even if every figure is typed."""
    os.mkdir("stick", 0o555)
    for typed in ([], ["--fs=ext4", "--free=1G", "--block-size=4K", "--max-files=9"]):
        expect_refusal(ask_to("tree", "stick", *typed, prefix=UNPRIVILEGED), NO_WRITING)


def check_what_is_no_folder():
    os.symlink("nowhere", "dangling")
    os.symlink("loop", "loop")
    os.mkfifo("pipe")
    for folder, code in {"nowhere": errno.ENOENT, "dangling": errno.ENOENT, "loop": errno.ELOOP,
                         "tree/file": errno.ENOTDIR, "pipe": errno.ENOTDIR}.items():
        expect_refusal(ask_to("tree", folder), os.strerror(code))


def check_failures():
    """Fails each call that disks.c makes, in turn."""
    def failing(call, code):
        return ask_to("tree", ".", at=CALLS.index(call), errno=code)

    expect_refusal(failing("open", errno.EACCES), os.strerror(errno.EACCES))
    expect_refusal(failing("fstatvfs", errno.EIO), os.strerror(errno.EIO))
    expect_refusal(failing("fstat", errno.EIO), os.strerror(errno.EIO))
    assert destination(failing("statx", errno.ENOSYS))[0] == UNKNOWN
    for code in (errno.EACCES, errno.EIO):
        why = os.strerror(code)
        expect_refusal(failing("faccessat", code), f"can't make files in it: {why}")
        problem = f"can't read its default access control list: {why}"
        expect_refusal(failing("getxattr", code), problem)

    assert destination(failing("getxattr", errno.ENOTSUP))
    assert meddler.calls() == CALLS, meddler.calls()


def check_read_only():
    ran = ask_to("tree", ".", at=CALLS.index("fstatvfs"), read_only=1)
    expect_refusal(ran, "it's mounted read-only")


def check_link_in_destination():
    """A link with a slash is still followed when it lies in the destination's folder."""
    os.mkdir("there")
    os.symlink("../tree", "there/source")
    assert ask_to("there/source/", "there").stdout.startswith("Source:      1 file and 1 folder")


def check_inside_a_source():
    """The program has two checks for this, and each of these folders gets past one of them."""
    problem = "the source home can't be copied into itself"

    # The walk can't find this one.
    os.makedirs("home/private/backup")
    os.chmod("home/private", 0o100)
    ran = ask_to("home", "home/private/backup", prefix=UNPRIVILEGED)
    os.chmod("home/private", 0o700)
    expect_refusal(ran, problem)

    # As after a bind mount, this one's path doesn't show where it is.
    os.mkdir("mounted")
    move = "mv mounted home && mkdir mounted"
    expect_refusal(ask_to("home", "mounted", at=CALLS.index("fstatvfs"), run=move), problem)


os.mkdir("tree")
open("tree/file", "w").close()
meddler.build()

check_real_disks()
check_figures()
check_modes()
check_typed_figures()
check_what_is_no_folder()
check_failures()
check_read_only()
check_link_in_destination()
check_inside_a_source()
