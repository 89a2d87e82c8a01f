#!/usr/bin/env python3
"""Forecasts real trees that have extended attributes."""
import errno
import os
import resource
import shutil

import meddler
from harness import PAGE, ask, expect_only_link_warnings, is_on_ext4, method_rows, run, skip
from xattrs import acl

LONG = b"x" * 300  # This takes a block.


def high_overhead(source, env=None):
    ran = ask(source, "--free=1P", "--bytes", "--method=archive", env=env)
    row = method_rows(ran)["archive"]
    assert (ran.returncode, row.answer) == (0, "yes"), ran
    expect_only_link_warnings(ran, [source])
    return row.high


def bury(name, levels):
    """Moves `name` down, until it's in the folder "deep" with that many long names above it."""
    os.mkdir("deep")
    os.rename(name, b"deep/" + os.fsencode(name))
    for _ in range(levels):
        os.mkdir("outer")
        os.rename("deep", f"outer/{'d' * 200}")
        os.rename("outer", "deep")


def check_file_server():
    """cp -a to ext4 takes 39.2 MiB with the long attributes, and 19.6 MiB with the labels."""
    os.mkdir("tree")
    for number in range(5000):
        with open(f"tree/{number}", "w") as file:
            file.write("x")

    for size, code, verdict in ((37, 0, "yes: "), (300, 3, "unsure: it depends on the overhead")):
        for number in range(5000):
            os.setxattr(f"tree/{number}", "user.comment", b"%0*d" % (size, number))
        ran = ask("tree", "--free", "30M", "--method", "archive")
        assert (ran.returncode, ran.stderr) == (code, "") and verdict in ran.stdout, ran
    shutil.rmtree("tree")


def check_shared_folder():
    """These copies take 39.1 MiB where the answer is "unsure", and 19.6 MiB where it's "yes"."""
    def expect(users, verdict):
        os.setxattr("shared", "system.posix_acl_default", acl(users))
        ran = ask("docs", "--to", "shared", "--free", "25M")
        assert ran.stderr == "" and ran.stdout.count(verdict) == 4, ran

    os.mkdir("docs")
    os.mkdir("shared")
    for number in range(5000):
        with open(f"docs/{number}", "w") as file:
            file.write("x")
    expect(1, "yes: ")
    expect(8, "unsure: it depends on the overhead")

    for number in range(5000):
        os.setxattr(f"docs/{number}", "user.md5", b"%032d" % number)
    expect(1, "unsure: it depends on the overhead")
    run("rm", "-r", "docs", "shared")


def check_tmpfs():
    """These are the inodes that cp -a took on a real tmpfs."""
    os.mkdir("linked")
    os.mkdir("labeled")
    open("original", "w").close()
    for number in range(1000):
        os.link("original", f"linked/{number}")
        open(f"labeled/{number}", "w").close()
        os.setxattr(f"labeled/{number}", "user.a", b"x" * 3000)

    for source, room, count in (("linked", 10, 1001), ("labeled", 1500, 3976)):
        ran = ask(source, "--fs=tmpfs", "--free=1G", f"--max-files={room}", "--method=archive")
        assert ran.returncode == 1 and f"no: it makes too many files ({count})" in ran.stdout, ran
    run("rm", "-r", "linked", "labeled", "original")


def check_links():
    """A link is followed if it's typed with a slash at the end, and not otherwise."""
    os.mkdir("tree")
    os.mkdir("target")
    os.symlink("../target", "tree/link")
    os.symlink("nowhere", "tree/dangling")
    before = {source: high_overhead(source) for source in ("tree", "tree/link", "tree/link/")}
    os.setxattr("target", "user.a", LONG)
    assert high_overhead("tree") == before["tree"]
    assert high_overhead("tree/link") == before["tree/link"]
    assert high_overhead("tree/link/") == before["tree/link/"] + PAGE
    run("rm", "-r", "tree", "target")


def check_odd_paths():
    """Names needn't be UTF-8. These paths have each length around PATH_MAX, or are far longer."""
    def forecast(levels, value):
        os.mkdir(b"odd\xff")
        for size in range(1, 256):
            path = b"odd\xff/" + b"\xfe" * size
            os.mkdir(path)
            os.setxattr(path, b"user.\xfd", value)
        bury(b"odd\xff", levels)
        found = high_overhead("deep")
        run("rm", "-r", "deep")
        return found

    # If attributes.c left a folder open for each name, the later ones couldn't be read.
    resource.setrlimit(resource.RLIMIT_NOFILE, (200, 200))
    for levels in (0, 20, 50):
        assert forecast(levels, LONG) == forecast(levels, b"") + 255 * PAGE, levels


def check_failures():
    """Fails each call that attributes.c makes, in turn."""
    def meddling(at, **settings):
        return meddler.environment("attributes", at, **settings)

    open("file", "w").close()
    os.setxattr("file", "user.a", LONG)
    bury("file", 21)
    os.setxattr("deep", "user.a", LONG)
    whole = high_overhead("deep", meddling(0))
    calls = meddler.calls()
    assert set(calls) == {"llistxattr", "lgetxattr", "open", "openat"}

    for at, call in enumerate(calls):
        for code in (errno.EACCES, errno.EIO):
            ran = ask("deep", "--free=1P", env=meddling(at, errno=code))
            assert ran.returncode == 3 and "Unreadable:  1 name," in ran.stdout, (at, call, ran)
            assert ran.stderr.endswith(f"can't read its attributes: {os.strerror(code)}\n"), ran

        # It's no error if the disk has no attributes, or one is removed after it was listed.
        if call.endswith("getxattr"):
            assert high_overhead("deep", meddling(at - 1, errno=errno.ENOTSUP)) == whole - PAGE
            assert high_overhead("deep", meddling(at, errno=errno.ENODATA)) == whole - PAGE
    run("rm", "-r", "deep")


def check_vanishing_source():
    """A sparse file that's removed as its attributes are listed can't be mapped either."""
    def stderr(*sources):
        run("truncate", "-s", "1M", "a", "b")
        env = meddler.environment("attributes", 0, run="rm a")
        ran = ask(*sources, "--free=1P", env=env)
        return ran.returncode, ran.stderr.replace(f": {os.strerror(errno.ENOENT)}\n", "\n")

    unread, unmapped = "can't read its attributes", "can't map its holes"
    assert stderr("a") == (3, f"willitfit: .: {unread}\nwillitfit: .: {unmapped}\n")
    assert stderr("a", "b") == (2, f"willitfit: a: {unmapped}\nwillitfit: a: {unread}\n")


if not is_on_ext4():
    skip("this needs ext4 with 4 KiB blocks, to know what attributes it can hold")

meddler.build()
check_file_server()
check_shared_folder()
check_tmpfs()
check_links()
check_odd_paths()
check_failures()
check_vanishing_source()
