#!/usr/bin/env python3
"""Checks what can't be stored against a plain model, for random real trees with awkward names."""
import os
import random
import re
import shutil
import stat

from harness import ask, expect_only_link_warnings, flags, is_on_ext4
from xattrs import acl

PIECES = [*(piece.encode() for piece in [*"aAaAéÉß.- :\\\t", "SS", "ss", "😀"]), b"\x80", b"\xff"]
REASONS = ["symbolic link", "special file", "bad name", "case clash", "same name"]


def make_tree(rng):
    """Returns every path in the tree, starting with its top, whose own name is a bad one."""
    os.mkdir("tree?")
    folders, others = [b"tree?"], []
    for _ in range(rng.choice([2, 10, 80])):
        path = rng.choice(folders) + b"/" + b"".join(rng.choices(PIECES, k=rng.choice([1, 1, 2])))
        if os.path.lexists(path):
            continue
        kind = rng.choices(["file", "folder", "special", "symlink", "again"], [8, 4, 1, 1, 3])[0]
        if kind == "folder":
            os.mkdir(path)
        elif kind == "special":
            os.mknod(path, 0o600 | rng.choice([stat.S_IFIFO, stat.S_IFSOCK]))
        elif kind == "symlink":
            os.symlink(os.path.abspath(rng.choice([b"nowhere", path, *folders, *others])), path)
        elif kind == "again" and others:
            os.link(rng.choice(others), path, follow_symlinks=False)
        else:
            open(path, "w").close()
        (folders if kind == "folder" else others).append(path)

    # These are on each side of what fits in a block of 1 KiB, with two short lists, one or none.
    for path in folders + list(filter(os.path.isfile, others)):
        if has_attributes and rng.random() < 0.3:
            os.setxattr(path, "user.a", b"x" * rng.choice([812, 813, 892, 893, 968, 969]))
    return folders + others


def upper(name):
    text = name.decode(errors="surrogateescape")
    return [char.upper() if len(char.upper()) == 1 else char for char in text]


def name_of(path):
    return os.path.basename(path.rstrip(b"/"))


def attribute_bytes(path, mode, options):
    """Returns what the copy's own attribute and its inherited lists take in an ext4 block."""
    total = 0
    if "user.a" in os.listxattr(path, follow_symlinks=False):
        total += 20 + -(-len(os.getxattr(path, "user.a")) // 4) * 4
    if "to" in options and not stat.S_ISLNK(mode):
        value = os.getxattr(options["to"], "system.posix_acl_default")
        for name in ["posix_acl_access"] + ["posix_acl_default"] * stat.S_ISDIR(mode):
            total += 16 + -(-len(name) // 4) * 4 + len(value)
    return total


def reason(path, beside, options):
    """`beside` has the other names that go in its folder, or is None for a lone source."""
    mode, is_fat = os.lstat(path).st_mode, options.get("fs") in ("fat32", "exfat")
    name = name_of(path)
    if stat.S_ISLNK(mode) and (is_fat or options.get("no-symlinks")):
        return "symbolic link"
    if is_fat and not stat.S_ISREG(mode) and not stat.S_ISDIR(mode):
        return "special file"
    if is_fat and beside is not None:
        if re.search(r'[\ufffd\x00-\x1f"*:<>?\\|]|[. ]\Z', name.decode(errors="replace")):
            return "bad name"
        if any(upper(other) == upper(name) for other in beside):
            return "case clash"
    if has_attributes and (options.get("fs"), options["block-size"]) == ("ext4", 1024):
        if attribute_bytes(path, mode, options) > 1024 - 36:
            return "large attributes"
    return "same name" if name in (beside or []) else None


def judge(source, others, options):
    """Yields each path in the source as it's shown, and why it's refused."""
    waiting = [(source, list(map(name_of, others)) or None)]
    for path, beside in waiting:
        why = reason(path, beside, options)
        yield path.rstrip(b"/") if others else os.path.relpath(path, source), why
        if stat.S_ISDIR(os.lstat(path).st_mode):
            inside = set(os.listdir(path))
            waiting += [(os.path.join(path, name), inside - {name}) for name in inside]


def shown(path):
    """As in the other lists, U+FFFD stands for a control character or a byte that isn't UTF-8."""
    return path.decode(errors="replace").replace("\t", "\ufffd")


def check(sources, options):
    """Returns the reasons that came up."""
    ran = ask(*sources, "--free=1P", "--method=plain", *flags(options))

    judged = [each for it in sorted(sources) for each in judge(it, set(sources) - {it}, options)]
    refused = sorted((each for each in judged if each[1]), key=lambda each: each[0])
    reasons = {why for _, why in refused}
    verdict = "no: some of it can't be stored" if refused else "yes: "
    if "symbolic link" in reasons:
        verdict = "no: it needs symbolic links"
    assert ran.returncode == int(bool(refused)) and verdict in ran.stdout, ran
    expect_only_link_warnings(ran, sources)

    pattern = r"^Can't be stored: (?:the first \d+ of )?(\d+) names?\n((?:.+\n)*)"
    section = re.search(pattern, ran.stdout, re.M)
    assert (int(section[1]) if section else 0) == len(refused), (refused, ran)
    first = refused[: options["top"]]
    width = max((len(why) for _, why in first), default=0)
    rows = [f"{why:{width}}  {shown(path)}" for path, why in first]
    assert (section[2].splitlines()[1:] if section else []) == rows, (rows, ran)
    return reasons


def draw_sources(rng, paths):
    """With a slash at its end, a link to a folder is that folder."""
    followed = [path + b"/" for path in paths if os.path.islink(path) and os.path.isdir(path)]
    parts = paths + followed
    drawn = [parts[:1], [rng.choice(parts)], rng.sample(parts, min(len(parts), 6))]
    return drawn + [rng.sample([path, path[:-1]], 2) for path in followed[:1]]


seen, has_attributes = set(), is_on_ext4()
for seed in range(40):
    print("seed", seed)
    rng = random.Random(seed)
    paths = make_tree(rng)
    for fs in ("ext4", "xfs", "btrfs", "tmpfs", "fat32", "exfat", None):
        options = {"block-size": rng.choice([1024, 4096]), "top": rng.choice([0, 3, 100, 100])}
        options |= {"fs": fs} if fs else {}
        options |= {"no-symlinks": True} if rng.random() < 0.3 else {}
        for sources in draw_sources(rng, paths):
            seen |= check(sources, options)

    # A block of 1 KiB holds two lists that name 53 users, or one that names 115.
    if has_attributes:
        os.makedirs("shared", exist_ok=True)
        os.setxattr("shared", "system.posix_acl_default", acl(rng.choice([1, 53, 54, 115, 116])))
        for sources in draw_sources(rng, paths):
            check(sources, {"to": "shared", "fs": "ext4", "block-size": 1024, "top": 100})
    shutil.rmtree("tree?")

assert seen == set(REASONS + ["large attributes"] * has_attributes), seen
