#!/usr/bin/env python3
"""Checks forecasts for random trees against real copies and real ext4 images."""
import glob
import os
import random
import re
import shutil
import subprocess

from harness import PAGE, ask, is_on_ext4, method_rows, run, skip
from trees import make_tree
from xattrs import acl, draw_attributes, set_attributes

CP_OPTIONS = {
    "plain": ["-r", "--sparse=never"],
    "links": ["-a", "--sparse=never"],
    "sparse": ["-r"],
    "archive": ["-a"],
}


def ask_with_blocks(block_size, *options, sources=("tree",)):
    return ask("--free=1P", "--bytes", f"--block-size={block_size}", *sources, *options)


def forecast(block_size, *options, sources=("tree",)):
    """Returns each method's row."""
    ran = ask_with_blocks(block_size, *options, sources=sources)
    rows = method_rows(ran)
    assert ran.returncode == 0 and [row.answer for row in rows.values()] == ["yes"] * 4, ran
    return rows


def expect_in_range(what, used, row):
    is_in_range = row.data + row.low <= used <= row.data + row.high
    assert is_in_range, f"{what} took {used}, but the forecast was {row}"


def used_by_cp(method, options, copy="copy"):
    run("cp", "--reflink=never", *CP_OPTIONS[method], *options, "tree", copy)
    used = int(run("du", "-sB1", copy).split()[0])
    run("rm", "-r", copy)
    return used


def check_cp(*options):
    on_ext4 = forecast(PAGE, "--fs=ext4")
    for method, row in forecast(PAGE).items():
        used = used_by_cp(method, options)
        expect_in_range(f"cp for {method}", used, row)
        expect_in_range(f"cp for {method}, with --fs,", used, on_ext4[method])


def check_cp_to_shared(users):
    """The copy goes in a folder whose default access control list names that many users."""
    os.mkdir("shared")
    set_attributes("shared", {"system.posix_acl_default": acl(users)})
    for method, row in forecast(PAGE, "--to=shared").items():
        for options in ([], ["--preserve=xattr"]):
            used = used_by_cp(method, options, "shared/copy")
            expect_in_range(f"cp {options} for {method}, to a list of {users},", used, row)
    os.rmdir("shared")


def check_several():
    """These sources share hard links, and some are inside others."""
    def used_there():
        return int(run("du", "-sB1", "there").split()[0])

    def is_no_folder(path):
        return not os.path.isdir(path)

    sources = sorted(glob.glob("tree/*") + list(filter(is_no_folder, glob.glob("tree/*/*"))))
    for method, row in forecast(PAGE, "--fs=ext4", sources=sources).items():
        os.mkdir("there")
        empty = used_there()
        run("cp", "--reflink=never", *CP_OPTIONS[method], *sources, "there")
        expect_in_range(f"cp of several for {method}", used_there() - empty, row)
        run("rm", "-r", "there")


def free_in_image(block_size, *options):
    """Makes an ext4 image in a plain file. With -d, mke2fs copies a tree as cp -a does."""
    run("mke2fs", "-qF", "-t", "ext4", "-O", "^has_journal,^inline_data", "-N", "1000",
        "-b", str(block_size), *options, "image", "256M")
    free_blocks = re.search(r"^Free blocks: +(\d+)", run("dumpe2fs", "-h", "image"), re.M)[1]
    os.remove("image")
    return int(free_blocks) * block_size


def check_images(*options, block_sizes=(1024, 4096, 65536)):
    for block_size in block_sizes:
        empty = free_in_image(block_size, *options)
        used = empty - free_in_image(block_size, *options, "-d", "tree")
        expect_in_range(f"ext4 with blocks of {block_size}", used, forecast(block_size)["archive"])
        if "ea_inode" not in options:
            row = forecast(block_size, "--fs=ext4")["archive"]
            expect_in_range(f"ext4 with blocks of {block_size}, with --fs,", used, row)


def write(path, size):
    with open(path, "wb") as file:
        file.write(b"x" * size)


def check_each_kind():
    """In a mixed tree, the slack for one kind of thing hides a wrong estimate for another."""
    kinds = {"folders": os.mkdir, "pipes": os.mkfifo}
    kinds["hard links"] = lambda path: os.link("original", path)
    for size in (0, 1, PAGE):
        kinds[f"files of {size}"] = lambda path, size=size: write(path, size)
    for size in (1, 59, 60, 1000):
        kinds[f"symbolic links of {size}"] = lambda path, size=size: os.symlink("t" * size, path)

    write("original", 1)
    for kind, make in kinds.items():
        for name_size in (4, 255):
            print(kind, "with names of", name_size)
            os.makedirs("tree/many")
            for number in range(300):
                make(f"tree/many/{number:0{name_size}}")
            check_images()
            check_cp()
            shutil.rmtree("tree")

    for size in (0, 1, PAGE):
        print("a source that's one file of", size)
        write("tree", size)
        check_cp()
        os.remove("tree")

    write("empty", 0)
    for target in ("original", "./" * 100 + "empty", "nowhere"):
        print("a source that's a link to", target)
        os.symlink(target, "tree")
        check_cp()
        os.remove("tree")


def check_attributes():
    """Every method may be told to keep attributes, so each is.

    All that's in one tree has the same ones, so that no slack for others hides a wrong estimate.
    """
    def write_with_two_names(path):
        write(path, 1)
        os.link(path, f"{path}-again")

    kinds = {
        "files": lambda path: write(path, 1),
        "hard links": write_with_two_names,
        "folders": os.mkdir,
        "symbolic links": lambda path: os.symlink("t" * 60, path),
        "pipes": os.mkfifo,
    }

    def make_many(kind, attributes):
        print(kind, "with", {name: len(value) for name, value in attributes.items()})
        os.makedirs("tree/many")
        for number in range(40):
            kinds[kind](f"tree/many/{number}")
            set_attributes(f"tree/many/{number}", attributes)

    def check(kind, attributes):
        make_many(kind, attributes)
        check_cp("--preserve=mode,xattr")
        check_images("-O", "ea_inode", block_sizes=(4096, 65536))
        try:
            check_images("-O", "ea_inode", block_sizes=[1024])
        except subprocess.CalledProcessError as e:
            # Once earlier values have filled so small a block, ext4 has nowhere for another name.
            assert len(attributes) > 1 and "space to store extended attribute" in e.stderr, e.stderr
        shutil.rmtree("tree")

    # These are on each side of what fits in an inode, and in a block of 1 KiB.
    for size in (68, 69, 968, 969, 4000):
        check("files", {"user.a": b"x" * size})
    for users in (6, 7):
        check("files", {"system.posix_acl_access": acl(users)})
        check("folders", {"system.posix_acl_default": acl(users)})

    rng = random.Random(0)
    for kind, make in kinds.items():
        make(kind)
        for _ in range(6):
            check(kind, draw_attributes(rng, kind))

    # Inherited lists may pass what an inode holds by themselves, or only with a short label.
    for kind in kinds:
        label = {} if kind in ("symbolic links", "pipes") else {"user.a": b"x"}
        for users in (1, 2, 7, rng.randint(8, 40)):
            for attributes in ({}, label, draw_attributes(rng, kind)):
                make_many(kind, attributes)
                check_cp_to_shared(users)
                shutil.rmtree("tree")


def check_largest_attributes():
    """--fs ext4 refuses just the attributes that an ext4 without ea_inode does."""
    os.mkdir("tree")
    for sizes in ([968], [969], [4000], [400, 548], [400, 549]):
        write("tree/file", 1)
        set_attributes("tree/file", {f"user.{at}": b"x" * size for at, size in enumerate(sizes)})
        empty = free_in_image(1024, "-O", "^ea_inode")
        try:
            used = empty - free_in_image(1024, "-O", "^ea_inode", "-d", "tree")
        except subprocess.CalledProcessError as e:
            assert "space to store extended attribute" in e.stderr, e.stderr
            assert "large attributes  file\n" in ask_with_blocks(1024, "--fs=ext4").stdout, sizes
        else:
            expect_in_range(f"attributes of {sizes}", used, forecast(1024, "--fs=ext4")["archive"])
        os.remove("tree/file")
    os.rmdir("tree")


def check_reserved():
    """Linux calls reserved space data once it has been read, and then a copy may write it out."""
    os.mkdir("tree")
    with open("tree/reserved", "wb") as file:
        file.truncate(32 << 20)
        for start in range(0, 32 << 20, 128 << 10):
            os.posix_fallocate(file.fileno(), start, PAGE)
        os.fsync(file.fileno())

    unread = {block_size: forecast(block_size)["archive"] for block_size in (128 << 10, PAGE)}
    with open("tree/reserved", "rb") as file:
        file.read()
    for block_size, row in unread.items():
        now = forecast(block_size)["archive"]
        most = now.data + now.high
        expect_in_range(f"once it was read, with blocks of {block_size}, it", most, row)
    shutil.rmtree("tree")


os.environ["PATH"] += ":/usr/sbin:/sbin"
if not is_on_ext4():
    skip("this needs ext4 with 4 KiB blocks, to know what du should say")

for seed in range(4):
    print("seed", seed)
    make_tree(random.Random(seed))
    check_images()

    # cp writes out a file that's all reserved, though Linux calls it one hole.
    run("fallocate", "-l", "8M", "tree/reserved")
    check_cp()
    check_several()
    shutil.rmtree("tree")

check_each_kind()
check_attributes()
check_largest_attributes()
check_reserved()
