#!/usr/bin/env python3
"""Checks forecasts for random trees against a plain model, real copies, and real ext4 images."""
import os
import random
import re
import shutil
import subprocess
import sys

PAGE = 4096
CP_OPTIONS = {
    "plain": ["-r", "--sparse=never"],
    "links": ["-a", "--sparse=never"],
    "sparse": ["-r"],
    "archive": ["-a"],
}


def run(*command):
    return subprocess.run(command, check=True, capture_output=True, text=True).stdout


def forecast(block_size):
    """Returns each method's data, low overhead and high overhead."""
    out = run(os.environ["PROGRAM"], "tree", "--free=1P", "--bytes", f"--block-size={block_size}")
    rows = re.findall(r"^(\w+) .* (\d+) +(\d+) to (\d+) +yes", out, re.M)
    assert len(rows) == 4, out
    return {name: tuple(map(int, numbers)) for name, *numbers in rows}


def make_tree(rng):
    """Returns each file's size, the pages that were written, and its number of names."""
    folders, files = ["tree"], []
    os.mkdir("tree")

    def new_path():
        return f"{rng.choice(folders)}/{rng.getrandbits(48):x}{'n' * rng.choice([0, 10, 200])}"

    for _ in range(8):
        folders.append(new_path())
        os.mkdir(folders[-1])
        os.symlink("t" * rng.choice([5, 300]), new_path())

    for _ in range(60):
        path = new_path()
        if rng.random() < 0.5:
            size = rng.choice([0, 1, PAGE, PAGE + 1, rng.randrange(100_000)])
            pages = range(-(-size // PAGE))
        else:
            size = rng.randrange(100 * PAGE, 400 * PAGE)
            pages = rng.sample(range(-(-size // PAGE)), rng.choice([0, 1, 5, 40]))
        with open(path, "wb") as file:
            for page in pages:
                file.seek(page * PAGE)
                file.write(b"x" * PAGE)
            file.truncate(size)

        names = rng.choice([1, 1, 2, 3])
        for _ in range(names - 1):
            os.link(path, new_path())
        files.append((size, pages, names))

    return files


def model(files, method, block_size):
    total = 0
    for size, pages, names in files:
        spans = [(0, size)] if size else []
        if method in ("sparse", "archive"):
            spans = [(page * PAGE, min((page + 1) * PAGE, size)) for page in pages]
        blocks = set()
        for start, end in spans:
            blocks.update(range(start // block_size, (end - 1) // block_size + 1))
        total += len(blocks) * block_size * (names if method in ("plain", "sparse") else 1)
    return total


def expect_in_range(what, used, row):
    data, low, high = row
    assert data + low <= used <= data + high, f"{what} took {used}, but the forecast was {row}"


def check_cp():
    for method, row in forecast(PAGE).items():
        run("cp", "--reflink=never", *CP_OPTIONS[method], "tree", "copy")
        expect_in_range(f"cp for {method}", int(run("du", "-sB1", "copy").split()[0]), row)
        shutil.rmtree("copy")


def free_in_image(block_size, *options):
    """Makes an ext4 image in a plain file. With -d, mke2fs copies a tree as cp -a does."""
    run("mke2fs", "-qF", "-t", "ext4", "-O", "^has_journal,^inline_data", "-N", "1000",
        "-b", str(block_size), *options, "image", "256M")
    free_blocks = re.search(r"^Free blocks: +(\d+)", run("dumpe2fs", "-h", "image"), re.M)[1]
    os.remove("image")
    return int(free_blocks) * block_size


def check_images():
    for block_size in (1024, 4096, 65536):
        used = free_in_image(block_size) - free_in_image(block_size, "-d", "tree")
        expect_in_range(f"ext4 with blocks of {block_size}", used, forecast(block_size)["archive"])


def listing():
    return run("find", "tree", "-printf", r"%p %s %b %n %m %T@ %C@\n")


os.environ["PATH"] += ":/usr/sbin:/sbin"
if run("stat", "-f", "-c", "%T %S", ".").split() != ["ext2/ext3", str(PAGE)]:
    with open(os.environ["SKIP_FILE"], "w") as reason:
        reason.write("this needs ext4 with 4 KiB blocks, to know what du should say")
    sys.exit()

for seed in range(4):
    print("seed", seed)
    files = make_tree(random.Random(seed))
    run("sync", "-f", "tree")  # A file's count of blocks can change as it's written out.
    before = listing()
    for block_size in (512, 3000, PAGE, 65536, 1 << 20):
        for method, (data, _, _) in forecast(block_size).items():
            assert data == model(files, method, block_size), (method, block_size, data)
    assert listing() == before, "the tree changed"

    check_images()

    # cp writes out a file that's all reserved, though Linux calls it one hole.
    run("fallocate", "-l", "8M", "tree/reserved")
    check_cp()
    shutil.rmtree("tree")
