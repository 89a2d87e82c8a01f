#!/usr/bin/env python3
"""Checks forecasts for random trees against a plain model, on any file system."""
import errno
import os
import random
import re
import shutil

from harness import PAGE, ask, expect_only_link_warnings, flags, is_on_ext4, method_rows
from trees import SUBFOLDERS, make_tree
from xattrs import attributes, draw_attributes, set_attributes

METHODS = ["plain", "links", "sparse", "archive"]
KEEP_HOLES, KEEP_LINKS = {"sparse", "archive"}, {"links", "archive"}
BLOCK_SIZES = [512, 3000, PAGE, 65536, 1 << 20]
WHOLE = ["tree"]
EXIT_CODES = {"yes": 0, "unsure": 3, "no": 1}  # from best to worst


def on_disk(file):
    return os.stat(file.paths[0]).st_blocks * 512


def holds_data(fd, page):
    try:
        return os.lseek(fd, page * PAGE, os.SEEK_DATA) < (page + 1) * PAGE
    except OSError as e:
        assert e.errno == errno.ENXIO, e
        return False


def stored_pages(file, is_exact):
    """Returns the pages that aren't holes. Some file systems store more than was written."""
    pages = set(range(-(-file.size // PAGE)))
    if on_disk(file) // 512 < file.size // 512:
        with open(file.paths[0], "rb") as opened:
            pages = {page for page in pages if holds_data(opened.fileno(), page)}

    written = set(file.written_pages)
    assert pages == written if is_exact else pages >= written, file
    return pages


def copies(file, method):
    return 1 if method in KEEP_LINKS else len(file.paths)


def data_bytes(file, pages, method, disk):
    spans = [(0, file.size)] if file.size else []
    if method in KEEP_HOLES and not disk.get("no-holes"):
        spans = [(page * PAGE, min((page + 1) * PAGE, file.size)) for page in pages]
    blocks, block_size = set(), disk["block-size"]
    for start, end in spans:
        blocks.update(range(start // block_size, (end - 1) // block_size + 1))
    return len(blocks) * block_size * copies(file, method)


def within(sources, paths):
    """A path comes up once for each source that holds it."""
    return [path for source in sources for path in paths if f"{path}/".startswith(f"{source}/")]


def all_paths(sources):
    below = [f"{top}/{name}" for top, *lists in os.walk("tree") for name in sum(lists, [])]
    return within(sources, sorted(["tree", *below]))


def symlinks(sources=WHOLE):
    return list(filter(os.path.islink, all_paths(sources)))


def tmpfs_bytes(path):
    return sum(len(name) + len(value) + 40 for name, value in attributes(path))


def file_count(files, method, disk, sources):
    others = list(filter(os.path.isdir, all_paths(sources))) + symlinks(sources)
    if disk.get("fs") != "tmpfs":
        return len(others) + sum(copies(file, method) for file, _ in files)

    copied = others + [path for file, _ in files for path in file.paths[: copies(file, method)]]
    return len(all_paths(sources)) + -(-sum(map(tmpfs_bytes, copied)) // 1024)


def verdict(files, method, options, sources, least, most):
    """Returns the answer, and the first reason for it."""
    needs_links = method in KEEP_LINKS and any(len(file.paths) > 1 for file, _ in files)
    if any(file.size > options.get("max-file-size", file.size) for file, _ in files):
        return "no", "a file is too large"
    if needs_links and options.get("no-hard-links"):
        return "no", "it needs hard links"
    if symlinks(sources) and options.get("no-symlinks"):
        return "no", "it needs symbolic links"
    count = file_count(files, method, options, sources)
    if count > options.get("max-files", float("inf")):
        return "no", f"it makes too many files ({count})"
    if least > options["free"]:
        return "no", f"{least - options['free']} short"
    if most > options["free"]:
        return "unsure", "it depends on the overhead"
    return "yes", f"{options['free'] - most} to spare"


def check_list(out, title, scored, top, prefix):
    """`scored` has a score and a file for each that belongs in the list."""
    section = re.search(f"^{title}: (?:the top \\d+ of )?(\\d+) files?\n((?:.+\n)*)", out, re.M)
    assert (int(section[1]) if section else 0) == len(scored), out
    rows = [row.split() for row in section[2].splitlines()[1:]] if section else []

    # The walk meets names in this order.
    named = [(score, min(file.paths, key=lambda path: path.split("/"))) for score, file in scored]
    expected = sorted(named, key=lambda entry: (-entry[0], entry[1]))[:top]
    assert [(int(row[0]), prefix + row[-1]) for row in rows] == expected, out


def check(files, options, sources=WHOLE):
    """Returns each method's least and most need, the exit code, and each method's data."""
    ran = ask(*sources, "--bytes", *flags(options))
    if options.get("fs") in ("fat32", "exfat"):
        options = {**options, "no-holes": True, "no-hard-links": True, "no-symlinks": True}
    rows = method_rows(ran)
    methods = [options["method"]] if "method" in options else METHODS
    assert list(rows) == methods, ran
    expect_only_link_warnings(ran, sources)

    needs = {}
    for method, row in rows.items():
        assert row.data == sum(data_bytes(*each, method, options) for each in files), ran
        needs[method] = (row.data + row.low, row.data + row.high)
        expected = verdict(files, method, options, sources, *needs[method])
        assert (row.answer, row.reason) == expected, ran

    best = next(word for word in EXIT_CODES if any(row.answer == word for row in rows.values()))
    assert ran.returncode == EXIT_CODES[best], ran

    top, limit = options.get("top", 10), options.get("max-file-size", float("inf"))
    growths = [(data_bytes(f, pages, methods[0], options) - on_disk(f), f) for f, pages in files]
    swollen = [each for each in growths if each[0] > 0]
    prefix = "tree/" if sources == WHOLE else ""
    check_list(ran.stdout, r"Swelling under \w+", swollen, top, prefix)
    oversized = [(file.size, file) for file, _ in files if file.size > limit]
    check_list(ran.stdout, "Above the size limit", oversized, top, prefix)
    return needs, ran.returncode, [row.data for row in rows.values()]


def draw_options(rng, files, sources=WHOLE, **disk):
    """Draws each limit at the edge where an answer changes."""
    disk["block-size"] = rng.choice(BLOCK_SIZES)
    if rng.random() < 0.3:
        disk["no-holes"] = True

    method = rng.choice(METHODS)
    needs = check(files, {**disk, "free": 1 << 50}, sources)[0]
    largest = max([1, *(file.size for file, _ in files)])
    extras = {
        "method": method,
        "top": rng.choice([0, 1, 3, 100]),
        "max-file-size": rng.choice([largest, largest - 1, PAGE]),
        "max-files": file_count(files, method, disk, sources) - rng.choice([0, 1]),
        "no-hard-links": True,
        "no-symlinks": True,
    }

    chosen = {name: value for name, value in extras.items() if rng.random() < 0.35}
    return {**disk, "free": rng.choice(needs[method]) - rng.choice([0, 1]), **chosen}


def as_copied(file, sources):
    """cp only looks for other names of a file that has some. It copies any other each time."""
    paths = within(sources, file.paths)
    groups = [paths] if len(file.paths) > 1 else [[path] for path in paths]
    return [file._replace(paths=group) for group in groups if group]


def check_several(rng, files):
    """Names more and more parts of the tree, which may share hard links or hold each other."""
    folders = list(filter(os.path.isdir, all_paths(WHOLE)))
    parts = folders + [path for file, _ in rng.sample(files, 5) for path in file.paths]
    parts += rng.sample(symlinks(), 2)
    rng.shuffle(parts)
    data_before = [0] * len(METHODS)
    for count in range(2, len(parts) + 1):
        sources = rng.sample(parts[:count], count)
        named = [(copy, pages) for file, pages in files for copy in as_copied(file, sources)]
        check(named, draw_options(rng, named, sources), sources)

        data = check(named, {"block-size": PAGE, "free": 1 << 50, "top": 1000}, sources)[2]
        assert all(before <= now for before, now in zip(data_before, data)), sources
        data_before = data


def check_file_limits(rng, files):
    """With no room for files, each verdict gives its count. Only a tmpfs's has attributes in it."""
    for path in rng.sample(all_paths(WHOLE), 40) if is_on_ext4() else []:
        if not attributes(path):
            set_attributes(path, draw_attributes(rng, path))

    for fs in ("tmpfs", "xfs", "btrfs", "ext4"):
        disk = {"fs": fs, "block-size": PAGE, "free": 1 << 50}
        count = file_count(files, rng.choice(METHODS), disk, WHOLE)
        for room in (0, count - 1, count):
            check(files, {**disk, "max-files": room})


exit_codes, is_exact = set(), is_on_ext4()
for seed in range(4):
    print("seed", seed)
    rng = random.Random(seed)
    files = [(file, stored_pages(file, is_exact)) for file in make_tree(rng)]
    for block_size in BLOCK_SIZES:
        assert check(files, {"block-size": block_size, "free": 1 << 50})[1] == 0
    for _ in range(25):
        exit_codes.add(check(files, draw_options(rng, files))[1])

    check_several(rng, files)
    check_file_limits(rng, files)

    # Any one symbolic link is too many for a disk that has none, wherever it is.
    for link in rng.sample(symlinks(), SUBFOLDERS):
        assert check(files, {"block-size": PAGE, "free": 1 << 50, "no-symlinks": True})[1] == 1
        os.remove(link)
    assert check(files, {"block-size": PAGE, "free": 1 << 50, "no-symlinks": True})[1] == 0

    for fs in ("ext4", "xfs", "btrfs", "tmpfs", "fat32", "exfat"):
        check(files, draw_options(rng, files, fs=fs))
    shutil.rmtree("tree")

assert exit_codes == set(EXIT_CODES.values()), exit_codes
