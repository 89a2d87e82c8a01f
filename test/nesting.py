#!/usr/bin/env python3
"""Draws sources and a --to folder, in many spellings. find says whether one holds the other."""
import os
import random
import shutil

from harness import ask, run


def make_folders(rng):
    """Returns each folder and the links to it. Many a name is the start of another."""
    links_to = {"top": []}
    os.mkdir("top")
    for _ in range(10):
        folder = f"{rng.choice(list(links_to))}/{rng.choice(['a', 'a2', 'a.b'])}"
        os.makedirs(folder, exist_ok=True)
        links_to[folder] = []

    for number in range(20):
        link, folder = f"{rng.choice(list(links_to))}/link{number}", rng.choice(list(links_to))
        os.symlink(os.path.abspath(folder), link)
        links_to[folder].append(link)
    return links_to


def spell(rng, links_to):
    folder = rng.choice(list(links_to))
    children = [child for child in links_to if os.path.dirname(child) == folder]
    from_below = [f"{path}/.." for child in children for path in [child, *links_to[child]]]
    path = rng.choice([folder, os.path.abspath(folder), *links_to[folder], *from_below])
    return path + rng.choice(["", "", "/", "/."])


def check(sources, to):
    """Returns whether `to` is in a source. find follows a source that's a link just as cp does."""
    is_inside = run("find", *sources, "-samefile", f"{to}/") != ""
    ran = ask(*sources, "--to", to)
    if is_inside:
        assert (ran.returncode, ran.stdout) == (2, ""), ran
        assert to in ran.stderr and "can't be copied into itself" in ran.stderr, ran
    else:
        assert ran.returncode != 2 and ran.stdout.startswith("Source:"), ran
    return is_inside


seen = set()
for seed in range(6):
    print("seed", seed)
    rng = random.Random(seed)
    links_to = make_folders(rng)
    for _ in range(50):
        to, *sources = (spell(rng, links_to) for _ in range(5))
        named = [it for it in sources if not it.rstrip("/").endswith(".")]
        seen |= {check(typed, to) for typed in (sources[:1], named) if typed}
    shutil.rmtree("top")

assert seen == {True, False}, seen
