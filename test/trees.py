"""Draws real trees for the scripts to share."""
import os
from collections import namedtuple

from harness import PAGE, run

SUBFOLDERS = 8  # There are as many symbolic links.

File = namedtuple("File", "size written_pages paths")


def make_tree(rng):
    """Makes the folder "tree", and returns its regular files."""
    folders, files = ["tree"], []
    os.mkdir("tree")

    def new_path():
        return f"{rng.choice(folders)}/{rng.getrandbits(48):x}{'n' * rng.choice([0, 10, 200])}"

    for _ in range(SUBFOLDERS):
        folders.append(new_path())
        os.mkdir(folders[-1])
        os.symlink("t" * rng.choice([5, 300]), new_path())

    for _ in range(60):
        path = new_path()
        if rng.random() < 0.5:
            size = rng.choice([0, 1, PAGE, PAGE + 1, rng.randrange(100_000)])
            pages = range(-(-size // PAGE))
        else:
            size = rng.randrange(100 * PAGE, 400 * PAGE)
            pages = rng.sample(range(-(-size // PAGE)), rng.choice([0, 1, 5, 40]))
        with open(path, "wb") as file:
            for page in pages:
                file.seek(page * PAGE)
                file.write(b"x" * PAGE)
            file.truncate(size)

        paths = [path] + [new_path() for _ in range(rng.choice([0, 0, 1, 2]))]
        for other in paths[1:]:
            os.link(path, other)
        files.append(File(size, pages, paths))

    run("sync", "-f", "tree")  # A file's count of blocks can change as it's written out.
    return files
