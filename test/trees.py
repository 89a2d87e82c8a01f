"""Draws real trees for the scripts to share."""
import errno
import os
import struct
import subprocess
from collections import namedtuple

PAGE = 4096
SUBFOLDERS = 8  # There are as many symbolic links.
NOT_FOLLOWED = "willitfit: .+: it's a symbolic link, and is not followed\n"  # a pattern

File = namedtuple("File", "size written_pages paths")


def run(*command):
    return subprocess.run(command, check=True, capture_output=True, text=True).stdout


def is_on_ext4():
    """Whether this folder is on ext4 with 4 KiB blocks, where it's known what a write takes."""
    return run("stat", "-f", "-c", "%T %S", ".").split() == ["ext2/ext3", str(PAGE)]


def build_meddler():
    """Builds meddle.c as ./meddle.so."""
    source = os.path.join(os.path.dirname(os.path.abspath(__file__)), "meddle.c")
    run("cc", "-shared", "-fPIC", "-o", "meddle.so", source, "-ldl")


def make_tree(rng):
    """Makes the folder "tree", and returns its regular files."""
    folders, files = ["tree"], []
    os.mkdir("tree")

    def new_path():
        return f"{rng.choice(folders)}/{rng.getrandbits(48):x}{'n' * rng.choice([0, 10, 200])}"

    for _ in range(SUBFOLDERS):
        folders.append(new_path())
        os.mkdir(folders[-1])
        os.symlink("t" * rng.choice([5, 300]), new_path())

    for _ in range(60):
        path = new_path()
        if rng.random() < 0.5:
            size = rng.choice([0, 1, PAGE, PAGE + 1, rng.randrange(100_000)])
            pages = range(-(-size // PAGE))
        else:
            size = rng.randrange(100 * PAGE, 400 * PAGE)
            pages = rng.sample(range(-(-size // PAGE)), rng.choice([0, 1, 5, 40]))
        with open(path, "wb") as file:
            for page in pages:
                file.seek(page * PAGE)
                file.write(b"x" * PAGE)
            file.truncate(size)

        paths = [path] + [new_path() for _ in range(rng.choice([0, 0, 1, 2]))]
        for other in paths[1:]:
            os.link(path, other)
        files.append(File(size, pages, paths))

    run("sync", "-f", "tree")  # A file's count of blocks can change as it's written out.
    return files


def acl(users):
    """Returns an access control list that names that many users, as its attribute holds it."""
    owner, user, group, mask, others, nobody = 1, 2, 4, 16, 32, 0xFFFFFFFF
    entries = [(owner, 7, nobody), *[(user, 4, 1000 + number) for number in range(users)]]
    entries += [(tag, 5, nobody) for tag in (group, mask, others)]
    return struct.pack("<I", 2) + b"".join(struct.pack("<HHI", *entry) for entry in entries)


def draw_attributes(rng, path):
    """Returns names and values that ext4 can hold for `path`, and this user can give it."""
    is_link, is_folder = os.path.islink(path), os.path.isdir(path)
    spaces = ["user"] if not is_link and (is_folder or os.path.isfile(path)) else []
    spaces += ["trusted", "security"] if os.geteuid() == 0 else []
    count = rng.choice([1, 1, 2, 3, 12]) if spaces else 0
    largest = rng.choice([0, 40, 70, 2400 // max(count, 1)])
    attributes = {
        f"{rng.choice(spaces)}.{number:0{rng.choice([1, 8, 60])}}":
            rng.randbytes(rng.randint(largest // 2, largest))
        for number in range(count)
    }

    for kind in [] if is_link else ["access", "default"] if is_folder else ["access"]:
        if rng.random() < 0.3:
            attributes[f"system.posix_acl_{kind}"] = acl(rng.choice([1, 8, 20]))
    return attributes


def attributes(path):
    try:
        names = sorted(os.listxattr(path, follow_symlinks=False))
    except OSError as e:
        assert e.errno == errno.ENOTSUP, e
        return ()
    return tuple((name, os.getxattr(path, name, follow_symlinks=False)) for name in names)


def set_attributes(path, attributes):
    for name, value in attributes.items():
        os.setxattr(path, name, value, follow_symlinks=False)
