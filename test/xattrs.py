"""Draws, sets and reads the extended attributes of real files."""
import errno
import os
import struct


def acl(users):
    """Returns an access control list that names that many users, as its attribute holds it."""
    owner, user, group, mask, others, nobody = 1, 2, 4, 16, 32, 0xFFFFFFFF
    entries = [(owner, 7, nobody), *[(user, 4, 1000 + number) for number in range(users)]]
    entries += [(tag, 5, nobody) for tag in (group, mask, others)]
    return struct.pack("<I", 2) + b"".join(struct.pack("<HHI", *entry) for entry in entries)


def draw_attributes(rng, path):
    """Returns names and values that ext4 can hold for `path`, and this user can give it."""
    is_link, is_folder = os.path.islink(path), os.path.isdir(path)
    spaces = ["user"] if not is_link and (is_folder or os.path.isfile(path)) else []
    spaces += ["trusted", "security"] if os.geteuid() == 0 else []
    count = rng.choice([1, 1, 2, 3, 12]) if spaces else 0
    largest = rng.choice([0, 40, 70, 2400 // max(count, 1)])
    attributes = {
        f"{rng.choice(spaces)}.{number:0{rng.choice([1, 8, 60])}}":
            rng.randbytes(rng.randint(largest // 2, largest))
        for number in range(count)
    }

    for kind in [] if is_link else ["access", "default"] if is_folder else ["access"]:
        if rng.random() < 0.3:
            attributes[f"system.posix_acl_{kind}"] = acl(rng.choice([1, 8, 20]))
    return attributes


def attributes(path):
    try:
        names = sorted(os.listxattr(path, follow_symlinks=False))
    except OSError as e:
        assert e.errno == errno.ENOTSUP, e
        return ()
    return tuple((name, os.getxattr(path, name, follow_symlinks=False)) for name in names)


def set_attributes(path, attributes):
    for name, value in attributes.items():
        os.setxattr(path, name, value, follow_symlinks=False)
