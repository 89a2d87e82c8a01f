"""Runs the built program for the scripts, and reads what it prints."""
import os
import re
import subprocess
import sys
from collections import namedtuple

PAGE = 4096
NOT_FOLLOWED = "willitfit: .+: it's a symbolic link, and is not followed\n"

Row = namedtuple("Row", "data low high answer reason")


def run(*command):
    """Runs some other program, which has to succeed, and returns its output."""
    return subprocess.run(command, check=True, capture_output=True, text=True).stdout


def ask(*arguments, prefix=(), env=None, cwd=None, timeout=30):
    """Runs the program. `prefix` is a command to run it under."""
    command = [*prefix, os.environ["PROGRAM"], *arguments]
    return subprocess.run(
        command, env=env, cwd=cwd, timeout=timeout, capture_output=True, text=True)


def flags(options):
    """Turns {"top": 3, "no-holes": True} into ["--top=3", "--no-holes"]."""
    return [f"--{name}" if it is True else f"--{name}={it}" for name, it in options.items()]


def method_rows(ran):
    """Returns each method's row, in order, from a report that was made with --bytes."""
    found = re.findall(r"^(\w+) .* (\d+) +(\d+) to (\d+) +(\w+): (.+)", ran.stdout, re.M)
    rows = {name: Row(*map(int, sizes), answer, reason) for name, *sizes, answer, reason in found}
    assert len(rows) == len(found), ran
    return rows


def expect_only_link_warnings(ran, sources):
    """Standard error has a line for each source that's a symbolic link, and nothing else."""
    assert re.fullmatch(NOT_FOLLOWED * sum(map(os.path.islink, sources)), ran.stderr), ran


def is_on_ext4():
    """Whether this folder is on ext4 with 4 KiB blocks, where it's known what a write takes."""
    return run("stat", "-f", "-c", "%T %S", ".").split() == ["ext2/ext3", str(PAGE)]


def skip(reason):
    """Ends a script that can't run on this machine."""
    with open(os.environ["SKIP_FILE"], "w") as file:
        file.write(reason)
    sys.exit()
