#!/usr/bin/env python3
"""Forecasts real trees that have extended attributes."""
import os
import shutil
import subprocess
import sys

from trees import is_on_ext4


def ask(source, *options):
    command = [os.environ["PROGRAM"], source, *options]
    return subprocess.run(command, capture_output=True, text=True, timeout=60)


def check_file_server():
    """cp -a to ext4 takes 39.2 MiB with the long attributes, and 19.6 MiB with the labels."""
    os.mkdir("tree")
    for number in range(5000):
        with open(f"tree/{number}", "w") as file:
            file.write("x")

    for size, code, verdict in ((37, 0, "yes: "), (300, 3, "unsure: it depends on the overhead")):
        for number in range(5000):
            os.setxattr(f"tree/{number}", "user.comment", b"%0*d" % (size, number))
        ran = ask("tree", "--free", "30M", "--method", "archive")
        assert (ran.returncode, ran.stderr) == (code, "") and verdict in ran.stdout, ran
    shutil.rmtree("tree")


if not is_on_ext4():
    with open(os.environ["SKIP_FILE"], "w") as reason:
        reason.write("this needs ext4 with 4 KiB blocks, to know what attributes it can hold")
    sys.exit()

check_file_server()
