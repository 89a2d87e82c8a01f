#!/usr/bin/env python3
"""Compares whole reports with the ones that the owner gave.

reports.jsonl has a line for each case, in the shape that tickets give them, so that a new one can
be pasted in. The owner's own files come and go with the tickets, so no test reads those.
"""
import json
import os
import subprocess
import sys
import tempfile

from trees import is_on_ext4


def check(case):
    with tempfile.TemporaryDirectory(dir=".") as folder:
        for path, text in case["files"].items():
            os.makedirs(os.path.dirname(f"{folder}/{path}"), exist_ok=True)
            with open(f"{folder}/{path}", "w") as file:
                file.write(text)
        command = [os.environ["PROGRAM"], *case["args"]]
        ran = subprocess.run(command, cwd=folder, capture_output=True, text=True, timeout=30)
    assert (ran.returncode, ran.stdout) == (case["exit"], case["output"]), ran
    assert case["error_has"] in ran.stderr if "error_has" in case else ran.stderr == "", ran


if not is_on_ext4():
    with open(os.environ["SKIP_FILE"], "w") as reason:
        reason.write("this needs ext4 with 4 KiB blocks, to know what the source takes")
    sys.exit()

with open(os.path.join(os.path.dirname(__file__), "reports.jsonl")) as cases:
    for line in cases:
        check(json.loads(line))
