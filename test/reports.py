#!/usr/bin/env python3
"""Compares whole reports with the ones that the owner gave.

reports.jsonl has a line for each case, in the shape that tickets give them, so that a new one can
be pasted in. The owner's own files come and go with the tickets, so no test reads those.
"""
import json
import os
import tempfile

from harness import ask, is_on_ext4, skip


def check(case):
    with tempfile.TemporaryDirectory(dir=".") as folder:
        for path, text in case["files"].items():
            os.makedirs(os.path.dirname(f"{folder}/{path}"), exist_ok=True)
            with open(f"{folder}/{path}", "w") as file:
                file.write(text)
        ran = ask(*case["args"], cwd=folder)
    assert (ran.returncode, ran.stdout) == (case["exit"], case["output"]), ran
    assert case["error_has"] in ran.stderr if "error_has" in case else ran.stderr == "", ran


if not is_on_ext4():
    skip("this needs ext4 with 4 KiB blocks, to know what the source takes")

with open(os.path.join(os.path.dirname(__file__), "reports.jsonl")) as cases:
    for line in cases:
        check(json.loads(line))
