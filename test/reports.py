#!/usr/bin/env python3
"""Compares whole reports for named file systems with the ones that the owner gave."""
import os
import subprocess
import sys
import tempfile

from trees import is_on_ext4


def check(arguments, files, code, report):
    with tempfile.TemporaryDirectory(dir=".") as folder:
        for path, text in files.items():
            os.makedirs(os.path.dirname(f"{folder}/{path}"), exist_ok=True)
            with open(f"{folder}/{path}", "w") as file:
                file.write(text)
        command = [os.environ["PROGRAM"], *arguments.split()]
        ran = subprocess.run(command, cwd=folder, capture_output=True, text=True, timeout=30)
    assert (ran.returncode, ran.stdout, ran.stderr) == (code, report, ""), ran


if not is_on_ext4():
    with open(os.environ["SKIP_FILE"], "w") as reason:
        reason.write("this needs ext4 with 4 KiB blocks, to know what the source takes")
    sys.exit()

check(
    "t --fs fat32 --free 64000000000 --bytes",
    {"t/12:30.txt": "x", "t/IMG_1.JPG": "x", "t/img_1.jpg": "x", "t/ok": "x"},
    1,
    """\
Source:      4 files and 1 folder, taking 20480
Destination: fat32, 64000000000 free, 32768-byte blocks, files up to 4294967295, no holes, no hard links, no symbolic links

Method   Like       Holes   Links    Data     Overhead  Fits?
plain    rsync -a   filled  split  131072  61 to 33812  no: some of it can't be stored
links    rsync -aH  filled  kept   131072  61 to 33812  no: some of it can't be stored
sparse   cp -r      filled  split  131072  61 to 33812  no: some of it can't be stored
archive  cp -a      filled  kept   131072  61 to 33812  no: some of it can't be stored

Can't be stored: 3 names
Why         Name
bad name    12:30.txt
case clash  IMG_1.JPG
case clash  img_1.jpg

Swelling under plain: 4 files
Growth  Here  There  Why            File
 28672  4096  32768  larger blocks  12:30.txt
 28672  4096  32768  larger blocks  IMG_1.JPG
 28672  4096  32768  larger blocks  img_1.jpg
 28672  4096  32768  larger blocks  ok
""")

check(
    "t --fs ext4 --free 6168 --block-size 1024 --method archive --bytes",
    {"t/12:30.txt": "x", "t/IMG_1.JPG": "x", "t/img_1.jpg": "x", "t/ok": "x"},
    0,
    """\
Source:      4 files and 1 folder, taking 20480
Destination: ext4, 6168 free, 1024-byte blocks, files up to 4398046510080

Method   Like   Holes  Links  Data    Overhead  Fits?
archive  cp -a  kept   kept   4096  61 to 2068  yes: 4 to spare
""")

check(
    "t --fs exfat --free 1000000 --block-size 4096 --method sparse --bytes",
    {"t/Docs/a": "x", "t/docs/A": "x", "t/old./fine": "x", "t/old./why?": "x", "t/É": "x", "t/é": "x"},
    1,
    """\
Source:      6 files and 4 folders, taking 40960
Destination: exfat, 1000000 free, 4096-byte blocks, no holes, no hard links, no symbolic links

Method  Like   Holes   Links   Data     Overhead  Fits?
sparse  cp -r  filled  split  24576  98 to 18200  no: some of it can't be stored

Can't be stored: 6 names
Why         Name
case clash  Docs
case clash  docs
bad name    old.
bad name    old./why?
case clash  É
case clash  é
""")

check(
    "t --fs exfat --free 1000000 --max-file-size 4 --method plain --top 1 --bytes",
    {"t/a*": "x", "t/b|": "hello"},
    1,
    """\
Source:      2 files and 1 folder, taking 12288
Destination: exfat, 1000000 free, 131072-byte blocks, files up to 4, no holes, no hard links, no symbolic links

Method  Like      Holes   Links    Data      Overhead  Fits?
plain   rsync -a  filled  split  262144  20 to 131616  no: a file is too large

Above the size limit: 1 file
Size  File
   5  b|

Can't be stored: the first 1 of 2 names
Why       Name
bad name  a*

Swelling under plain: the top 1 of 2 files
Growth  Here   There  Why            File
126976  4096  131072  larger blocks  a*
""")

check(
    "a:b --fs fat32 --free 1000000 --max-file-size 8589934592 --method plain --top 0 --bytes",
    {"a:b/ß": "x", "a:b/SS": "x", "a:b/d/ss": "x", "a:b/.x y": "x"},
    0,
    """\
Source:      4 files and 2 folders, taking 24576
Destination: fat32, 1000000 free, 32768-byte blocks, files up to 4294967295, no holes, no hard links, no symbolic links

Method  Like      Holes   Links    Data     Overhead  Fits?
plain   rsync -a  filled  split  131072  51 to 66636  yes: 802292 to spare

Swelling under plain: 4 files
""")

check(
    "t --to d --fs xfs --free 1000000 --block-size 2048 --max-files 2 --method archive --bytes",
    {"t/a": "x", "t/A": "x", "d/keep": "x"},
    1,
    """\
Source:      2 files and 1 folder, taking 12288
Destination: xfs, 1000000 free, 2048-byte blocks, room for 2 files

Method   Like   Holes  Links  Data    Overhead  Fits?
archive  cp -a  kept   kept   4096  18 to 5656  no: it makes too many files (3)
""")
