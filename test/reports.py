#!/usr/bin/env python3
"""Compares whole reports with the ones that the owner gave."""
import os
import subprocess
import sys
import tempfile

from trees import is_on_ext4


def check(arguments, files, code, report, error=None):
    with tempfile.TemporaryDirectory(dir=".") as folder:
        for path, text in files.items():
            os.makedirs(os.path.dirname(f"{folder}/{path}"), exist_ok=True)
            with open(f"{folder}/{path}", "w") as file:
                file.write(text)
        command = [os.environ["PROGRAM"], *arguments.split()]
        ran = subprocess.run(command, cwd=folder, capture_output=True, text=True, timeout=30)
    assert (ran.returncode, ran.stdout) == (code, report), ran
    assert error in ran.stderr if error else ran.stderr == "", ran


if not is_on_ext4():
    with open(os.environ["SKIP_FILE"], "w") as reason:
        reason.write("this needs ext4 with 4 KiB blocks, to know what the source takes")
    sys.exit()

check(
    "t --fs fat32 --free 64000000000 --bytes",
    {"t/12:30.txt": "x", "t/IMG_1.JPG": "x", "t/img_1.jpg": "x", "t/ok": "x"},
    1,
    """\
Source:      4 files and 1 folder, taking 20480
Destination: fat32, 64000000000 free, 32768-byte blocks, files up to 4294967295, no holes, no hard links, no symbolic links

Method   Like       Holes   Links    Data     Overhead  Fits?
plain    rsync -a   filled  split  131072  61 to 33812  no: some of it can't be stored
links    rsync -aH  filled  kept   131072  61 to 33812  no: some of it can't be stored
sparse   cp -r      filled  split  131072  61 to 33812  no: some of it can't be stored
archive  cp -a      filled  kept   131072  61 to 33812  no: some of it can't be stored

Can't be stored: 3 names
Why         Name
bad name    12:30.txt
case clash  IMG_1.JPG
case clash  img_1.jpg

Swelling under plain: 4 files
Growth  Here  There  Why            File
 28672  4096  32768  larger blocks  12:30.txt
 28672  4096  32768  larger blocks  IMG_1.JPG
 28672  4096  32768  larger blocks  img_1.jpg
 28672  4096  32768  larger blocks  ok
""")

check(
    "t --fs ext4 --free 6168 --block-size 1024 --method archive --bytes",
    {"t/12:30.txt": "x", "t/IMG_1.JPG": "x", "t/img_1.jpg": "x", "t/ok": "x"},
    0,
    """\
Source:      4 files and 1 folder, taking 20480
Destination: ext4, 6168 free, 1024-byte blocks, files up to 4398046510080

Method   Like   Holes  Links  Data    Overhead  Fits?
archive  cp -a  kept   kept   4096  61 to 2068  yes: 4 to spare
""")

check(
    "t --fs exfat --free 1000000 --block-size 4096 --method sparse --bytes",
    {"t/Docs/a": "x", "t/docs/A": "x", "t/old./fine": "x", "t/old./why?": "x", "t/É": "x", "t/é": "x"},
    1,
    """\
Source:      6 files and 4 folders, taking 40960
Destination: exfat, 1000000 free, 4096-byte blocks, no holes, no hard links, no symbolic links

Method  Like   Holes   Links   Data     Overhead  Fits?
sparse  cp -r  filled  split  24576  98 to 18200  no: some of it can't be stored

Can't be stored: 6 names
Why         Name
case clash  Docs
case clash  docs
bad name    old.
bad name    old./why?
case clash  É
case clash  é
""")

check(
    "t --fs exfat --free 1000000 --max-file-size 4 --method plain --top 1 --bytes",
    {"t/a*": "x", "t/b|": "hello"},
    1,
    """\
Source:      2 files and 1 folder, taking 12288
Destination: exfat, 1000000 free, 131072-byte blocks, files up to 4, no holes, no hard links, no symbolic links

Method  Like      Holes   Links    Data      Overhead  Fits?
plain   rsync -a  filled  split  262144  20 to 131616  no: a file is too large

Above the size limit: 1 file
Size  File
   5  b|

Can't be stored: the first 1 of 2 names
Why       Name
bad name  a*

Swelling under plain: the top 1 of 2 files
Growth  Here   There  Why            File
126976  4096  131072  larger blocks  a*
""")

check(
    "a:b --fs fat32 --free 1000000 --max-file-size 8589934592 --method plain --top 0 --bytes",
    {"a:b/ß": "x", "a:b/SS": "x", "a:b/d/ss": "x", "a:b/.x y": "x"},
    0,
    """\
Source:      4 files and 2 folders, taking 24576
Destination: fat32, 1000000 free, 32768-byte blocks, files up to 4294967295, no holes, no hard links, no symbolic links

Method  Like      Holes   Links    Data     Overhead  Fits?
plain   rsync -a  filled  split  131072  51 to 66636  yes: 802292 to spare

Swelling under plain: 4 files
""")

check(
    "t --to d --fs xfs --free 1000000 --block-size 2048 --max-files 2 --method archive --bytes",
    {"t/a": "x", "t/A": "x", "d/keep": "x"},
    1,
    """\
Source:      2 files and 1 folder, taking 12288
Destination: xfs, 1000000 free, 2048-byte blocks, room for 2 files

Method   Like   Holes  Links  Data    Overhead  Fits?
archive  cp -a  kept   kept   4096  18 to 5656  no: it makes too many files (3)
""")

check(
    "photos videos notes.txt --free 1000000 --bytes",
    {"photos/a.jpg": "x", "photos/b.jpg": "x", "videos/c.mp4": "x", "notes.txt": "x", "other/d": "x"},
    0,
    """\
Source:      4 files and 2 folders, taking 24576
Destination: 1000000 free, 4096-byte blocks

Method   Like       Holes   Links   Data     Overhead  Fits?
plain    rsync -a   filled  split  16384  39 to 15536  yes: 968080 to spare
links    rsync -aH  filled  kept   16384  39 to 15536  yes: 968080 to spare
sparse   cp -r      kept    split  16384  39 to 15536  yes: 968080 to spare
archive  cp -a      kept    kept   16384  39 to 15536  yes: 968080 to spare
""")

check(
    "a b c --fs ext4 --free 9000 --method archive --bytes",
    {"a/x": "x", "b/x": "x", "c/x": "x"},
    1,
    """\
Source:      3 files and 3 folders, taking 24576
Destination: ext4, 9000 free, 4096-byte blocks, files up to 17592186040320

Method   Like   Holes  Links   Data     Overhead  Fits?
archive  cp -a  kept   kept   12288  27 to 13296  no: 3315 short
""")

check(
    "notes.txt --fs fat32 --free 98912 home/photos/ --method plain --bytes",
    {"home/photos/a.jpg": "x", "home/other": "x", "notes.txt": "x"},
    0,
    """\
Source:      2 files and 1 folder, taking 12288
Destination: fat32, 98912 free, 32768-byte blocks, files up to 4294967295, no holes, no hard links, no symbolic links

Method  Like      Holes   Links   Data     Overhead  Fits?
plain   rsync -a  filled  split  65536  13 to 33376  yes: 0 to spare

Swelling under plain: 2 files
Growth  Here  There  Why            File
 28672  4096  32768  larger blocks  home/photos/a.jpg
 28672  4096  32768  larger blocks  notes.txt
""")

check(
    "--fs exfat --free 10000000 --max-file-size 4 --method plain --top 2 --bytes v p",
    {"v/a?": "hello", "v/b:": "x", "p/z*": "hello", "p/long": "longer"},
    1,
    """\
Source:      4 files and 2 folders, taking 24576
Destination: exfat, 10000000 free, 131072-byte blocks, files up to 4, no holes, no hard links, no symbolic links

Method  Like      Holes   Links    Data      Overhead  Fits?
plain   rsync -a  filled  split  524288  42 to 263248  no: a file is too large

Above the size limit: the top 2 of 3 files
Size  File
   6  p/long
   5  p/z*

Can't be stored: the first 2 of 3 names
Why       Name
bad name  p/z*
bad name  v/a?

Swelling under plain: the top 2 of 4 files
Growth  Here   There  Why            File
126976  4096  131072  larger blocks  p/long
126976  4096  131072  larger blocks  p/z*
""")

check(
    "a b --free 1000000 --max-files 3 --method links --bytes",
    {"a/x": "x", "b/y": "x"},
    1,
    """\
Source:      2 files and 2 folders, taking 16384
Destination: 1000000 free, 4096-byte blocks, room for 3 files

Method  Like       Holes   Links  Data     Overhead  Fits?
links   rsync -aH  filled  kept   8192  18 to 12960  no: it makes too many files (4)
""")

check(
    "home/photos/ --fs fat32 --free 98912 --method plain --bytes",
    {"home/photos/a.jpg": "x"},
    0,
    """\
Source:      1 file and 1 folder, taking 8192
Destination: fat32, 98912 free, 32768-byte blocks, files up to 4294967295, no holes, no hard links, no symbolic links

Method  Like      Holes   Links   Data     Overhead  Fits?
plain   rsync -a  filled  split  32768  13 to 33116  yes: 33028 to spare

Swelling under plain: 1 file
Growth  Here  There  Why            File
 28672  4096  32768  larger blocks  a.jpg
""")

check("a gone b --free 1G", {"a/x": "x", "b/y": "x"}, 2, "", error="gone")

check("a b/c/.. --free 1G", {"a/x": "x", "b/c/y": "x"}, 2, "", error="b/c/..")

check(
    "2025/photos 2026/photos --free 1000000 --method archive --bytes",
    {"2025/photos/a": "x", "2026/photos/b": "x"},
    1,
    """\
Source:      2 files and 2 folders, taking 16384
Destination: 1000000 free, 4096-byte blocks

Method   Like   Holes  Links  Data     Overhead  Fits?
archive  cp -a  kept   kept   8192  18 to 13000  no: some of it can't be stored

Can't be stored: 2 names
Why        Name
same name  2025/photos
same name  2026/photos
""")

check("home --to home/backup", {"home/f": "x", "home/backup/old": "x"}, 2, "", error="home/backup")

check(
    "notes ./home/ --to other/../home/x/y --fs xfs --free 1000000 --block-size 4096 --max-files 10 --method archive --bytes",
    {"notes": "x", "other/o": "x", "home/x/y/f": "x"},
    2, "", error="home/x/y")

check("home --to home", {"home/f": "x"}, 2, "", error="home")

check(". --to backup", {"f": "x", "backup/old": "x"}, 2, "", error="backup")

check(
    "home --to home2 --fs xfs --free 1000000 --block-size 4096 --max-files 10 --method archive --bytes",
    {"home/f": "x", "home2/old": "x"},
    0,
    """\
Source:      1 file and 1 folder, taking 8192
Destination: xfs, 1000000 free, 4096-byte blocks, room for 10 files

Method   Like   Holes  Links  Data   Overhead  Fits?
archive  cp -a  kept   kept   4096  9 to 6476  yes: 989428 to spare
""")

check(
    "home/photos --to home/photos/.. --fs xfs --free 1000000 --block-size 4096 --max-files 10 --method archive --bytes",
    {"home/photos/f": "x"},
    0,
    """\
Source:      1 file and 1 folder, taking 8192
Destination: xfs, 1000000 free, 4096-byte blocks, room for 10 files

Method   Like   Holes  Links  Data   Overhead  Fits?
archive  cp -a  kept   kept   4096  9 to 6476  yes: 989428 to spare
""")

check(
    "t --fs tmpfs --free 1000000 --max-files 3 --method archive --bytes",
    {"t/a": "x", "t/b": "x"},
    0,
    """\
Source:      2 files and 1 folder, taking 12288
Destination: tmpfs, 1000000 free, 4096-byte blocks, room for 3 files

Method   Like   Holes  Links  Data    Overhead  Fits?
archive  cp -a  kept   kept   8192  18 to 7704  yes: 984104 to spare
""")
