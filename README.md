# Will It Fit There

Forecasts the space that a tree will need on another disk, for each way of copying it. It maps the
holes in sparse files, matches up hard links, and rounds the data out to the destination's blocks.
The overhead allows for extended attributes. It runs on Linux, and only reads.

Build it with `stet release -o out/willitfit`, which needs a C compiler. Keep
out/willitfit.foreign beside the program.

    mkdir vms
    truncate -s 400G vms/disk.img
    head -c 40M /dev/urandom | dd of=vms/disk.img conv=notrunc status=none
    head -c 10M /dev/urandom > vms/base.iso
    ln vms/base.iso vms/spare.iso
    out/willitfit vms --free 100G

```text
Source:      3 files and 1 folder, taking 50.0 MiB
Destination: 100.0 GiB free, 4096-byte blocks

Method   Like       Holes   Links       Data           Overhead  Fits?
plain    rsync -a   filled  split  400.0 GiB  49 B to 800.0 MiB  no: 300.0 GiB short
links    rsync -aH  filled  kept   400.0 GiB  49 B to 800.0 MiB  no: 300.0 GiB short
sparse   cp -r      kept    split   60.0 MiB  49 B to 128.8 KiB  yes: 99.9 GiB to spare
archive  cp -a      kept    kept    50.0 MiB  49 B to 107.7 KiB  yes: 100.0 GiB to spare

Swelling under plain: 2 files
   Growth      Here      There  Why               File
400.0 GiB  40.0 MiB  400.0 GiB  holes filled      disk.img
 10.0 MiB  10.0 MiB   20.0 MiB  hard links split  base.iso
```

For a FAT32 stick:

    out/willitfit vms --free 64GB --block-size 32K --max-file-size 4294967295 --no-holes --no-hard-links --no-symlinks

`--help` lists the options. G and GiB are powers of 1,024, and GB is a power of 1,000.

| Exit code | Meaning |
|-|-|
| 0 | Some method fits. To ask about the one that you'll use, pass `--method`. |
| 1 | No method fits. |
| 2 | There's no forecast: a bad option, a source that can't be read, or lost output. |
| 3 | Unsure: it depends on the overhead, or part of the tree is unreadable or was changing. |

## Limits
- Changes during a run can be missed, with no warning: data that's written into a hole, say, or a
  file that's moved from a folder that the walk hasn't reached to one that it has finished.
- Reserved space (fallocate) can make the high overhead far too large. Each reserved block is taken
  to lie by itself, which overstates one big reservation on a disk with larger blocks.
- A block size can't be given in KB, MB or a larger decimal unit, since formatting tools show
  131,072 bytes as "128 KB". Write it like 128K, or as a number of bytes.
- ext2 and ext3 aren't covered. Widely scattered data can take twice the forecast there.
- Attributes get the space that they'd take on ext4 with its usual 256-byte inodes. With the old
  128-byte ones, even a short label takes a block. Without `ea_inode`, ext4 refuses more than about
  a block of attributes on one file, however much is free, and the forecast doesn't warn of that.
- Linux shows `trusted.` attributes only to root, so ask as the user who will make the copy.

## What's proved
These hold for the files, regions and attributes that were found, and for a run that doesn't crash.
Finding them is only tested.
- With holes kept, a file takes exactly the destination blocks that its regions touch, each once.
  With holes filled, it takes its size rounded up to whole blocks.
- A file is counted once if hard links are kept, and once for each name if they're split. No method
  gives it less room than its data. Two names are only taken for one file if they have the same
  device and inode number.
- If a file takes at least 512 bytes less than its size, the system is asked for its regions, and
  the file gets exactly those. If that fails, or no file could have them, it's counted as full. So
  is every other file.
- There's a plan for each method that was asked about, on the destination that the options describe.
  Each starts empty, and they all hold the same files.
- A method's verdict is "yes" exactly when its data and the high end of its overhead are within the
  free space, none of the destination's limits is broken, and nothing was reported unreadable. It's
  "no" exactly when a limit is broken, or the data and the low end don't fit.
- A file above the size limit fails the plan, whatever the total.
- With `--no-symlinks`, so does a symbolic link, under every method.
- A file, folder or link gets just the attributes that were listed for it, and the high overhead has
  room for their values in each copy. That it's enough for what ext4 adds to them is only tested.
- If the system refuses to give a file's size or its attributes, the answer isn't "yes". That the
  same goes for a folder that can't be read, or that changes while the walk is inside it, is only
  tested.
- A file's growth is its data there, less the space that it takes here, and no method makes that
  more than plain does. The two lists are the top of the files that grow, and of those above the
  size limit: highest first, with ties by path, and with none left out for a lower one.
- With good options, the exit code is that of the best verdict, or 2 if there's no forecast or the
  report was lost.
- The Stet code only reads files, and runs no other program. That leaves out the C files.

## What's checked as it runs
- Each file's regions, for order and bounds.
- That a file has the same device, inode number and size before and after it's mapped.
- The limits in package.stet deny writes, though not to the C files.

## What's only tested
- Walking the tree, so that each file is found and handed on once, reading the options, and the text
  of the report. Drawn real trees are compared with a model, for data, verdicts, lists and exit
  codes.
- Mapping holes, which is a short C file (src/holes.c). It runs inside the program with no sandbox,
  so the proofs assume that it behaves. At each of its opens, stats and seeks, a test makes the call
  fail, and resizes, replaces or removes the file.
- Listing attributes, which is another such file (src/attributes.c). A test makes each of its calls
  fail, and tries it on links and on very long paths.
- That the C files leave the tree unchanged. A test compares the tree and its attributes before and
  after, and watches for any file that's opened for writing.
- The overhead range, which is an estimate. Real copies by `cp` on ext4, and ext4 images with blocks
  of 1, 4 and 64 KiB, land inside it, with and without attributes. Other file systems aren't tested,
  and nor is rsync.

A million sparse files took 9 seconds and under 20 MB. A 400 GiB file in two million pieces took 2
seconds and 120 MB.

The scripts in test/ need python3, a C compiler and a file system with holes. test/real_copies.py
also needs mke2fs. It and test/attributes.py skip themselves off ext4.
