# Will It Fit There

This program tells you whether your files will fit on another disk, before you start to copy them.
It runs on Linux, and only reads.

The space that a folder takes now is a poor guide. A sparse file, such as a virtual machine's disk,
has holes that take no space until a copy fills them in. A file with several names (hard links) may
be copied once for each. And the other disk may have larger blocks, or refuse some names or large
files. So the program looks at each file, and gives an answer for each way of copying.

## Build it
You need `stet` and a C compiler. Run this in the project's folder:

    stet release -o out/willitfit

If you move the program, keep out/willitfit.foreign beside it.

## Try it
This makes a folder that takes 50 MiB, with a sparse file of 400 GiB and a file that has two names.
It then asks whether that will fit on a disk with 100 GiB free.

    mkdir vms
    truncate -s 400G vms/disk.img
    head -c 40M /dev/urandom | dd of=vms/disk.img conv=notrunc status=none
    head -c 10M /dev/urandom > vms/base.iso
    ln vms/base.iso vms/spare.iso
    out/willitfit vms --free 100G

```text
Source:      3 files and 1 folder, taking 50.0 MiB
Destination: 100.0 GiB free, 4096-byte blocks

Method   Like       Holes   Links       Data           Overhead  Fits?
plain    rsync -a   filled  split  400.0 GiB  49 B to 800.0 MiB  no: 300.0 GiB short
links    rsync -aH  filled  kept   400.0 GiB  49 B to 800.0 MiB  no: 300.0 GiB short
sparse   cp -r      kept    split   60.0 MiB  49 B to 128.8 KiB  yes: 99.9 GiB to spare
archive  cp -a      kept    kept    50.0 MiB  49 B to 107.7 KiB  yes: 100.0 GiB to spare

Swelling under plain: 2 files
   Growth      Here      There  Why               File
400.0 GiB  40.0 MiB  400.0 GiB  holes filled      disk.img
 10.0 MiB  10.0 MiB   20.0 MiB  hard links split  base.iso
```

That report was made on ext4, and the figures may differ a little on another disk. Remove the folder
afterward with `rm -r vms`.

If the other disk is plugged in, name the folder that you'll copy into, and the program reads the
rest from the disk:

    out/willitfit photos --to /media/stick

## Read the report
Each row is a method of copying, and "Like" is a command that copies in that way. Here `rsync -a`
would run out of room, and `cp -a` would need about 50 MiB.

| Method | Like | Holes in sparse files | A file with several names |
|-|-|-|-|
| plain | `rsync -a` | are filled in | is copied once for each name |
| links | `rsync -aH` | are filled in | is copied once |
| sparse | `cp -r` | are kept | is copied once for each name |
| archive | `cp -a` | are kept | is copied once |

"Data" is the space for the files' contents, rounded out to the destination's blocks. "Overhead" is
what the disk needs besides, for names, inodes, folders, symbolic links, lists of blocks and
extended attributes. It depends on the file system, so it's a range from a lean one to a wasteful
one. "Fits?" gives one of three answers, and the reason for it:

- **yes** means that the data and the high end of the overhead fit, and nothing breaks a limit.
- **unsure** means that it only fits with less overhead than that, that part of the tree was
  unreadable or changing, or that the disk's file system is unknown.
- **no** means that the data and the low end of the overhead don't fit, or that the disk can't take
  the copy however much room it has, as when a file is too large.

Up to three lists follow. "Above the size limit" has the files that are too large, and "Can't be
stored" has the names that the disk would refuse. "Swelling" has the files that grow most under the
plain method, or the one that you chose with `--method`. Their paths start below the source, which
is itself shown as ".".

| Exit code | Meaning |
|-|-|
| 0 | Some method fits. To ask about the one that you'll use, pass `--method`. |
| 1 | No method fits. |
| 2 | There's no forecast: a bad option, a source that can't be read, one of several that has no name, a `--to` that can't be used, or lost output. |
| 3 | The best answer is "unsure". |

## What's proved, in short
The compiler proves how the files that were found are counted and judged. Each block of data is
counted once, a file above the size limit fails every method, and a "yes" is within the free space
and the limits that the report shows. Finding the files and their holes is only tested. So is the
overhead, which is an estimate that has only been compared with real copies on ext4.
[What's proved](#whats-proved) and the sections after it have the full account, and
[Limits](#limits) says where an answer can be wrong.

## The destination
`--help` lists all the options. In sizes, G and GiB are powers of 1,024, and GB is a power of 1,000.

### Reading it from the disk
`--to` reads the destination from the disk that holds that folder: the space that an ordinary user
may fill, the block size, the free inodes and the file system. If the folder has a default access
control list, that counts as one more attribute of everything that's copied, in the high overhead
and for "large attributes". A folder gets two, and a symbolic link none.

There's no forecast, even if every figure is typed, in these cases:
- The folder is missing, isn't a folder or is mounted read-only.
- You may not make files in it. So ask as the user who will make the copy.
- It's a source or lies below one, however they're spelled.
- Its default list can't be read.

### Describing it yourself
If the disk isn't at hand, give its free space and name its file system, as in
`out/willitfit vms --fs fat32 --free 64GB`.

| Name | Default block | Largest file | Holes, hard links, symbolic links |
|-|-|-|-|
| ext4 | 4K | 4,294,967,295 blocks | yes |
| xfs, btrfs, tmpfs | 4K | no limit | yes |
| fat32 | 32K | 4,294,967,295 bytes | no |
| exfat | 128K | no limit | no |

If `--to` finds any other, such as ext3, NFS or FUSE, the answer is "unsure" at best without `--fs`.
Typed options replace what `--to` read, but none lifts a file system's own limits.

On a disk without holes, every method fills them. On one without hard links, a method that keeps
them fails if the tree has any. `--no-holes`, `--no-hard-links` and `--no-symlinks` say that a disk
lacks those.

`--max-file-size` limits the size of one file. `--max-files` limits their number, and counts folders
and links too, including each source itself. On tmpfs every name counts as a file, under every
method. So does each 1,024 bytes of the copied attributes, rounded up over the whole copy. An
attribute takes its full name, its value and 40 bytes, once for each copy of its file.

### Names that it can't store
A name that the destination can't store fails every method. It's listed under "Can't be stored",
with the first of these reasons that applies. A lone source is spared 3 and 4, since you can give
its copy another name.
1. Symbolic link: the disk has none.
2. Special file: it's a pipe, socket or device, and the disk is fat32 or exfat.
3. Bad name: on those two, it isn't UTF-8, has a character below U+0020 or one of `"*:<>?\|`, or
   ends in a dot or a space.
4. Case clash: on those two, another name in its folder is the same once each character is put in
   its one-character upper case. So é clashes with É, but ß not with SS.
5. Large attributes: on ext4, its attributes pass one block or 4 KiB.
6. Same name: on any disk, another source has it too, as with `2025/photos` and `2026/photos`.

## The sources
A source may be a folder, a file or a symbolic link. Other disks that are mounted in it are
included.

    out/willitfit photos videos notes.txt --to /media/stick

Several sources get one report, for a single copy of them all into a folder that's already there, as
by `cp -a photos videos notes.txt /media/stick`. They may come before, between or after the options.
Hard links are matched across them. Each path in the report begins with its source as you typed it,
less any slashes at the end. A source's name at the destination is the last part of its path, so it
can't be the root, or end in `.` or `..`.

A source that's a symbolic link counts as the link, which is what `cp -a` copies, and is named on
standard error. To follow one to its folder, type a slash at the end, as in `link/`.

## Limits
### On any disk
- A file system is judged by its type, and not by its settings, such as quotas. Compression, clones
  and mirroring at the destination are left out.
- Without `--to` or `--fs`, no name is refused, except for a link under `--no-symlinks`, and
  sources with the same name.
- What's already in the destination's folder isn't looked at, so a source may clash with it or
  replace it. If that folder is full, it may grow by two blocks or more for the sources' names,
  which is more than they're allowed.
- Attributes get the space that they'd take on ext4 with its usual 256-byte inodes.
- Free space is taken to lie in long runs. If it's scattered, files need more blocks to list their
  pieces.
- A block size can't be given in KB, MB or a larger decimal unit, since formatting tools show
  131,072 bytes as "128 KB". Write it like 128K, or as a number of bytes.
- Only the six reasons above are looked for, so these can get "yes" though the copy would fail:
  - a name of over 255 bytes, as from an NTFS or exFAT source
  - a path of 4,096 bytes or more, here or at the destination, which is too long for `cp`

### On ext4, ext3 and ext2
- ext2 and ext3 aren't covered, since their index blocks are left out. Widely scattered data can
  take twice the forecast there.
- `bigalloc` and `casefold` aren't looked at, and `ea_inode` is taken to be off. With the old
  128-byte inodes, even a short label takes a block, which isn't allowed for.
- These can get "yes" though the copy would fail:
  - a close fit on a disk whose free space is scattered
  - a case clash in a folder that has `casefold` on
  - a symbolic link whose target is too long for a small block
  - a file with over 65,000 names, if hard links are kept
  - a folder with more entries than ext4 can index, which is about 1.5 million of the longest names
- Attributes just past one block can get "no" though the copy would work. ext4 may keep some in the
  inode, and stores access control lists in less than the size that Linux gives.

### On FAT32 and exFAT
These can get "yes" though the copy would fail:
- a lone source whose own name is a bad one, unless you rename its copy
- a FAT32 folder with over 65,536 entries
- a name such as `LONGFI~1.TXT`, which FAT32 has given to another as its short form

### On XFS
A symbolic link whose target is too long for XFS can get "yes", though the copy would fail.

### On tmpfs
- A case clash in a folder that has `casefold` on can get "yes", though the copy would fail.
- Many names can get "no" for a small tmpfs, though they take no space there.

### In the sources
- Changes during a run can be missed, with no warning: data that's written into a hole, say, or a
  file that's moved from a folder that the walk hasn't reached to one that it has finished.
- Reserved space (fallocate) can make the high overhead far too large. Each reserved block is taken
  to lie by itself, which overstates one big reservation on a disk with larger blocks.
- Linux shows `trusted.` attributes only to root, so ask as the user who will make the copy.
- These can get "yes" though the copy would fail:
  - a folder that's typed before the one that holds it, as in `a/b a`, which `cp` won't copy twice
  - a file that you may not read, if it's the lone source or below a source
  - a source that Linux says you may read, but won't open, such as a write-only file in sysfs
  - a file that holds more than its size says, as those in /proc do
- These can get "no" though the copy would work:
  - written zeros in a sparse file, which count as data though `cp` turns them into holes
  - two sources with one name that have no file in common, or are the same, like `a` and `./a`

## What's proved
The proofs cover what's done with the files that were found, in a run that doesn't crash. Finding
them is only tested: that every source you type is checked and walked, and that each name in it is
passed on once, with the right path, kind, size, data regions and attributes.

### Space
- With holes kept, a file takes exactly the destination blocks that its data touches, each once.
  With holes filled, it takes its size rounded up to whole blocks.
- A file is counted once if hard links are kept, and once for each name if they're split. No method
  gives it less room than its data. Two names are only taken for one file if they have the same
  device and inode number.
- Holes are only looked for in a file that takes at least 512 bytes less than its size, and they're
  exactly those that Linux reports. Any other file is counted as full, and so is one whose holes
  can't be mapped.
- One more file, or one more name for a file, never lowers any method's data. That one more source
  never does is only tested.
- A source's name adds as much to the high overhead as any other name, and nothing to the low.
  Telling which names are sources is only tested.
- The high overhead has room for the values of each copy's extended attributes, and for the lists
  that it inherits from the `--to` folder. That it's enough for a real disk, with or without them,
  is only tested.

### Answers
- Each method that you ask about is judged on the same files and the same destination. What you type
  replaces what `--to` read, and the file system's limits in the table above always apply.
- A method gets "no" exactly when one of these holds:
  - Its data and the low end of its overhead are more than the free space.
  - A file is above the size limit, whatever the total.
  - It makes more files than there's room for. A file whose hard links are kept counts as one,
    however many names it has, except on tmpfs, where files are counted as above.
  - It needs hard links or symbolic links, and the disk has none. That a source that's a link is
    found as one is only tested.
  - A name can't be stored.
- Otherwise it gets "yes" if its data and the high end of its overhead fit, nothing was reported
  unreadable, and `--to` didn't leave the file system unknown. Anything else is "unsure".
- A name can't be stored exactly when one of the six reasons above applies, and it's given the first.
  So with a "yes", no two sources have one name, and on fat32 or exfat no two names that are copied
  into one folder are the same in upper case. Adding up the size of attributes is only tested.
- With `--to` and neither `--free` nor `--fs`, a "yes" is within the space that Linux gave as
  available, on a disk that isn't read-only and was taken for a known file system. Reading its type,
  block size, free inodes and default list is only tested.
- There's no forecast if Linux says that the `--to` folder is read-only, or that you may not make
  files in it. That there's none for a folder inside a source is only tested.
- With good options, the exit code is that of the best answer, or 2 if there's no forecast or the
  report was lost.

### What can't be read
- If one of several sources is missing, or Linux says that you may not read it, or it's a folder that
  can't be opened, there's no report and the exit code is 2. A file isn't opened for this check, so
  one that fails only then still gets a report. That there's no report for a source with no name, or
  that can't be entered or listed, or whose attributes can't be read, is only tested.
- If Linux refuses to give a file's size or its attributes, the answer isn't "yes". That the same
  goes for a folder that can't be read, or that changes while the walk is inside it, is only tested.
  A "yes" doesn't mean that you may read each file's contents.

### Lists
- A file's growth is its data there, less the space that it takes here. No method makes it grow more
  than plain does.
- "Swelling" has the files that grow most, and "Above the size limit" the largest that are over it.
  Both put the highest first, with ties by path. "Can't be stored" has the first such names, in byte
  order of path.

### Your files
- The Stet code only reads files, and runs no other program. That leaves out the C files.

## What's checked as it runs
- Each file's regions are checked for order and bounds.
- A file has to have the same device, inode number and size before and after it's mapped.
- The limits in package.stet deny writes, though not to the C files.

## What's only tested
- The walk, the options and the text of the report are tested on random real trees. A model checks
  that each file is found once, and checks the data, verdicts, lists and exit codes. Another model
  judges trees with awkward names, links, pipes, sockets and attributes. Both also try several
  sources, in any order, that share hard links or hold each other.
- Holes are mapped by a short C file (src/holes.c). It runs inside the program with no sandbox,
  so the proofs assume that it behaves. At each of its opens, stats and seeks, a test makes the call
  fail, and resizes, replaces or removes the file.
- Attributes are listed by another such file (src/attributes.c). A test makes each of its calls
  fail, and tries it on links and on very long paths.
- The destination's disk is read by a third (src/disks.c). A test makes each of its calls
  fail, and makes a disk look read-only. Whether you may write in a folder is compared with a real
  `cp`, for each of its owner's modes.
- Whether the `--to` folder is inside a source is compared with `find`, for random folders and links
  in many spellings.
- To see that the C files leave the tree and the destination unchanged, a test compares both, with
  their attributes, before and after. It also watches for any file that's opened for writing.
- The range of overhead is an estimate. Real copies by `cp` on ext4, and ext4 images with blocks
  of 1, 4 and 64 KiB, land inside it, with and without attributes. So do copies into folders with
  default lists. Other file systems aren't tested, and nor is rsync.

## Which file systems were really tried
- On ext4, the tests use `--to` on a mounted disk, and make real copies and images, with and without
  `--fs ext4`. Images with 1 KiB blocks refuse the same attributes as the forecast does, on each
  side of the limit.
- On tmpfs, they only use `--to` on a mounted one. They do the same for devtmpfs and proc, which are
  unknown.
- xfs, btrfs, fat32 and exfat were never tried. Their rules are only tested against a model and a
  made-up list of mounts. Nor was a real read-only mount tried.

## Speed
A million sparse files took 9 seconds and under 20 MB. A 400 GiB file in two million pieces took 2
seconds and 120 MB. A million clashing names in one folder took 10 seconds and 175 MB for exfat.
100,000 files, each named as a source, took 3 seconds and under 100 MB. Very deep trees are slow:
12,000 levels took 111 seconds.

## Working on it
A change has to pass `stet prove --thorough` and `stet test --thorough --scripts`. NOTES.md has the
rules that must always hold, and the finer ones that aren't given here.

In src/, main.stet reads the options, and survey.stet walks the sources. It hands what it finds to
forecast.stet, which keeps a plan (plans.stet) for each method, and report.stet writes the result.

The scripts in test/ run the built program through test/harness.py. They need python3, a C compiler,
findmnt, setpriv and a file system with holes. test/real_copies.py also needs mke2fs. It,
test/attributes.py and test/reports.py skip themselves off ext4.
