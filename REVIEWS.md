# Reviews

## 2027-01-06, at 5a574ec
Tried on ext4 and tmpfs, as root, against GNU cp 9.1:
- 300 random sets of sources, with holes, hard links and attributes, each really copied in all four
  ways. Every copy landed inside its range, and one more source never lowered the data.
- Sources that are repeated, nested, missing, links, pipes or oddly named, and odd sizes in options.
- Sources that are renamed, replaced or cut short during the walk, and the program piped into itself.
- 40,000 folders as sources (3 s), 3.2 million names (7 s) and a tree 3,000 deep (15 s).

Nothing panicked. Not tried: rsync, an ordinary user's permissions, or a real XFS, Btrfs or FAT.

### Bugs, worst first
Each is a "yes" for a copy that fails, and each needs an unusual input.

1. **Hard links that use up a tmpfs's inodes get "yes".**
   - Input: `snaps` has 320 folders, each with a hard link to the same 10,000 one-byte files, as
     backup snapshots do. Run `willitfit snaps --to T`, where T is a tmpfs with 3,084,956 free inodes.
   - Right: "no: it makes too many files" for every method, by rules 1 and 11 in NOTES.md. On tmpfs
     each hard link takes an inode, so this needs 3,200,321.
   - Got: "yes: 23.1 GiB to spare" for links and archive, and exit code 0.
   - That copy wasn't made, but a small one was. A folder with 1,000 names for one file gets "yes"
     with `--to T --max-files 10 --method archive`, and `cp -a` of it takes 1,001 of T's free inodes.
2. **A file with more hard links than ext4 allows gets "yes".**
   - Input: `big`, on a tmpfs, has 65,010 names for one file. Run
     `willitfit big --to E --method archive`, where E is on ext4.
   - Right: "no" for the methods that keep links, by rule 10. ext4 stops at 65,000 names for a file,
     and README.md doesn't give that as a limit.
   - Got: "yes: 78.9 GiB to spare", and exit code 0. `cp -a` says "Too many links", and leaves out
     ten names.
3. **One of several sources can't be opened, and there's still a forecast.**
   - Input: as root, `willitfit F photos --free 1G`, where F is a write-only file in sysfs, such as a
     bus's `uevent`. It was only seen with such a file. A write-only one in procfs is refused.
   - Right: no report and exit code 2, by rule 12. `cp` says "cannot open … for reading".
   - Got: "can't map its holes: Permission denied", then a report with "yes", and exit code 0.

### For the owner to decide
These follow README.md, NOTES.md or a ticket, but could hurt a user.
- **A source that's a symbolic link is followed, though `cp -a` copies the link.** A `*` now makes
  that easy to meet. `photos link --fs exfat --free 10G` gets "yes" four times, though exFAT can't
  hold the link. 1,000 links with long targets, to empty files, get "yes" for `--fs ext4 --free 1M`,
  and `cp -a` takes 4 MiB. A dangling link gets exit code 2.
- **A folder that's named before the folder that holds it isn't copied twice.** `a/b a` gets "yes",
  as `a a/b` does. But `cp -a a/b a DEST` fails with "will not create hard link", and leaves out
  DEST/a/b. So does `cp -r`.
- **What's already at the destination isn't looked at.** `photos notes --to DEST` gets "yes" with no
  warning, and `cp -a` then overwrites a different DEST/photos/a.
- **A full destination folder can grow by two blocks,** where README.md said one. Two small files,
  one with a 120-byte name, get "yes" for `--fs ext4 --free 10K`. Copied into a folder whose one
  block is full, they take 16 KiB.
- **A file that can't be read gets "yes" if it's the lone source, or below a source.** A lone
  write-only file in procfs gets no warning at all.
- **A file that's moved between sources during the run can be missed.** Moving 50 MiB from the last
  source to the first gave "0 B" and "yes", with no warning.
- **"Same name" refuses some copies that work.** `a ./a` gets "no", though `cp -a` copies it once
  and succeeds. So does `2025/photos 2026/photos` with no file in common, which is NOTES.md's open
  question.
- **A disk's settings aren't judged.** Each of these got "yes", and was then put in a real image:
  - 2,000 one-byte files with short labels, for 10 MiB on ext4, take 125 MiB with `bigalloc` and
    64 KiB clusters, and 15.6 MiB with 128-byte inodes.
  - A link with a 2,000-byte target can't be stored on ext4 with 1 KiB blocks.
  - A file in 1,000 scattered pieces, for 5 MiB, takes 7.8 MiB on ext2.

## 2027-01-06, a second review, at 7d08332
The code is the same, so the bugs above still stand. Tried on ext4 and tmpfs, against GNU cp:
- Destinations that aren't fresh: a default access control list, scattered free space, a folder
  inside the source, and one that may not be written.
- 400 random files with space that's reserved, punched out, zeroed or written through mmap, each
  really copied in all four ways. None took more than its forecast, though some took less.
- File permissions, as root without the capabilities that override them. A folder that can't be
  listed or entered gave exit code 2 as a source, and "unsure" below one.
- All 1,450 pairs of a letter and its upper case that glibc knows. Each was a case clash on exfat.
- Control characters and bytes that aren't UTF-8 in sources and `--to`, `link/..`, 3,000-byte
  sources, sizes and times at the ends of 64 bits, and 1,450 sources with 20 open files allowed.

Nothing panicked. Still not tried: rsync, another user, or a real XFS, Btrfs or FAT.

### Bugs, worst first
1. **A destination folder with a default access control list can double the need.**
   - Input: `docs` has 5,000 one-byte files, each with a different 32-byte `user.md5` attribute.
     `shared` is an empty ext4 folder whose default list has one more group, as from
     `setfacl -d -m g:users:rwx shared`. Run `willitfit docs --to shared --free 25M`.
   - Right: not "yes" for archive, by rule 8. `cp -a docs shared` takes 39.1 MiB, both by `du` and
     by the fall in free space. Into an ordinary folder on the same disk it takes 19.6 MiB.
   - Got: "yes: 4.4 MiB to spare", and exit code 0. With `--to` alone, the data and high overhead
     are the same, 20.6 MiB.
2. **A close fit on an ext4 disk whose free space is scattered gets "yes", and runs out of room.**
   - Input: make a 64 MiB image with `mke2fs -t ext4 -b 4096 -I 256 -m0 -N 20000`. With debugfs,
     write 14,013 one-block files and remove a random half, which leaves 28,831,744 bytes. `pics` has
     426 files of 64 KiB. Run `willitfit pics --fs ext4 --free 28831744 --method archive`.
   - Right: "unsure", since it depends on the overhead, which NOTES.md says covers lists of blocks.
     README.md only warns of scattered data on ext2 and ext3.
   - Got: "yes: 750.2 KiB to spare", with at most 141.8 KiB of overhead. Writing the files filled
     the image, and 12 of the writes failed. With as much free space unscattered, they all fit.
   - They were written by debugfs, and not by Linux, since nothing could be mounted.
3. **A folder with more names than ext4 can index gets "yes".**
   - Input: `wide`, on a tmpfs, has 2.4 million 255-byte names, as 50,000 hard links to each of 48
     empty files. Run `willitfit wide --to E --method archive`, where E is on ext4.
   - Right: not "yes", by rule 10. README.md gives a limit on a folder's entries only for FAT32.
   - Got: "yes: 76.6 GiB to spare". After about 1.5 million names, `cp -a` says "No space left on
     device", with 79 GiB still free.
4. **Attributes use up a tmpfs's inodes, and still get "yes".** This is like bug 1 of the first
   review, but needs no hard links.
   - Input: `xa` has 1,000 empty files, each with a 3,000-byte attribute. Run
     `willitfit xa --to T --max-files 1500 --method archive`, where T is on a tmpfs.
   - Right: not "yes", by rule 1. `cp -a` takes 3,976 of T's free inodes.
   - Got: "yes: 23.5 GiB to spare", and exit code 0. `--max-files` stands in for a small tmpfs,
     so this copy was measured, and not seen to fail.
5. **Many names get "no" for a tmpfs that has room.**
   - Input: `empties` has 50,000 empty files with 40-byte names. Run
     `willitfit empties --to T --free 1M --method archive`.
   - Right: "yes" or "unsure". `cp -a` takes none of T's free space.
   - Got: a low overhead of 2.3 MiB, "no: 1.3 MiB short", and exit code 1.

### For the owner to decide
These follow README.md, NOTES.md or a ticket, or are outside them, but could hurt a user.
- **A `--to` folder that I may not write in gets "yes",** with no warning, and `cp` copies nothing.
- **A `--to` folder inside the source gets "yes".** `cp -a home home/backup` fails with "cannot copy
  a directory into itself".
- **A lone source's bad name gets "yes",** as in `12:30.txt --fs fat32 --free 1G`. So the answer for
  `*.txt` depends on whether it matches one file or two.
- **Paths of over 4,096 bytes get "yes" for `cp -a`, which can't copy them.** With 45 nested folders
  of 100-byte names, it says "File name too long" and leaves out the last five. Very deep trees are
  slow too: 12,000 levels took 111 s, where `du` took 0.1 s.
- **Written zeros in a sparse file get a firm "no", though plain `cp -a` drops them.** A 1 GiB image
  that starts with 200 MiB of zeros is "100.0 MiB short" for `--fs ext4 --free 100M`, and its copy
  takes no blocks.
- **"Large attributes" refuses some files that are already on ext4.** One had a 37-byte and a
  4,000-byte attribute, and another an access control list of 502 users. Each got "no" for its own
  disk, and `cp` copied it there whole.
- **A file that gives its size as 0 is believed.** `/proc/kallsyms --free 8K` gets "yes", with no
  warning, and `cp -r` writes 4.8 MiB.
