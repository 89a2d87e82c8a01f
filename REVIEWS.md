# Reviews

## 2027-01-06, at 5a574ec
Tried on ext4 and tmpfs, as root, against GNU cp 9.1:
- 300 random sets of sources, with holes, hard links and attributes, each really copied in all four
  ways. Every copy landed inside its range, and one more source never lowered the data.
- Sources that are repeated, nested, missing, links, pipes or oddly named, and odd sizes in options.
- Sources that are renamed, replaced or cut short during the walk, and the program piped into itself.
- 40,000 folders as sources (3 s), 3.2 million names (7 s) and a tree 3,000 deep (15 s).

Nothing panicked. Not tried: rsync, an ordinary user's permissions, or a real XFS, Btrfs or FAT.

### Bugs, worst first
Each is a "yes" for a copy that fails, and each needs an unusual input.

1. **Hard links that use up a tmpfs's inodes get "yes".**
   - Input: `snaps` has 320 folders, each with a hard link to the same 10,000 one-byte files, as
     backup snapshots do. Run `willitfit snaps --to T`, where T is a tmpfs with 3,084,956 free inodes.
   - Right: "no: it makes too many files" for every method, by rules 1 and 11 in NOTES.md. On tmpfs
     each hard link takes an inode, so this needs 3,200,321.
   - Got: "yes: 23.1 GiB to spare" for links and archive, and exit code 0.
   - That copy wasn't made, but a small one was. A folder with 1,000 names for one file gets "yes"
     with `--to T --max-files 10 --method archive`, and `cp -a` of it takes 1,001 of T's free inodes.
2. **A file with more hard links than ext4 allows gets "yes".**
   - Input: `big`, on a tmpfs, has 65,010 names for one file. Run
     `willitfit big --to E --method archive`, where E is on ext4.
   - Right: "no" for the methods that keep links, by rule 10. ext4 stops at 65,000 names for a file,
     and README.md doesn't give that as a limit.
   - Got: "yes: 78.9 GiB to spare", and exit code 0. `cp -a` says "Too many links", and leaves out
     ten names.
3. **One of several sources can't be opened, and there's still a forecast.**
   - Input: as root, `willitfit F photos --free 1G`, where F is a write-only file in sysfs, such as a
     bus's `uevent`. It was only seen with such a file. A write-only one in procfs is refused.
   - Right: no report and exit code 2, by rule 12. `cp` says "cannot open … for reading".
   - Got: "can't map its holes: Permission denied", then a report with "yes", and exit code 0.

### For the owner to decide
These follow README.md, NOTES.md or a ticket, but could hurt a user.
- **A source that's a symbolic link is followed, though `cp -a` copies the link.** A `*` now makes
  that easy to meet. `photos link --fs exfat --free 10G` gets "yes" four times, though exFAT can't
  hold the link. 1,000 links with long targets, to empty files, get "yes" for `--fs ext4 --free 1M`,
  and `cp -a` takes 4 MiB. A dangling link gets exit code 2.
- **A folder that's named before the folder that holds it isn't copied twice.** `a/b a` gets "yes",
  as `a a/b` does. But `cp -a a/b a DEST` fails with "will not create hard link", and leaves out
  DEST/a/b. So does `cp -r`.
- **What's already at the destination isn't looked at.** `photos notes --to DEST` gets "yes" with no
  warning, and `cp -a` then overwrites a different DEST/photos/a.
- **A full destination folder can grow by two blocks,** where README.md said one. Two small files,
  one with a 120-byte name, get "yes" for `--fs ext4 --free 10K`. Copied into a folder whose one
  block is full, they take 16 KiB.
- **A file that can't be read gets "yes" if it's the lone source, or below a source.** A lone
  write-only file in procfs gets no warning at all.
- **A file that's moved between sources during the run can be missed.** Moving 50 MiB from the last
  source to the first gave "0 B" and "yes", with no warning.
- **"Same name" refuses some copies that work.** `a ./a` gets "no", though `cp -a` copies it once
  and succeeds. So does `2025/photos 2026/photos` with no file in common, which is NOTES.md's open
  question.
- **A disk's settings aren't judged.** Each of these got "yes", and was then put in a real image:
  - 2,000 one-byte files with short labels, for 10 MiB on ext4, take 125 MiB with `bigalloc` and
    64 KiB clusters, and 15.6 MiB with 128-byte inodes.
  - A link with a 2,000-byte target can't be stored on ext4 with 1 KiB blocks.
  - A file in 1,000 scattered pieces, for 5 MiB, takes 7.8 MiB on ext2.
