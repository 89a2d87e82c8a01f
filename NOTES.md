# Notes

## Open questions about the spec
- **Which "file limits"?** Taken as two: the largest size of one file, and the number of files.
- **Which copying methods?** Taken as four: holes are kept or filled, and hard links are kept or
  split into separate files.
- **Does a plan fit if only the low end of the overhead does?** It's called "unsure", not "fits".
- **Is space that's reserved but never written (fallocate) a hole?** Linux says so, but `cp` may
  write it out as zeros. The forecast takes the safer side, and allows for that. It doesn't know
  where that space lies, so the high overhead has a destination block for each reserved source
  block, up to the size of the holes. With larger blocks, that's far too much for space that's in
  one piece.
- **Should a file that's written to while it's mapped be counted as full?** It isn't, if it ends up
  with the same device, inode number and size, or a running virtual machine's disk would be counted
  as full at random. So the forecast may miss data that's written during the run.
- **How still must the tree be for a "yes"?** A folder whose names change while the walk is inside
  it counts as unreadable, since a renamed file looks just like a removed one. A change before or
  after that doesn't, or a home folder that's in use would never fit. So a file is missed, with no
  warning, if it's moved from a folder that the walk hasn't reached to one that it has finished.
- **Should the overhead cover ext2 and ext3?** It doesn't. They can need an index block for each region, so a
  file with 4 KiB of data in every 4 MiB took 8.2 MB, against a forecast of at most 4.2 MB. Allowing
  for that would double the high end for such files on every disk.

## Rules that must always hold
1. If I'm told that a copy fits, its data and the high end of its overhead are within my free
   space, and its files are within my limits.
2. Every destination block that holds some of my data is counted, and counted once, however many
   regions touch it.
3. A file above the destination's size limit fails every plan, however little space it takes.
4. A file whose holes can't be mapped is counted as full.
5. A file with several names is counted once if the copy keeps hard links, and once for each name
   if it doesn't.
6. I'm never told that a tree fits if part of it couldn't be seen.
7. Asking changes none of my files, nor their attributes.
8. If I'm told that a copy to ext4 fits, it fits with its extended attributes too.
9. I'm never told that a tree with a symbolic link fits on a disk that I said has none.

## Other rules
- A file that takes at least its own size at the source is counted as full, since `cp` and `tar`
  don't look for holes in it. Space that's reserved in a sparser file goes in the high overhead.
- Zeros that were written are data. A copy that turns them into holes may need less than forecast.
- The overhead covers names, inodes, folders, symbolic links and lists of blocks. It leaves out
  compression, clones and mirroring at the destination.
- The high overhead allows for extended attributes, access control lists included, once for each
  copy, under every method. They're free if they fit in the 88 bytes that a 256-byte ext4 inode has
  for them. Otherwise they take a block, or blocks for each value if they pass one block or 4 KiB.
- A name whose attributes can't be read counts as unreadable, and its data still counts. A folder
  that can't be listed either counts twice. A disk that doesn't support attributes has none.
- The size limit applies to a file's length, holes included. A file exactly at the limit passes.
- `--max-files` counts folders and links as well, including the source itself.
- Hard links outside the tree don't count. A file with several names is listed under the first.
- The source may be one file. If it's a symbolic link it's followed, but no link below it is.
  Other disks that are mounted in the tree are included.
- With `--no-holes`, every method fills holes. With `--no-hard-links`, a method that keeps links
  fails if the tree has any.
- With `--no-symlinks`, every method fails if there's a symbolic link below the source, even a
  dangling one. The figures and lists are the same as without it.
- A "no" gives the first reason that applies: a file that's too large, hard links, symbolic links,
  too many files, and then space.
- A file that's replaced, resized or removed while it's being mapped is counted as full, at the size
  that it had when the walk met it. One that's removed before it's examined is left out. If
  that changes a folder that the walk is inside, the answer is "unsure" at best.
- Listing a folder may set its access time, as `ls` does. No regular file's times change.
- Each name that can't be read or mapped gets a line on standard error. Paths start at the source,
  which is shown as ".", and are cut short there after 1,000 bytes.
- Swelling is a file's data there, less the space that it takes here. It's ranked for `--method`,
  or else for plain, which needs the most. Ties go by path.
