# Notes

## Open questions about the spec
None.

## Rules that must always hold
1. If I'm told that a copy fits, its data and the high end of its overhead are within my free
   space, and its files are within my limits.
2. Every destination block that holds some of my data is counted, and counted once, however many
   regions touch it.
3. A file above the destination's size limit fails every plan, however little space it takes.
4. A file whose holes can't be mapped is counted as full.
5. A file with several names is counted once if the copy keeps hard links, and once for each name
   if it doesn't.
6. I'm never told that a tree fits if part of it couldn't be seen.
7. Asking changes none of my files, nor their attributes.
8. If I'm told that a copy to ext4 fits, it fits with its extended attributes too.
9. I'm never told that a tree with a symbolic link fits on a disk that I said has none.

## Other rules
- The destination has two file limits: the largest size of one file, and the number of files.
- There are four methods: holes are kept or filled, and hard links are kept or split into separate
  files.
- A plan that only fits with the low end of its overhead is "unsure".
- A file that takes at least its own size at the source is counted as full, since `cp` and `tar`
  don't look for holes in it.
- Space that's reserved but never written (fallocate) in a sparser file goes in the high overhead,
  since `cp` may write it out as zeros. That allows a destination block for each reserved source
  block, up to the size of the holes.
- Zeros that were written are data. A copy that turns them into holes may need less than forecast.
- The overhead covers names, inodes, folders, symbolic links and lists of blocks. It leaves out
  compression, clones and mirroring at the destination, and the index blocks of ext2 and ext3.
- The high overhead allows for extended attributes, access control lists included, once for each
  copy, under every method. They're free if they fit in the 88 bytes that a 256-byte ext4 inode has
  for them. Otherwise they take a block, or blocks for each value if they pass one block or 4 KiB.
- Only the space for attributes is judged, and not whether the destination will accept them.
- A name whose attributes can't be read counts as unreadable, and its data still counts. A folder
  that can't be listed either counts twice. A disk that doesn't support attributes has none.
- The size limit applies to a file's length, holes included. A file exactly at the limit passes.
- `--max-files` counts folders and links as well, including the source itself.
- Hard links outside the tree don't count. A file with several names is listed under the first.
- The source may be one file. If it's a symbolic link it's followed, but no link below it is.
  Other disks that are mounted in the tree are included.
- With `--no-holes`, every method fills holes. With `--no-hard-links`, a method that keeps links
  fails if the tree has any.
- With `--no-symlinks`, every method fails if there's a symbolic link below the source, even a
  dangling one. The figures and lists are the same as without it.
- A "no" gives the first reason that applies: a file that's too large, hard links, symbolic links,
  too many files, and then space.
- A file that's written to while it's mapped isn't counted as full, so long as it keeps its device,
  inode number and size.
- A folder whose names change while the walk is inside it counts as unreadable. A change before or
  after that doesn't.
- A file that's replaced, resized or removed while it's being mapped is counted as full, at the size
  that it had when the walk met it. One that's removed before it's examined is left out. If
  that changes a folder that the walk is inside, the answer is "unsure" at best.
- Listing a folder may set its access time, as `ls` does. No regular file's times change.
- Each name that can't be read or mapped gets a line on standard error. Paths start at the source,
  which is shown as ".", and are cut short there after 1,000 bytes.
- Swelling is a file's data there, less the space that it takes here. It's ranked for `--method`,
  or else for plain, which needs the most. Ties go by path.
