# Notes

## Open questions about the spec
None.

## Rules that must always hold
1. If I'm told that a copy fits, its data and the high end of its overhead are within my free
   space, and its files are within my limits. On ext4 it fits with its extended attributes too, and
   with `--to` there's room for the access control lists that it inherits there.
2. Every destination block that holds some of my data is counted, and counted once, however many
   regions touch it.
3. A file above the destination's size limit fails every plan, however little space it takes.
4. A file whose holes can't be mapped is counted as full.
5. A file with several names is counted once if the copy keeps hard links, and once for each name
   if it doesn't.
6. I'm never told that a tree fits if part of it couldn't be seen. If a source that I named can't be
   read, I get no forecast for the rest.
7. Asking changes none of my files, nor their attributes, and writes nothing at the destination.
8. I'm never told that a tree fits on a file system that can't store one of its names, or would take
   two of them for one, apart from the cases that README.md gives as limits. No symbolic link ever
   fits on a disk that has none, even if it's a source.
9. With `--to` alone, I'm never told "yes" for more than that disk has free, or for a file system
   that the program doesn't know.
10. I get no forecast for a `--to` folder that I may not write in, or that's inside a source.
11. Naming one more source never lowers any method's data.

## Other rules
These are the ones that neither SPEC.md nor README.md gives.

### Space
- Space that's reserved but never written (fallocate) in a sparse file goes in the high overhead,
  since `cp` may write it out as zeros. That allows a destination block for each reserved source
  block, up to the size of the holes.
- Attributes, access control lists included, count in the high overhead under every method. They're
  free if they fit in the 88 bytes that an ext4 inode has for them, and otherwise take a block. Past
  one block or 4 KiB, each value takes blocks of its own and a 1,024-byte inode, even on ext4.
- The default list of the `--to` folder counts at the size that Linux gives for it, on top of any
  list that a file already has, and whatever `--fs` says. On tmpfs it doesn't count toward the
  number of files, though a file's own lists do.
- Hard links outside the sources don't count. Nor does a lone source's own name.

### The destination and the answers
- The size limit applies to a file's length, holes included. A file exactly at the limit passes.
  ext4's limit goes by the block size that's shown, even if that was typed.
- A "no" gives the first reason that applies: a file that's too large, hard links, symbolic links,
  another name that can't be stored, too many files, and then space.
- A name that can't be stored, even a dangling link, still counts in the figures. One that's refused
  for an earlier reason still makes the others in its clash count.
- A file system is also unknown if Linux doesn't say what it's mounted as. An unknown one has no
  limits of its own, and its inodes are taken to need space. "The file system is unknown" only
  replaces a "yes", so any other "unsure" keeps its own reason.
- I needn't be allowed to list the `--to` folder. It may be where a source that's a link leads,
  unless that link is followed.

### Sources
- The order in which I type them doesn't change the report.
- With a slash at the end, a source has to lead to a folder.
- A source that's typed twice, apart from slashes at the end, counts once, as it does for `cp`. But
  `link` and `link/` are two sources with one name, with the link listed first. Two with one name
  both count in full, and one that's inside another counts again.
- Anything unreadable below a source, or a change to one during the walk, still gets a report. If
  more than one source can't be read or has no name, only the first that's found is named.

### What can't be read, or changes
- A name whose attributes can't be read counts as unreadable, and its data still counts. A folder
  that can't be listed either counts twice. A disk that doesn't support attributes has none.
- A name that can't be examined counts as unreadable, and isn't judged.
- A folder whose names change while the walk is inside it counts as unreadable. A change before or
  after that doesn't. A file that's removed before it's examined is left out.
- A file that's replaced, resized or removed while it's being mapped is counted as full, at the size
  that it had when the walk met it. One that's only written to isn't.
- Listing a folder may set its access time, as `ls` does. No regular file's times change.

### Output
- A file with several names is listed under the first, going by each part of its path in turn.
- "Can't be stored" goes by the paths' own bytes even if they aren't UTF-8, and a lone source sorts
  as ".".
- Each name that can't be read or mapped gets a line on standard error. Paths are cut short there
  after 1,000 bytes.
