# Notes

## Open questions about the spec
None.

## Rules that must always hold
1. If I'm told that a copy fits, its data and the high end of its overhead are within my free
   space, and its files are within my limits.
2. Every destination block that holds some of my data is counted, and counted once, however many
   regions touch it.
3. A file above the destination's size limit fails every plan, however little space it takes.
4. A file whose holes can't be mapped is counted as full.
5. A file with several names is counted once if the copy keeps hard links, and once for each name
   if it doesn't.
6. I'm never told that a tree fits if part of it couldn't be seen.
7. Asking changes none of my files, nor their attributes, and writes nothing at the destination.
8. If I'm told that a copy to ext4 fits, it fits with its extended attributes too.
9. I'm never told that a symbolic link fits on a disk that has none, even if it's a source.
10. I'm never told that a tree fits on a file system that can't store one of its names, or would
    take two of them for one, apart from the cases that README.md gives as limits.
11. With `--to` alone, I'm never told "yes" for more than that disk has free, or for a file system
    that the program doesn't know.
12. If a source that I named can't be read, I get no forecast for the rest.
13. Naming one more source never lowers any method's data.
14. With `--to`, a "yes" has room for the access control lists that the copy inherits there.
15. I get no forecast for a `--to` folder that I may not write in, or that's inside a source.

## Other rules
- The destination has two file limits: the largest size of one file, and the number of files.
- There are four methods: holes are kept or filled, and hard links are kept or split into separate
  files.
- A plan that only fits with the low end of its overhead is "unsure".
- A file that takes at least its own size at the source is counted as full, since `cp` and `tar`
  don't look for holes in it.
- Space that's reserved but never written (fallocate) in a sparser file goes in the high overhead,
  since `cp` may write it out as zeros. That allows a destination block for each reserved source
  block, up to the size of the holes.
- Zeros that were written are data. A copy that turns them into holes may need less than forecast.
- The overhead covers names, inodes, folders, symbolic links and lists of blocks. It leaves out
  compression, clones and mirroring at the destination, and the index blocks of ext2 and ext3.
- The high overhead allows for extended attributes, access control lists included, once for each
  copy, under every method. They're free if they fit in the 88 bytes that a 256-byte ext4 inode has
  for them. Otherwise they take a block, or blocks for each value if they pass one block or 4 KiB.
- The default list of the `--to` folder counts at the size that Linux gives for it, on top of any
  list that a file already has, and whatever `--fs` says.
- ext4 is taken to have `ea_inode` off, so it can't store attributes that pass one block or 4 KiB.
  They still count as above, with 1,024 bytes for each value's inode. Elsewhere only their space is
  judged.
- A name whose attributes can't be read counts as unreadable, and its data still counts. A folder
  that can't be listed either counts twice. A disk that doesn't support attributes has none.
- The size limit applies to a file's length, holes included. A file exactly at the limit passes.
- `--max-files` counts folders and links as well, including each source itself.
- On tmpfs, a file's own access control lists count toward the number of files like any other
  attribute. Those that it inherits there aren't copied, so they don't.
- Hard links are matched across all the sources, and those outside them don't count. A file with
  several names is listed under the first, going by each part of its path in turn.
- A source may be a file or a symbolic link. With a slash at the end, it has to lead to a folder.
  Other disks that are mounted in the tree are included.
- With several sources, each one's name adds to the high overhead and not the low, and is judged
  like any other name in one folder. A lone source's name is neither counted nor judged.
- Two sources with one name get "no" on every disk, even if they have no file in common. Both count
  in full.
- The order in which I type the sources doesn't change the report.
- A source that's typed twice, apart from slashes at the end, counts once, as it does for `cp`. If
  it's spelled two ways, like `a` and `./a`, that's two sources with one name, and so are `link` and
  `link/`, with the link listed first. A source that's inside another is copied again, so it counts
  again.
- One of several sources can't be read if it's missing, if it's a file that I may not read or a
  folder that I can't list or enter, or if its own attributes can't be read. Anything unreadable
  below it, or a change to it during the walk, still gets a report.
- If more than one source can't be read or has no name, only the first that's found is named.
- With `--no-holes`, every method fills holes. With `--no-hard-links`, a method that keeps links
  fails if the tree has any.
- On a disk without symbolic links, every method fails if a source is one or holds one, even a
  dangling one. Each is listed under "Can't be stored", and still counts in the figures.
- A "no" gives the first reason that applies: a file that's too large, hard links, symbolic links,
  another name that can't be stored, too many files, and then space.
- "The file system is unknown" only replaces a "yes". Any other "unsure" keeps its own reason. An
  unknown file system has no limits of its own, and its inodes are taken to need space.
- `--fs` replaces the type that `--to` read, along with that type's limits. ext4's largest file goes
  by the block size that's shown, even if that was typed.
- The folder of `--to` is checked even if every figure is typed. I needn't be allowed to list it. If
  Linux doesn't say what it's mounted as, its file system is unknown.
- A source that's a link holds nothing unless it's followed, so `--to` may be where it leads.
- A name that's refused for an earlier reason still makes the others in its clash count. One that
  can't be examined isn't judged, and counts as unreadable.
- "Can't be stored" is in the order of the paths' own bytes, even if they aren't UTF-8. A lone
  source sorts as ".".
- A file that's written to while it's mapped isn't counted as full, so long as it keeps its device,
  inode number and size.
- A folder whose names change while the walk is inside it counts as unreadable. A change before or
  after that doesn't.
- A file that's replaced, resized or removed while it's being mapped is counted as full, at the size
  that it had when the walk met it. One that's removed before it's examined is left out. If
  that changes a folder that the walk is inside, the answer is "unsure" at best.
- Listing a folder may set its access time, as `ls` does. No regular file's times change.
- Each name that can't be read or mapped gets a line on standard error. Paths are cut short there
  after 1,000 bytes.
- Paths start below a lone source, which is shown as ".". With several, each path begins with its
  source as it was typed, less any slashes at the end.
- Swelling is a file's data there, less the space that it takes here. It's ranked for `--method`,
  or else for plain, which needs the most. Ties go by path.
