# Notes

## Open questions about the spec
- **Which "file limits"?** Taken as two: the largest size of one file, and the number of files.
- **Which copying methods?** Taken as four: holes are kept or filled, and hard links are kept or
  split into separate files.
- **Does a plan fit if only the low end of the overhead does?** It's called "unsure", not "fits".
- **Is space that's reserved but never written (fallocate) a hole?** Linux says so, but `cp` may
  write it out as zeros. The forecast takes the safer side, and allows for that.

## Rules that must always hold
1. If I'm told that a copy fits, its data and the high end of its overhead are within my free
   space, and its files are within my limits.
2. Every destination block that holds some of my data is counted, and counted once, however many
   regions touch it.
3. A file above the destination's size limit fails every plan, however little space it takes.
4. A file whose holes can't be mapped is counted as full.
5. A file with several names is counted once if the copy keeps hard links, and once for each name
   if it doesn't.
6. I'm never told that a tree fits if part of it couldn't be seen.
7. Asking changes none of my files.
