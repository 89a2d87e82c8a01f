// The C side of holes.stet. It runs in the program's own process, outside its limits, so it must
// only ever open files to read them.
// files: src/places.h
// cc: -Isrc
#include "stet.h"
#include "places.h"
#include <errno.h>
#include <fcntl.h>
#include <string.h>
#include <sys/stat.h>
#include <unistd.h>

// O_NONBLOCK, so that a pipe that has just taken the file's name can't hang the open.
static const int read_flags = O_RDONLY | O_NONBLOCK | O_NOCTTY | O_CLOEXEC | O_NOFOLLOW;

static bool is_same_file(const struct stat *now, Seen seen) {
  return S_ISREG(now->st_mode) && now->st_dev == (uint64_t)seen.device &&
         now->st_ino == (uint64_t)seen.inode && now->st_size == seen.size;
}

// Returns what went wrong, or NULL if the list is complete.
static const char *list_regions(int fd, Place place, Seen seen, RegionList *regions) {
  const char *changed = "it changed while it was being examined";
  struct stat now;
  if (fstat(fd, &now) != 0 || !is_same_file(&now, seen)) return changed;

  for (off_t at = 0; at < seen.size;) {
    off_t start = lseek(fd, at, SEEK_DATA);
    if (start == -1 && errno == ENXIO) break;  // The rest is a hole.
    if (start == -1) return strerror(errno);

    off_t end = lseek(fd, start, SEEK_HOLE);
    if (end == -1) return strerror(errno);
    if (start < at || end <= start) return "the system gave impossible regions";

    stet_push(regions, (Region){.start = start, .end = end});
    at = end;
  }

  // This goes by name, since `fd` would still be the old file if another had replaced it.
  if (fstatat(place.folder, place.name, &now, AT_SYMLINK_NOFOLLOW) != 0) return changed;
  return is_same_file(&now, seen) ? NULL : changed;
}

static StetOutcome holes_data_regions(Bytes source, Bytes below, Seen seen,
                                      StetOutcome ok(RegionList result)) {
  Place place = find_below(c_string(source), below);
  if (place.folder == -1) return stet_fail("%s", strerror(errno));

  RegionList regions = {0};
  int fd = openat(place.folder, place.name, read_flags);
  const char *problem = fd == -1 ? strerror(errno) : list_regions(fd, place, seen, &regions);
  if (fd != -1) close(fd);
  if (place.folder != AT_FDCWD) close(place.folder);
  return problem ? stet_fail("%s", problem) : ok(regions);
}
