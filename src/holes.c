// The C side of holes.stet. It runs in the program's own process, outside its limits, so it must
// only ever open files to read them.
// cc:
#include "stet.h"
#include <errno.h>
#include <fcntl.h>
#include <string.h>
#include <sys/stat.h>
#include <unistd.h>

// O_NONBLOCK, so that a pipe that has just taken the file's name can't hang the open.
static const int read_flags = O_RDONLY | O_NONBLOCK | O_NOCTTY | O_CLOEXEC;

static char *c_string(Bytes bytes) {
  return memcpy(stet_allocate(bytes.size + 1), bytes.data, bytes.size);
}

// Opens one name at a time, so that no link is followed and the path may be longer than PATH_MAX.
// Returns -1 and sets errno if it fails.
static int open_below(const char *source, Bytes below) {
  if (below.size == 0) return open(source, read_flags);

  char *rest = c_string(below);
  int fd = open(source, O_PATH | O_DIRECTORY | O_CLOEXEC);
  while (fd >= 0 && rest) {
    const char *name = strsep(&rest, "/");
    int flags = rest ? O_PATH | O_DIRECTORY | O_CLOEXEC : read_flags;
    int next = openat(fd, name, flags | O_NOFOLLOW);
    int cause = errno;
    close(fd);
    errno = cause;
    fd = next;
  }

  return fd;
}

static bool is_same_file(int fd, int64_t inode, int64_t size) {
  struct stat now;
  return fstat(fd, &now) == 0 && S_ISREG(now.st_mode) && now.st_ino == (uint64_t)inode &&
         now.st_size == size;
}

// Returns what went wrong, or NULL if the list is complete.
static const char *list_regions(int fd, int64_t inode, int64_t size, RegionList *regions) {
  const char *changed = "it changed while it was being examined";
  if (!is_same_file(fd, inode, size)) return changed;

  for (off_t at = 0; at < size;) {
    off_t start = lseek(fd, at, SEEK_DATA);
    if (start == -1 && errno == ENXIO) break;  // The rest is a hole.
    if (start == -1) return strerror(errno);

    off_t end = lseek(fd, start, SEEK_HOLE);
    if (end == -1) return strerror(errno);
    if (start < at || end <= start) return "the system gave impossible regions";

    stet_push(regions, (Region){.start = start, .end = end});
    at = end;
  }

  return is_same_file(fd, inode, size) ? NULL : changed;
}

static StetOutcome holes_data_regions(Bytes source, Bytes below, int64_t inode, int64_t size,
                                      StetOutcome ok(RegionList result)) {
  int fd = open_below(c_string(source), below);
  if (fd < 0) return stet_fail("%s", strerror(errno));

  RegionList regions = {0};
  const char *problem = list_regions(fd, inode, size, &regions);
  close(fd);
  return problem ? stet_fail("%s", problem) : ok(regions);
}
