// Finds a name in the source tree, for holes.c and attributes.c. Include it after stet.h.
#include <errno.h>
#include <fcntl.h>
#include <string.h>
#include <unistd.h>

static char *c_string(Bytes bytes) {
  return memcpy(stet_allocate(bytes.size + 1), bytes.data, bytes.size);
}

// A name in an open folder, or else the source's own path.
typedef struct {
  int folder;
  const char *name;
} Place;

// Opens one folder at a time, so that no link is followed and the path may be longer than PATH_MAX.
// If that fails, `folder` is -1 and errno is set.
static Place find_below(const char *source, Bytes below) {
  if (below.size == 0) return (Place){AT_FDCWD, source};

  char *rest = c_string(below);
  int folder = open(source, O_PATH | O_DIRECTORY | O_CLOEXEC);
  while (folder != -1 && strchr(rest, '/')) {
    int next = openat(folder, strsep(&rest, "/"), O_PATH | O_DIRECTORY | O_CLOEXEC | O_NOFOLLOW);
    int cause = errno;
    close(folder);
    errno = cause;
    folder = next;
  }

  return (Place){folder, rest};
}
