// The C side of attributes.stet. It runs in the program's own process, outside its limits, so it
// must only ever read. It opens nothing but folders.
// files: src/places.h
// cc: -Isrc
#include "stet.h"
#include "places.h"
#include <errno.h>
#include <linux/limits.h>
#include <stdio.h>
#include <string.h>
#include <sys/xattr.h>
#include <unistd.h>

// Returns an errno, or 0 if the list is complete.
static int list_at(const char *path, AttributeList *attributes) {
  // No list is longer than this, so one that grows can't outrun a size that was asked for first.
  char names[XATTR_LIST_MAX];
  ssize_t size = llistxattr(path, names, sizeof names);
  if (size == -1) return errno == ENOTSUP ? 0 : errno;

  for (char *name = names; name < names + size; name += strlen(name) + 1) {
    ssize_t value_bytes = lgetxattr(path, name, NULL, 0);
    if (value_bytes == -1 && errno == ENODATA) continue;  // It has just been removed.
    if (value_bytes == -1) return errno;

    stet_push(attributes, (Attribute){stet_bytes(name, strlen(name)), value_bytes});
  }

  return 0;
}

static int list_below(const char *source, Bytes below, AttributeList *attributes) {
  if (below.size == 0) return list_at(source, attributes);

  char path[PATH_MAX];
  if (snprintf(path, sizeof path, "%s/%s", source, c_string(below)) < PATH_MAX) {
    return list_at(path, attributes);
  }

  // These calls only take a path, so one that's too long has to start at an open folder.
  Place place = find_below(source, below);
  if (place.folder == -1) return errno;

  snprintf(path, sizeof path, "/proc/self/fd/%d/%s", place.folder, place.name);
  int problem = list_at(path, attributes);
  close(place.folder);
  return problem;
}

static StetOutcome attributes_list(Bytes source, Bytes below,
                                   StetOutcome ok(AttributeList result)) {
  AttributeList attributes = {0};
  int problem = list_below(c_string(source), below, &attributes);
  return problem ? stet_fail("%s", strerror(problem)) : ok(attributes);
}
