// The C side of disks.stet. It runs in the program's own process, outside its limits, so it must
// only ever read.
// files: src/places.h
// cc: -Isrc
#include "stet.h"
#include "places.h"
#include <errno.h>
#include <fcntl.h>
#include <string.h>
#include <sys/stat.h>
#include <sys/statvfs.h>
#include <sys/xattr.h>
#include <unistd.h>

static U64OrNone mount_of(int fd) {
  struct statx found;
  if (statx(fd, "", AT_EMPTY_PATH, STATX_MNT_ID, &found) != 0) return (U64OrNone){0};
  return (U64OrNone){.is_some = found.stx_mask & STATX_MNT_ID, .value = found.stx_mnt_id};
}

static StetOutcome disks_figures(Bytes folder, StetOutcome ok(Figures result)) {
  // One open folder gives these answers, so they're about the same mount. With O_PATH it needn't be
  // one that the user may list.
  int fd = open(c_string(folder), O_PATH | O_DIRECTORY | O_CLOEXEC);
  if (fd == -1) return stet_fail("%s", strerror(errno));

  struct statvfs disk;
  struct stat found;
  int problem = fstatvfs(fd, &disk) == 0 && fstat(fd, &found) == 0 ? 0 : errno;
  U64OrNone mount = mount_of(fd);
  int denial = faccessat(fd, ".", W_OK | X_OK, AT_EACCESS) == 0 ? 0 : errno;
  close(fd);
  if (problem) return stet_fail("%s", strerror(problem));

  // This goes by path, since fgetxattr refuses O_PATH.
  ssize_t list_bytes = getxattr(c_string(folder), "system.posix_acl_default", NULL, 0);
  if (list_bytes == -1 && errno != ENODATA && errno != ENOTSUP) {
    return stet_fail("can't read its default access control list: %s", strerror(errno));
  }

  return ok((Figures){
      .device = found.st_dev,
      .inode = found.st_ino,
      .block_size = disk.f_frsize,
      .available_blocks = disk.f_bavail,
      .inodes = disk.f_files,
      .free_inodes = disk.f_favail,
      .is_read_only = disk.f_flag & ST_RDONLY,
      .write_denial = {.is_some = denial != 0, .value = stet_string(strerror(denial))},
      .mount = mount,
      .default_acl_bytes = {.is_some = list_bytes != -1, .value = list_bytes},
  });
}
