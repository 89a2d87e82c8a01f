// Loaded into the built program by some of the scripts, to step in just before one of the calls
// that a C file in src/ makes. It names each of those calls in the file "calls".
//
// MEDDLE_IN is part of the path of that file's library, and MEDDLE_AT is the number of calls to let
// by first. Then it does whichever of these is set:
// MEDDLE_RUN is a shell command to run, MEDDLE_ERRNO makes the call fail, MEDDLE_OFFSET is what an
// lseek returns, MEDDLE_DEVICE is the device that a stat reports, and MEDDLE_READ_ONLY makes a disk
// look so. What an fstatvfs found goes in the file "figures".
#define _GNU_SOURCE
#include <dlfcn.h>
#include <errno.h>
#include <fcntl.h>
#include <stdarg.h>
#include <stdbool.h>
#include <stdio.h>
#include <stdlib.h>
#include <string.h>
#include <sys/stat.h>
#include <sys/statvfs.h>
#include <sys/xattr.h>
#include <unistd.h>

#define REAL(name) ((__typeof__(&name))dlsym(RTLD_NEXT, #name))
#define IS_CHOSEN() is_chosen(__func__, __builtin_return_address(0))

__attribute__((constructor)) static void leave_children_alone(void) { unsetenv("LD_PRELOAD"); }

static bool is_chosen(const char *name, void *caller) {
  static int count;
  Dl_info library;
  if (!dladdr(caller, &library) || !strstr(library.dli_fname, getenv("MEDDLE_IN"))) return false;

  FILE *calls = fopen("calls", "a");
  if (!calls || fprintf(calls, "%s\n", name) < 0 || fclose(calls) != 0) abort();
  if (count++ != atoi(getenv("MEDDLE_AT"))) return false;

  if (getenv("MEDDLE_RUN") && system(getenv("MEDDLE_RUN")) != 0) abort();
  return true;
}

static bool must_fail(void) {
  if (!getenv("MEDDLE_ERRNO")) return false;
  errno = atoi(getenv("MEDDLE_ERRNO"));
  return true;
}

// The mode is only there if a file may be created.
#define MODE_AFTER(flags)                                  \
  ({                                                       \
    va_list rest;                                          \
    va_start(rest, flags);                                 \
    mode_t mode = flags & O_CREAT ? va_arg(rest, int) : 0; \
    va_end(rest);                                          \
    mode;                                                  \
  })

int open(const char *path, int flags, ...) {
  return IS_CHOSEN() && must_fail() ? -1 : REAL(open)(path, flags, MODE_AFTER(flags));
}

int openat(int folder, const char *name, int flags, ...) {
  return IS_CHOSEN() && must_fail() ? -1 : REAL(openat)(folder, name, flags, MODE_AFTER(flags));
}

static int meddle_with_stat(int result, struct stat *found) {
  if (getenv("MEDDLE_DEVICE")) found->st_dev = atoll(getenv("MEDDLE_DEVICE"));
  return must_fail() ? -1 : result;
}

int fstat(int fd, struct stat *found) {
  bool chosen = IS_CHOSEN();
  int result = REAL(fstat)(fd, found);
  return chosen ? meddle_with_stat(result, found) : result;
}

int fstatat(int folder, const char *name, struct stat *found, int flags) {
  bool chosen = IS_CHOSEN();
  int result = REAL(fstatat)(folder, name, found, flags);
  return chosen ? meddle_with_stat(result, found) : result;
}

int statx(int folder, const char *name, int flags, unsigned mask, struct statx *found) {
  return IS_CHOSEN() && must_fail() ? -1 : REAL(statx)(folder, name, flags, mask, found);
}

int fstatvfs(int fd, struct statvfs *disk) {
  int result = REAL(fstatvfs)(fd, disk);
  if (!IS_CHOSEN()) return result;

  FILE *figures = fopen("figures", "w");
  if (!figures || fprintf(figures, "%lu %lu\n", disk->f_bavail, disk->f_ffree) < 0) abort();
  if (fclose(figures) != 0) abort();
  if (getenv("MEDDLE_READ_ONLY")) disk->f_flag |= ST_RDONLY;
  return must_fail() ? -1 : result;
}

int faccessat(int folder, const char *name, int mode, int flags) {
  return IS_CHOSEN() && must_fail() ? -1 : REAL(faccessat)(folder, name, mode, flags);
}

off_t lseek(int fd, off_t from, int whence) {
  if (IS_CHOSEN()) {
    if (must_fail()) return -1;
    if (getenv("MEDDLE_OFFSET")) return atoll(getenv("MEDDLE_OFFSET"));
  }

  return REAL(lseek)(fd, from, whence);
}

ssize_t llistxattr(const char *path, char *names, size_t size) {
  return IS_CHOSEN() && must_fail() ? -1 : REAL(llistxattr)(path, names, size);
}

ssize_t getxattr(const char *path, const char *name, void *value, size_t size) {
  return IS_CHOSEN() && must_fail() ? -1 : REAL(getxattr)(path, name, value, size);
}

ssize_t lgetxattr(const char *path, const char *name, void *value, size_t size) {
  return IS_CHOSEN() && must_fail() ? -1 : REAL(lgetxattr)(path, name, value, size);
}
