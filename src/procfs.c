// The C side of procfs.stet. It opens no file outside /proc, so a look never counts as activity.
// cc:
#ifndef _GNU_SOURCE
#define _GNU_SOURCE
#endif
#include <dirent.h>
#include <errno.h>
#include <fcntl.h>
#include <limits.h>
#include <linux/kcmp.h>
#include <stdio.h>
#include <stdlib.h>
#include <string.h>
#include <sys/stat.h>
#include <sys/syscall.h>
#include <sys/sysmacros.h>
#include <unistd.h>
#include "stet.h"

typedef struct {
  Bytes top;
  dev_t device;
  Whereabouts process;  // the one being inspected
  int failure;          // an errno that spoils the whole look
} Look;

// What has ended or is forbidden is passed over, but not what the janitor had no room to read.
static bool check(Look *look, bool is_ok) {
  if (!is_ok && (errno == EMFILE || errno == ENFILE || errno == ENOMEM)) look->failure = errno;
  return is_ok;
}

static int open_in(Look *look, int folder, const char *name, int flags) {
  int fd = openat(folder, name, flags | O_CLOEXEC);
  check(look, fd >= 0);
  return fd;
}

static DIR *open_listing(Look *look, int folder, const char *name) {
  int fd = open_in(look, folder, name, O_RDONLY | O_DIRECTORY);
  if (fd < 0) return NULL;
  DIR *listing = fdopendir(fd);
  if (!check(look, listing)) close(fd);
  return listing;
}

// Returns the next name that's a number. If there's none, errno is 0 unless reading failed.
static const char *next_number(Look *look, DIR *listing) {
  for (;;) {
    errno = 0;
    struct dirent *entry = readdir(listing);
    if (!check(look, entry)) return NULL;
    if ('0' <= entry->d_name[0] && entry->d_name[0] <= '9') return entry->d_name;
  }
}

// It goes by what the kernel has cached, so as not to wait for a network disk that's down.
static bool is_on_device(Look *look, int folder, const char *name, struct statx *found) {
  int flags = AT_EMPTY_PATH | AT_STATX_DONT_SYNC;
  return check(look, statx(folder, name, flags, STATX_TYPE | STATX_NLINK | STATX_INO, found) == 0) &&
         makedev(found->stx_dev_major, found->stx_dev_minor) == look->device;
}

// Notes the inodes of a folder and of those above it. The root is its own parent.
static void climb(Look *look, int folder, const char *link) {
  int fd = open_in(look, folder, link, O_PATH | O_DIRECTORY);
  struct statx found;
  for (uint64_t last = 0; fd >= 0 && is_on_device(look, fd, "", &found) && found.stx_ino != last;) {
    last = found.stx_ino;
    stet_push(&look->process.inodes, last);
    int parent = open_in(look, fd, "..", O_PATH);
    close(fd);
    fd = parent;
  }
  if (fd >= 0) close(fd);
}

// Returns the rest of a path that's below the top, or NULL.
static const char *below_top(Look *look, const char *path) {
  size_t size = look->top.size == 1 ? 0 : look->top.size;  // Only "/" ends in a slash.
  bool is_below = strncmp(path, (const char *)look->top.data, size) == 0 && path[size] == '/';
  return is_below ? path + size + 1 : NULL;
}

static void note_path(Look *look, const char *path) {
  const char *rest = below_top(look, path);
  if (rest) stet_push(&look->process.paths, stet_bytes(rest, strlen(rest)));
}

// Notes where one of /proc's links leads. Returns false if the link's path can't be read.
static bool note_link(Look *look, int folder, const char *link) {
  char path[PATH_MAX + 1];
  ssize_t size = readlinkat(folder, link, path, PATH_MAX);
  if (!check(look, size >= 0 || errno == ENAMETOOLONG)) return false;
  path[size < 0 ? 0 : size] = 0;

  // In a container or under a bind mount a job has another path, so a working folder is placed by
  // its inodes whatever its path says.
  if (size >= 0 && !below_top(look, path) && strcmp(link, "cwd") != 0) return true;

  struct statx found;
  bool is_local = is_on_device(look, folder, link, &found);
  if (is_local && S_ISDIR(found.stx_mode)) {
    climb(look, folder, link);
    if (found.stx_nlink == 0) return true;  // It was removed, and a new job may have its path.
  } else if (is_local && size < 0) {
    stet_push(&look->process.inodes, found.stx_ino);
  }
  note_path(look, path);
  return size >= 0;
}

static void note_descriptors(Look *look, int thread) {
  DIR *listing = open_listing(look, thread, "fd");
  if (!listing) return;
  for (const char *fd; (fd = next_number(look, listing));) note_link(look, dirfd(listing), fd);
  closedir(listing);
}

// A line of maps has a path of any length, but spells a line break as \012, just as it does those
// four characters. The map's link tells them apart, if the path isn't too long for one.
static void note_map(Look *look, int thread, char *line) {
  line[strcspn(line, "\n")] = 0;
  char *path = strchr(line, '/');
  if (!path) return;

  unsigned long start, end;
  if (strstr(path, "\\012") && sscanf(line, "%lx-%lx", &start, &end) == 2) {
    char link[64];
    snprintf(link, sizeof link, "map_files/%lx-%lx", start, end);
    if (note_link(look, thread, link)) return;

    char *to = path;
    for (const char *from = path; *from; to++) {
      bool is_break = strncmp(from, "\\012", 4) == 0;
      *to = is_break ? '\n' : *from;
      from += is_break ? 4 : 1;
    }
    *to = 0;
  }
  note_path(look, path);
}

static void note_maps(Look *look, int thread) {
  int fd = open_in(look, thread, "maps", O_RDONLY);
  if (fd < 0) return;
  FILE *maps = fdopen(fd, "r");
  if (!check(look, maps)) {
    close(fd);
    return;
  }

  char *line = NULL;
  size_t room = 0;
  while (errno = 0, check(look, getline(&line, &room, maps) > 0)) note_map(look, thread, line);
  free(line);
  fclose(maps);
}

// This only saves work, so it's false if the kernel won't say.
static bool shares(pid_t earlier, pid_t thread, int what) {
  return earlier != 0 && syscall(SYS_kcmp, earlier, thread, what, 0, 0) == 0;
}

// False for a thread that has ended, is the kernel's own or may not be inspected.
static bool shows_program(Look *look, int thread) {
  char first;
  return check(look, readlinkat(thread, "exe", &first, 1) >= 0 || errno == ENAMETOOLONG);
}

// A thread can have its own working folder and descriptors, and the first one shows nothing once it
// has ended. So each is inspected, but for what it shares with the one before.
static void note_threads(Look *look, int proc, int process) {
  DIR *listing = open_listing(look, process, "task");
  if (!listing) return;
  pid_t earlier = 0;
  for (const char *id; (id = next_number(look, listing));) {
    int thread = open_in(look, proc, id, O_PATH);
    if (thread < 0) continue;
    if (shows_program(look, thread)) {
      if (!shares(earlier, atoi(id), KCMP_FS)) note_link(look, thread, "cwd");
      if (!shares(earlier, atoi(id), KCMP_FILES)) note_descriptors(look, thread);
      if (!shares(earlier, atoi(id), KCMP_VM)) {
        note_link(look, thread, "exe");
        note_maps(look, thread);
      }
      earlier = atoi(id);
    }
    close(thread);
  }
  closedir(listing);
}

static bool read_name(Look *look, int process) {
  int fd = open_in(look, process, "comm", O_RDONLY);
  if (fd < 0) return false;
  char name[128];
  ssize_t size = read(fd, name, sizeof name);
  if (check(look, size > 0)) look->process.name = stet_bytes(name, size - 1);  // It ends in \n.
  close(fd);
  return size > 0;
}

static StetOutcome procfs_list(Bytes top, int64_t device, StetOutcome ok(WhereaboutsList result)) {
  // This fails if /proc is only an empty folder, which would seem to say that nobody is anywhere.
  char self[32] = {0};
  DIR *listing = readlink("/proc/self", self, sizeof self - 1) > 0 ? opendir("/proc") : NULL;
  if (!listing) return stet_fail("/proc: %s", strerror(errno));

  Look look = {.top = top, .device = device};
  WhereaboutsList found = {0};
  for (const char *id; (id = next_number(&look, listing));) {
    int process = strcmp(id, self) == 0 ? -1 : open_in(&look, dirfd(listing), id, O_PATH);
    if (process < 0) continue;
    look.process = (Whereabouts){.id = atoi(id)};
    note_threads(&look, dirfd(listing), process);
    bool has_any = look.process.paths.size > 0 || look.process.inodes.size > 0;
    if (has_any && read_name(&look, process)) stet_push(&found, look.process);
    close(process);
  }

  int cause = errno ? errno : look.failure;
  closedir(listing);
  return cause ? stet_fail("/proc: %s", strerror(cause)) : ok(found);
}
