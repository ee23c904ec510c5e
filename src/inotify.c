// The C side of inotify.stet.
//
// The kernel's queue holds only some thousands of events, which one build, or the janitor's own
// walk, can fill while the program is busy. So a thread empties it into one mask for each watch.
// cc: -pthread
#define _GNU_SOURCE
#include <errno.h>
#include <fcntl.h>
#include <limits.h>
#include <poll.h>
#include <pthread.h>
#include <search.h>
#include <stdio.h>
#include <stdlib.h>
#include <string.h>
#include <sys/inotify.h>
#include <sys/ioctl.h>
#include <sys/stat.h>
#include <unistd.h>
#include "stet.h"

// IN_MOVE_SELF is left out, since the janitor's own moves would set it off.
static const uint32_t wanted_events = IN_OPEN | IN_ACCESS | IN_MODIFY | IN_CLOSE_WRITE | IN_ATTRIB |
                                      IN_CREATE | IN_DELETE | IN_MOVE | IN_DELETE_SELF;

static int top_fd = -1, queue_fd = -1;

// The lock covers reading the queue too, so that `collect` can't miss an event that the thread has
// read but not yet recorded.
static pthread_mutex_t lock = PTHREAD_MUTEX_INITIALIZER;
static void *pending;  // A tsearch tree of Reports.

// To carry on without events would make busy folders look idle.
static void require(bool is_ok, const char *what) {
  if (is_ok) return;
  perror(what);
  abort();
}

static int compare_watches(const void *a, const void *b) {
  int64_t left = ((const Report *)a)->watch, right = ((const Report *)b)->watch;
  return (left > right) - (left < right);
}

static void record(const struct inotify_event *event) {
  bool is_listing = (event->mask & IN_ISDIR) && (event->mask & (IN_OPEN | IN_ACCESS));
  if (is_listing) return;

  Report key = {.watch = event->wd};
  Report **found = tfind(&key, &pending, compare_watches);
  if (!found) {
    Report *report = malloc(sizeof *report);
    require(report, "recording an event");
    *report = key;
    found = tsearch(report, &pending, compare_watches);
    require(found, "recording an event");
  }
  (*found)->mask |= event->mask;
}

// Reads what's queued now. It doesn't wait for an empty queue, which a busy machine may never have.
static void drain(void) {
  static _Alignas(struct inotify_event) char buffer[1 << 16];
  int queued;
  require(ioctl(queue_fd, FIONREAD, &queued) == 0, "sizing the inotify queue");
  while (queued > 0) {
    ssize_t size = read(queue_fd, buffer, sizeof buffer);
    require(size > 0, "reading the inotify queue");
    for (char *at = buffer; at < buffer + size;) {
      struct inotify_event *event = (struct inotify_event *)at;
      record(event);
      at += sizeof *event + event->len;
    }
    queued -= size;
  }
}

static void *keep_draining(void *unused) {
  for (;;) {
    poll(&(struct pollfd){.fd = queue_fd, .events = POLLIN}, 1, -1);
    pthread_mutex_lock(&lock);
    drain();
    pthread_mutex_unlock(&lock);
    usleep(1000);  // Let events gather, and let `collect` have the lock.
  }
  return unused;
}

// Opens a path of any length, by giving the kernel a piece at a time.
static int open_folder(int start_fd, Bytes path) {
  char *rest = stet_allocate(path.size + 1);
  memcpy(rest, path.data, path.size);
  for (int fd = start_fd;;) {
    char *cut = strlen(rest) >= PATH_MAX ? memrchr(rest, '/', PATH_MAX) : NULL;
    if (cut) *cut = 0;
    int next_fd = openat(fd, rest, O_PATH | O_DIRECTORY | O_NOFOLLOW | O_CLOEXEC);
    int cause = errno;
    if (fd != start_fd) close(fd);
    errno = cause;
    if (!cut || next_fd < 0) return next_fd;
    fd = next_fd;
    rest = cut + 1;
  }
}

static StetOutcome inotify_start(Bytes top, StetOutcome ok(void)) {
  top_fd = open_folder(AT_FDCWD, top);
  if (top_fd < 0) return stet_fail("%s", strerror(errno));
  queue_fd = inotify_init1(IN_NONBLOCK | IN_CLOEXEC);
  if (queue_fd < 0) return stet_fail("%s", strerror(errno));

  pthread_t thread;
  int cause = pthread_create(&thread, NULL, keep_draining, NULL);
  return cause ? stet_fail("%s", strerror(cause)) : ok();
}

static StetOutcome inotify_add(Bytes path, int64_t device, int64_t inode, StetOutcome ok(int64_t result)) {
  int fd = open_folder(top_fd, path);
  if (fd < 0) return stet_fail("%s", strerror(errno));

  struct stat found;
  if (fstat(fd, &found) != 0 || (int64_t)found.st_dev != device || (int64_t)found.st_ino != inode) {
    close(fd);
    return stet_fail("another folder took its place");
  }

  // Naming the descriptor puts the watch on the folder that was checked, whatever has moved since.
  char link[32];
  snprintf(link, sizeof link, "/proc/self/fd/%d", fd);
  int watch = inotify_add_watch(queue_fd, link, wanted_events);
  int cause = errno;
  close(fd);
  if (watch >= 0) return ok(watch);
  if (cause == ENOSPC) return stet_fail("out of watches, so raise fs.inotify.max_user_watches");
  return stet_fail("%s", strerror(cause));
}

// This only fails if the kernel has already dropped the watch, along with its folder.
static void inotify_remove(int64_t watch) { inotify_rm_watch(queue_fd, watch); }

static ReportList inotify_collect(void) {
  ReportList reports = {0};
  pthread_mutex_lock(&lock);
  drain();
  while (pending) {
    Report *report = *(Report **)pending;
    stet_push(&reports, *report);
    tdelete(report, &pending, compare_watches);
    free(report);
  }
  pthread_mutex_unlock(&lock);
  return reports;
}
