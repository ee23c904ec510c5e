// The C side of inotify.stet.
//
// A queue holds only some thousands of events, which one build, or the janitor's own walk, can fill
// while the program is busy. So a thread empties them all into one mask for each watch.
// cc: -pthread
#ifndef _GNU_SOURCE
#define _GNU_SOURCE
#endif
#include <errno.h>
#include <fcntl.h>
#include <limits.h>
#include <poll.h>
#include <pthread.h>
#include <search.h>
#include <stdio.h>
#include <stdlib.h>
#include <string.h>
#include <sys/epoll.h>
#include <sys/inotify.h>
#include <sys/ioctl.h>
#include <sys/param.h>
#include <sys/stat.h>
#include <unistd.h>
#include "stet.h"

// IN_MOVE_SELF is left out, since the janitor's own moves would set it off.
static const uint32_t wanted_events = IN_OPEN | IN_ACCESS | IN_MODIFY | IN_CLOSE_WRITE | IN_ATTRIB |
                                      IN_CREATE | IN_DELETE | IN_MOVE | IN_DELETE_SELF;

static int top_fd = -1;
static int wake_fd = -1;  // An epoll of all the queues, for the thread to wait on.
static struct pollfd *queues;
static long queue_count, max_queues;

// The lock covers adding and reading the queues too, so that `collect` can't miss an event that the
// thread has read but not yet recorded.
static pthread_mutex_t lock = PTHREAD_MUTEX_INITIALIZER;
static void *pending;  // A tsearch tree of Reports.

// To carry on without events would make busy folders look idle.
static void require(bool is_ok, const char *what) {
  if (is_ok) return;
  perror(what);
  abort();
}

static int compare_watches(const void *a, const void *b) {
  WatchId left = ((const Report *)a)->watch, right = ((const Report *)b)->watch;
  if (left.queue != right.queue) return left.queue < right.queue ? -1 : 1;
  return (left.number > right.number) - (left.number < right.number);
}

static void record(long queue, const struct inotify_event *event) {
  bool is_listing = (event->mask & IN_ISDIR) && (event->mask & (IN_OPEN | IN_ACCESS));
  if (is_listing) return;

  Report key = {.watch = {.queue = queue, .number = event->wd}};
  Report **found = tfind(&key, &pending, compare_watches);
  if (!found) {
    Report *report = malloc(sizeof *report);
    require(report, "recording an event");
    *report = key;
    found = tsearch(report, &pending, compare_watches);
    require(found, "recording an event");
  }
  (*found)->mask |= event->mask;
}

// Reads what's queued now. It doesn't wait for an empty queue, which a busy machine may never have.
static void drain(long queue) {
  static _Alignas(struct inotify_event) char buffer[1 << 16];
  int queue_fd = queues[queue].fd, queued;
  require(ioctl(queue_fd, FIONREAD, &queued) == 0, "sizing the inotify queue");
  while (queued > 0) {
    ssize_t size = read(queue_fd, buffer, sizeof buffer);
    require(size > 0, "reading the inotify queue");
    for (char *at = buffer; at < buffer + size;) {
      struct inotify_event *event = (struct inotify_event *)at;
      record(queue, event);
      at += sizeof *event + event->len;
    }
    queued -= size;
  }
}

static void drain_all(void) {
  while (poll(queues, queue_count, 0) < 0) require(errno == EINTR, "polling the inotify queues");
  for (long queue = 0; queue < queue_count; queue++) {
    if (queues[queue].revents) drain(queue);
  }
}

static void *keep_draining(void *unused) {
  for (;;) {
    epoll_wait(wake_fd, &(struct epoll_event){0}, 1, -1);
    pthread_mutex_lock(&lock);
    drain_all();
    pthread_mutex_unlock(&lock);
    usleep(1000);  // Let events gather, and let `collect` have the lock.
  }
  return unused;
}

// Opens a path of any length, by giving the kernel a piece at a time.
static int open_folder(int start_fd, Bytes path) {
  char *rest = stet_allocate(path.size + 1);
  memcpy(rest, path.data, path.size);
  for (int fd = start_fd;;) {
    char *cut = strlen(rest) >= PATH_MAX ? memrchr(rest, '/', PATH_MAX) : NULL;
    if (cut) *cut = 0;
    int next_fd = openat(fd, rest, O_PATH | O_DIRECTORY | O_NOFOLLOW | O_CLOEXEC);
    int cause = errno;
    if (fd != start_fd) close(fd);
    errno = cause;
    if (!cut || next_fd < 0) return next_fd;
    fd = next_fd;
    rest = cut + 1;
  }
}

// The user's other programs need queues too, and the janitor's walks need descriptors.
static long share_of_queues(void) {
  long user_limit = 0;
  FILE *setting = fopen("/proc/sys/fs/inotify/max_user_instances", "re");
  if (setting) {
    if (fscanf(setting, "%ld", &user_limit) != 1) user_limit = 0;
    fclose(setting);
  }
  return MAX(1, MIN(MAX(32, user_limit / 8), sysconf(_SC_OPEN_MAX) / 8));
}

static bool inotify_add_queue(void) {
  if (queue_count == max_queues) return false;
  int fd = inotify_init1(IN_NONBLOCK | IN_CLOEXEC);
  if (fd < 0) return false;
  if (epoll_ctl(wake_fd, EPOLL_CTL_ADD, fd, &(struct epoll_event){.events = EPOLLIN}) != 0) {
    close(fd);
    return false;
  }

  pthread_mutex_lock(&lock);
  queues[queue_count++] = (struct pollfd){.fd = fd, .events = POLLIN};
  pthread_mutex_unlock(&lock);
  return true;
}

static void *close_queue(void *queue) {
  close(((struct pollfd *)queue)->fd);
  return NULL;
}

// Closing a queue waits some 15 ms for the kernel, and an exit would do that for one at a time.
static void close_queues(void) {
  pthread_mutex_lock(&lock);  // It's never released, so that the thread reads no more.
  for (long queue = 0; queue < queue_count; queue++) {
    pthread_t thread;
    pthread_create(&thread, NULL, close_queue, &queues[queue]);  // The exit closes it otherwise.
  }
}

static StetOutcome inotify_start(Bytes top, StetOutcome ok(void)) {
  top_fd = open_folder(AT_FDCWD, top);
  if (top_fd < 0) return stet_fail("%s", strerror(errno));
  max_queues = share_of_queues();
  queues = calloc(max_queues, sizeof *queues);
  wake_fd = epoll_create1(EPOLL_CLOEXEC);
  if (!queues || wake_fd < 0 || !inotify_add_queue()) return stet_fail("%s", strerror(errno));

  atexit(close_queues);
  pthread_t thread;
  int cause = pthread_create(&thread, NULL, keep_draining, NULL);
  return cause ? stet_fail("%s", strerror(cause)) : ok();
}

static StetOutcome inotify_add(int64_t queue, Bytes path, int64_t device, int64_t inode,
                               StetOutcome ok(WatchId result)) {
  int fd = open_folder(top_fd, path);
  if (fd < 0) return stet_fail("%s", strerror(errno));

  struct stat found;
  if (fstat(fd, &found) != 0 || (int64_t)found.st_dev != device || (int64_t)found.st_ino != inode) {
    close(fd);
    return stet_fail("another folder took its place");
  }

  // Naming the descriptor puts the watch on the folder that was checked, whatever has moved since.
  char link[32];
  snprintf(link, sizeof link, "/proc/self/fd/%d", fd);
  int watch = inotify_add_watch(queues[queue].fd, link, wanted_events);
  int cause = errno;
  close(fd);
  if (watch >= 0) return ok((WatchId){.queue = queue, .number = watch});
  if (cause == ENOSPC) return stet_fail("out of watches, so raise fs.inotify.max_user_watches");
  return stet_fail("%s", strerror(cause));
}

// This only fails if the kernel has already dropped the watch, along with its folder.
static void inotify_remove(WatchId watch) { inotify_rm_watch(queues[watch.queue].fd, watch.number); }

static ReportList inotify_collect(void) {
  ReportList reports = {0};
  pthread_mutex_lock(&lock);
  drain_all();
  while (pending) {
    Report *report = *(Report **)pending;
    stet_push(&reports, *report);
    tdelete(report, &pending, compare_watches);
    free(report);
  }
  pthread_mutex_unlock(&lock);
  return reports;
}
