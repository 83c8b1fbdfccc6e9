// What several of the C tests check about the library's results.
#ifndef CHECKS_H
#define CHECKS_H

#include "flakes.h"
#include <assert.h>
#include <string.h>

static inline bool is_ok(flakes_NothingOrProblem result) {
  return result.kind == flakes_NothingOrProblem_ok;
}

static inline bool have_same_bytes(const void *a, const void *b, size_t a_size, size_t b_size) {
  return a_size == b_size && (a_size == 0 || memcmp(a, b, a_size) == 0);
}

#define SAME_LIST(a, b) \
  have_same_bytes((a).data, (b).data, (a).size * sizeof *(a).data, (b).size * sizeof *(b).data)

static inline bool have_same_time(flakes_IntOrNone a, flakes_IntOrNone b) {
  return a.is_some == b.is_some && (!a.is_some || a.value == b.value);
}

// Both trials have a failure, and differ in nothing but the positions of their layouts and pits.
static inline void check_same_record(flakes_Trial a, flakes_Trial b) {
  assert(a.seed == b.seed && a.outcome == b.outcome && a.ended_at == b.ended_at);
  assert(a.failure.is_some && b.failure.is_some);
  assert(a.failure.value.seconds == b.failure.value.seconds);
  assert(a.failure.value.part == b.failure.value.part);
  assert(have_same_time(a.notice_seconds, b.notice_seconds));
  assert(a.warning.is_some == b.warning.is_some);
  if (!a.warning.is_some) return;

  flakes_Warning x = a.warning.value, y = b.warning.value;
  assert(x.seconds == y.seconds && x.plug == y.plug && SAME_LIST(x.caught, y.caught));
}

#endif
