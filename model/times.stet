// When warnings, bypasses and failures are recorded, in words for the claims.

import ./machine { Machine }
import ./surface { Surface }
import ./traps { FittedPlug, Traps }

// Each warning, bypass or failure that has begun since `before` has one new time, from `first` to
// `last`. None has ended, and no other time has been added or changed.
pub spec fn records_times(before: Machine, after: Machine, first: Int, last: Int) -> Bool {
  times_traps(before.traps, after.traps, first, last)
    and times_failures(before.surfaces, after.surfaces, first, last)
}

spec fn times_traps(before: Traps, after: Traps, first: Int, last: Int) -> Bool {
  after.plugs.size == before.plugs.size
    and after.filters.size == before.filters.size
    and every at, was in before.plugs { times_warning(was, after.plugs[at], first, last) }
    and every at, was in before.filters {
      is_set_once(was.bypassed_at, after.filters[at].bypassed_at, first, last)
    }
}

spec fn times_failures(before: [Surface], after: [Surface], first: Int, last: Int) -> Bool {
  after.size == before.size
    and every at, was in before { is_set_once(was.failed_at, after[at].failed_at, first, last) }
}

spec fn times_warning(was: FittedPlug, now: FittedPlug, first: Int, last: Int) -> Bool {
  if now.is_warning == was.is_warning { return now.warning_times == was.warning_times }

  now.is_warning
    and now.warning_times.last() is some(time)
    and now.warning_times == was.warning_times + [time]
    and first <= time <= last
}

spec fn is_set_once(was: Int?, now: Int?, first: Int, last: Int) -> Bool {
  now == was or (was is none and now is some(time) and first <= time <= last)
}
