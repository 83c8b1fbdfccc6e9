import ./trial { Outcome }

fn trial(outcome: Outcome, notice_seconds: Int? = none) -> Trial {
  Trial {
    layout: 2,
    pit: 3,
    seed: 0,
    outcome,
    failure: none,
    warning: none,
    notice_seconds,
    ended_at: 900,
  }
}

test "each outcome has its own count, and the notices leave out trials with no failure" {
  trials = List.filled(6, trial(:quiet))
    + List.filled(1, trial(:timely, 700))
    + List.filled(5, trial(:warned_only))
    + List.filled(3, trial(:missed, 0))
    + List.filled(4, trial(:cut_short))
    + List.filled(2, trial(:late, 50))

  expect summarize(2, 3, trials, 600) == Summary {
    layout: 2,
    pit: 3,
    timely: 1,
    late: 2,
    missed: 3,
    cut_short: 4,
    warned_only: 5,
    quiet: 6,
    notices: Notices { least: 0, tenth_percentile: 0, median: 0, greatest: 700 },
  }
}

expect summarize(2, 3, [trial(:quiet)], 600) == Summary { layout: 2, pit: 3, quiet: 1 }

test "a percentile's number is rounded up, and counts from 1" {
  (count, tenth_percentile, median) =
    each((1, 1, 1), (2, 1, 1), (3, 1, 2), (10, 1, 5), (11, 2, 6), (200, 20, 100), (201, 21, 101))
  expect spread(List.filled_by(count, at => count - at))
    == Notices { least: 1, tenth_percentile, median, greatest: count }
}

test "layouts rank by most in time, then fewest missed, fewest plugs and the order given" {
  expect rank([
    Score { in_time: 1, missed: 0, plugs: 0 },
    Score { in_time: 2, missed: 4, plugs: 1 },
    Score { in_time: 2, missed: 3, plugs: 3 },
    Score { in_time: 2, missed: 3, plugs: 2 },
    Score { in_time: 2, missed: 3, plugs: 3 },
    Score { in_time: 3, missed: 9, plugs: 9 },
  ]) == [5, 3, 2, 4, 1, 0]
}
