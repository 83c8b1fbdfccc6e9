// What the trials of a study add up to.

import ./trial { Trial }

// In seconds. Of n notices in rising order, percentile p is number n × p / 100, rounded up,
// counting from 1.
pub data Notices { least: Int, tenth_percentile: Int, median: Int, greatest: Int }

// How the trials of one layout and one pit came out.
pub data Summary {
  layout: Int,
  pit: Int,
  timely: Int = 0,
  late: Int = 0,
  missed: Int = 0,
  cut_short: Int = 0,
  warned_only: Int = 0,
  quiet: Int = 0,
  // Over just the trials with a failure, misses included, if there are any.
  notices: Notices? = none,
  // The trials with no failure whose first warning came at least the needed notice before they
  // ended. Each is also counted as cut short or warned only.
  warned_in_time: Int = 0,
}

pub spec fn is_summary(summary: Summary, trials: [Trial], needed_notice_seconds: Int) -> Bool {
  summary.timely == trials.count(trial => trial.outcome is :timely)
    and summary.late == trials.count(trial => trial.outcome is :late)
    and summary.missed == trials.count(trial => trial.outcome is :missed)
    and summary.cut_short == trials.count(trial => trial.outcome is :cut_short)
    and summary.warned_only == trials.count(trial => trial.outcome is :warned_only)
    and summary.quiet == trials.count(trial => trial.outcome is :quiet)
    and is_spread(summary.notices, trials.filter_map(trial => trial.notice_seconds).sorted())
    and summary.warned_in_time == trials.count(
      trial => trial.failure is none
        and trial.warning is some(warning)
        and warning.seconds + needed_notice_seconds <= trial.ended_at
    )
}

pub spec fn Summary.total(self) -> Int {
  @timely + @late + @missed + @cut_short + @warned_only + @quiet
}

spec fn is_spread(given: Notices?, rising: [Int]) -> Bool {
  notices = given else return rising.is_empty()
  not rising.is_empty()
    and notices.least == rising[0]
    and notices.tenth_percentile == rising[(rising.size + 9) / 10 - 1]
    and notices.median == rising[(rising.size + 1) / 2 - 1]
    and notices.greatest == rising[rising.size - 1]
}

pub fn summarize(layout: Int, pit: Int, trials: [Trial], needed_notice_seconds: Int) -> Summary {
  claim result.layout == layout and result.pit == pit
  claim is_summary(result, trials, needed_notice_seconds)
  claim result.total() == trials.size

  Summary {
    layout,
    pit,
    timely: trials.count(trial => trial.outcome == :timely),
    late: trials.count(trial => trial.outcome == :late),
    missed: trials.count(trial => trial.outcome == :missed),
    cut_short: trials.count(trial => trial.outcome == :cut_short),
    warned_only: trials.count(trial => trial.outcome == :warned_only),
    quiet: trials.count(trial => trial.outcome == :quiet),
    notices: spread(trials.filter_map(trial => trial.notice_seconds)),
    warned_in_time: trials.count(trial => trial.is_warned_in_time(needed_notice_seconds)),
  }
}

fn spread(take notices: List<Int>) -> Notices? {
  claim is_spread(result, (old notices).sorted())

  if notices.is_empty() { return none }

  notices.sort()
  Notices {
    least: notices[0],
    tenth_percentile: percentile(notices, 10),
    median: percentile(notices, 50),
    greatest: notices[notices.size - 1],
  }
}

fn percentile(rising: [Int], percent: Int) -> Int {
  rising[(rising.size * percent).ceil_div(100) - 1]
}

// What a layout is ranked by, over all pits. A trial is in time if it's timely or warned in time.
pub data Score { in_time: Size, missed: Size, plugs: Size }

// Returns the layouts' positions, best first.
pub fn rank(scores: [Score]) -> List<Int> {
  var ranking = List.filled_by(scores.size, at => Int(at))
  ranking.sort_by(at => (-scores[at].in_time, scores[at].missed, scores[at].plugs, at))
  ranking
}
