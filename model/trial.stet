// How a trial is judged: its notice, its outcome, and whether it was warned in time.

import ./schedule { Events, Failure, Warning }

// If a part failed, a trial is timely (with at least the notice needed), late (with less) or missed
// (with none). Otherwise it's cut short if max_particles or the end of the clock stopped it, or
// else warned only or quiet.
pub type Outcome = timely | late | missed | cut_short | warned_only | quiet

// A trial's record. The layout and the pit are positions in the study's lists.
pub data Trial {
  layout: Int,
  pit: Int,
  seed: u64,
  outcome: Outcome,
  // The first failure. A tie goes to the earlier part.
  failure: Failure?,
  // The first warning, even if it follows the failure. A tie goes to the earlier plug.
  warning: Warning?,
  // If a part failed, the failure's time less the warning's, or 0 if no warning came earlier.
  notice_seconds: Int?,
  // The time at which its last flight ended or was stopped.
  ended_at: Int,
}

pub fn Trial.new(
  layout: Int,
  pit: Int,
  seed: u64,
  take events: Events,
  needed_notice_seconds: Int,
) -> Trial {
  Trial {
    layout,
    pit,
    seed,
    outcome: outcome_of(events, needed_notice_seconds),
    notice_seconds: notice_of(events),
    failure: events.failure,
    warning: events.warning,
    ended_at: events.ended_at,
  }
}

fn notice_of(events: Events) -> Int? {
  failure = try events.failure
  warning = events.warning else return 0
  max(failure.seconds - warning.seconds, 0)
}

fn outcome_of(events: Events, needed_notice_seconds: Int) -> Outcome {
  match notice_of(events) {
    some(0) => :missed
    some(notice) => if notice >= needed_notice_seconds { :timely } else { :late }
    none if events.is_stopped => :cut_short
    none => if events.warning is none { :quiet } else { :warned_only }
  }
}

// No part failed, but the warning had already given the notice needed when the trial ended.
pub fn Trial.is_warned_in_time(self, needed_notice_seconds: Int) -> Bool {
  @failure is none
    and @warning is some(warning)
    and @ended_at - warning.seconds >= needed_notice_seconds
}

// Whether its notice and outcome follow from its two times.
pub spec fn Trial.is_judged(self, needed_notice_seconds: Int) -> Bool {
  failure = @failure
    else return @notice_seconds is none and match @outcome {
      :timely | :late | :missed => false
      :cut_short => true
      :warned_only => @warning is not none
      :quiet => @warning is none
    }

  if @warning is some(warning) and warning.seconds < failure.seconds {
    @notice_seconds is some(notice)
      and notice == failure.seconds - warning.seconds
      and @outcome == if notice >= needed_notice_seconds { :timely } else { :late }
  } else {
    @notice_seconds == 0 and @outcome == :missed
  }
}
