import ./samples { rig_warning }

fn judged(failed_at: Int?, warned_at: Int?, is_stopped: Bool) -> (Outcome, Int?) {
  events = Events {
    failure: failed_at.map(seconds => Failure { seconds, part: 0 }),
    warning: warned_at.map(seconds => rig_warning(seconds, flakes: 1)),
    is_stopped,
  }

  trial = Trial.new(0, 0, 0, events, 600)
  (trial.outcome, trial.notice_seconds)
}

test judged {
  1000, 400, false  => (:timely, 600)
  1000, 400, true   => (:timely, 600)
  1000, 401, false  => (:late, 599)
  1000, 999, true   => (:late, 1)
  1000, 1000, false => (:missed, 0)
  1000, 1001, false => (:missed, 0)
  1000, none, true  => (:missed, 0)
  none, 400, true   => (:cut_short, none)
  none, none, true  => (:cut_short, none)
  none, 400, false  => (:warned_only, none)
  none, none, false => (:quiet, none)
}
