// What it means for a study's findings to be right, in words for the claims.

part of study

// There's one record for each layout, pit and seed, in that order.
pub spec fn Study.lists_trials(self, trials: [Trial]) -> Bool {
  trials.size == @layouts.size * @pits.size * @seed_count and every at, trial in trials {
    0 <= trial.layout < @layouts.size
      and 0 <= trial.pit < @pits.size
      and 0 <= trial.seed - @first_seed < @seed_count
      and at == (trial.layout * @pits.size + trial.pit) * @seed_count + (trial.seed - @first_seed)
  }
}

// There's one summary for each layout and pit, in that order.
pub spec fn Study.lists_summaries(self, summaries: [Summary]) -> Bool {
  summaries.size == @layouts.size * @pits.size and every at, summary in summaries {
    0 <= summary.pit < @pits.size and at == summary.layout * @pits.size + summary.pit
  }
}

// It's what a new gearbox gives with just its own layout, pit and seed.
pub spec fn Study.is_flown_alone(self, trial: Trial) -> Bool {
  layout = @layouts.get(trial.layout) else return false
  pit = @pits.get(trial.pit) else return false
  @records(trial, @design_for(layout, pit))
}

spec fn Study.design_for(self, layout: Layout, pit: Pit) -> Design {
  var design = Design { ..@design, plugs: layout.plugs }
  if 0 <= pit.part < design.parts.size { design.parts[pit.part].initial_mm2 = pit.area_mm2 }
  design
}

spec fn Study.records(self, trial: Trial, design: Design) -> Bool {
  events = @schedule.run_trial(design, trial.seed)
  trial.failure == events.failure
    and trial.warning == events.warning
    and trial.ended_at == events.ended_at
    and (trial.outcome is :cut_short) == (events.is_stopped and events.failure is none)
}

// It follows from the trials of its own layout and pit, and counts one for each seed.
pub spec fn Study.summarizes(self, summary: Summary, trials: [Trial]) -> Bool {
  is_summary(summary, trials_of(trials, summary.layout, summary.pit), @needed_notice_seconds)
    and summary.total() == @seed_count
}

spec fn trials_of(trials: [Trial], layout: Int, pit: Int) -> [Trial] {
  trials.filter(trial => trial.layout == layout and trial.pit == pit)
}

// The trials from `start` on are all of one layout and pit's, and no other's.
proof fn new_trials(trials: [Trial], start: Int, layout: Int, pit: Int) {
  require 0 <= start <= trials.size
  require every at, trial in trials {
    (trial.layout == layout and trial.pit == pit) == (at >= start)
  }

  claim trials_of(trials, layout, pit) == trials[start..]
  claim every other_layout: Int, other_pit: Int {
    if (other_layout, other_pit) != (layout, pit) {
      trials_of(trials, other_layout, other_pit)
        == trials_of(trials[..start], other_layout, other_pit)
    }
  }
}

// Every layout is listed once, and each is ahead of all that come after it.
pub spec fn Study.is_ranking(self, ranking: [Int], summaries: [Summary]) -> Bool {
  is_permutation(ranking, range_list(0, @layouts.size))
    and every layout in ranking { 0 <= layout < @layouts.size }
    and every j in 0..ranking.size {
      every i in 0..j { @is_ahead(summaries, ranking[i], ranking[j]) }
    }
}

spec fn Study.is_ahead(self, summaries: [Summary], a: Int, b: Int) -> Bool {
  more_in_time = in_time_of(summaries, a) - in_time_of(summaries, b)
  more_missed = missed_of(summaries, a) - missed_of(summaries, b)
  more_plugs = @layouts[a].plugs.size - @layouts[b].plugs.size
  if more_in_time != 0 { return more_in_time > 0 }
  if more_missed != 0 { return more_missed < 0 }
  if more_plugs != 0 { return more_plugs < 0 }
  a < b
}

spec fn in_time_of(summaries: [Summary], layout: Int) -> Int {
  summaries.sum(summary => if summary.layout == layout {
    summary.timely + summary.warned_in_time
  } else {
    0
  })
}

spec fn missed_of(summaries: [Summary], layout: Int) -> Int {
  summaries.sum(summary => if summary.layout == layout { summary.missed } else { 0 })
}
