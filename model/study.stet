// A study compares layouts of plugs, by a trial for each layout, pit and seed.

part study_claims

import ./circuit { Circuit }
import ./curve { is_amount }
import ./design { Design }
import ./problem { StudyProblem, insist }
import ./schedule { Schedule }
import ./summary { Score, Summary, is_summary, rank, summarize }
import ./traps { Plug }
import ./trial { Trial }

// It may have no plugs.
pub data Layout { plugs: List<Plug> }

// The area replaces that part's initial_mm2.
pub data Pit { part: Int, area_mm2: F64 }

pub data Study {
  // Its own plugs are ignored.
  design: Design,
  layouts: List<Layout>,
  pits: List<Pit>,
  first_seed: u64,
  // How many consecutive seeds to use.
  seed_count: Int,
  schedule: Schedule,
  // A trial is timely if a plug warns at least this long before the first failure. If nothing
  // fails, it's warned in time if a plug warns at least this long before it ends.
  needed_notice_seconds: Int,
}

pub data Findings {
  // By layout, then pit, then seed.
  trials: List<Trial>,
  // By layout, then pit.
  summaries: List<Summary>,
  // The layouts' positions, best first over all pits: most trials that are timely or warned in
  // time, then fewest missed, fewest plugs, and the order given.
  ranking: List<Int>,
}

const max_trials = 1_000_000

pub fn Study.check(self) fails StudyProblem {
  {
    @check_counts()
    for index, pit in @pits { pit.check(index, @design.parts.size) }
    @check_design()
    @schedule.check()
    insist(@needed_notice_seconds >= 1, :needed_notice)
  } catch problem {
    fail StudyProblem { problem }
  }

  for at, layout in @layouts {
    for index, plug in layout.plugs {
      plug.check(index, @design.passages.size) catch problem {
        fail StudyProblem { problem, layout: at }
      }
    }
  }
}

fn Study.check_counts(self) {
  insist(@layouts.size >= 1 and @pits.size >= 1 and @seed_count >= 1, :no_trials)
  insist(@seed_count <= max_trials / @layouts.size / @pits.size, :too_many_trials)
  insist(u64(@seed_count - 1) <= u64.max_value() - @first_seed, :seed_range)
}

fn Pit.check(self, index: Int, part_count: Int) {
  insist(0 <= @part < part_count, :pit_part, index)
  insist(is_amount(@area_mm2), :pit_area, index)
}

// Checks just what some trial takes from the design. That leaves out its plugs, and a part's
// initial damage if every pit replaces it.
fn Study.check_design(self) {
  var design = Design { ..@design, plugs: [] }
  first = @pits[0]
  if @pits.all(pit => pit.part == first.part) {
    design.parts[first.part].initial_mm2 = first.area_mm2
  }

  _ = Circuit.new(design.zones, design.passages)
  design.check()
}

// The study has to have passed its check.
pub fn Study.run(self) -> Findings {
  proved require @seed_count >= 1

  claim @lists_trials(result.trials) and @lists_summaries(result.summaries)
  claim every trial in result.trials { @is_flown_alone(trial) }
  claim every trial in result.trials { trial.is_judged(@needed_notice_seconds) }
  claim every summary in result.summaries { @summarizes(summary, result.trials) }
  claim @is_ranking(result.ranking, result.summaries)

  var trials = List<Trial>(), summaries = List<Summary>()
  trials.reserve(@layouts.size * @pits.size * @seed_count)

  // One design is changed in place, since a copy for each pit can cost more than a short trial.
  var design = copy @design
  for layout in 0..@layouts.size {
    invariant summaries.size == layout * @pits.size and trials.size == summaries.size * @seed_count

    design.plugs = @layouts[layout].plugs
    for pit in 0..@pits.size {
      // No earlier pit is left in the design.
      invariant identical(design, Design { ..@design, plugs: @layouts[layout].plugs })
      invariant every trial in trials {
        (trial.layout, trial.pit) < (layout, pit) and @is_flown_alone(trial)
      }

      invariant every summary in summaries {
        (summary.layout, summary.pit) < (layout, pit) and @summarizes(summary, trials)
      }

      part = @pits[pit].part
      design.parts[part].initial_mm2 = @pits[pit].area_mm2
      prove identical(design, @design_for(@layouts[layout], @pits[pit]))
      start = trials.size
      @add_trials(edit trials, design, layout, pit)
      proof new_trials(trials, start, layout, pit)
      summaries.push(summarize(layout, pit, trials[start..], @needed_notice_seconds))
      design.parts[part].initial_mm2 = @design.parts[part].initial_mm2
    }
  }

  Findings { ranking: rank(@scores(summaries)), trials, summaries }
}

// Adds a trial for each seed.
fn Study.add_trials(self, edit trials: List<Trial>, design: Design, layout: Int, pit: Int) {
  proved require @seed_count >= 1

  claim trials.size == old trials.size + @seed_count and trials[..old trials.size] == old trials
  claim every at in old trials.size..trials.size {
    trial = trials[at]
    trial.layout == layout
      and trial.pit == pit
      and trial.seed == @first_seed + at - old trials.size
      and trial.is_judged(@needed_notice_seconds)
      and @records(trial, design)
  }

  for n in 0..@seed_count {
    seed = @first_seed + u64(n)
    events = @schedule.run_trial(design, seed)
    trials.push(Trial.new(layout, pit, seed, events, @needed_notice_seconds))
  }
}

fn Study.scores(self, summaries: [Summary]) -> List<Score> {
  claim result.size == @layouts.size
  claim every layout, score in result {
    score.in_time == in_time_of(summaries, layout)
      and score.missed == missed_of(summaries, layout)
      and score.plugs == @layouts[layout].plugs.size
  }

  var scores = @layouts.map(layout => Score { in_time: 0, missed: 0, plugs: layout.plugs.size })
  for summary in summaries {
    scores[summary.layout].in_time += summary.timely + summary.warned_in_time
    scores[summary.layout].missed += summary.missed
  }

  scores
}
