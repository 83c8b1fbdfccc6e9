// A study compares layouts of plugs, by a trial for each layout, pit and seed.

import ./circuit { Circuit }
import ./curve { is_amount }
import ./design { Design }
import ./machine { Machine }
import ./problem { StudyProblem, insist }
import ./summary { Score, Summary, rank, summarize }
import ./traps { Plug }
import ./trial { Schedule, Trial }

// It may have no plugs.
pub data Layout { plugs: List<Plug> }

// The area replaces that part's initial_mm2.
pub data Pit { part: Int, area_mm2: F64 }

pub data Study {
  // Its own plugs are ignored.
  design: Design,
  layouts: List<Layout>,
  pits: List<Pit>,
  first_seed: u64,
  // How many consecutive seeds to use.
  seed_count: Int,
  schedule: Schedule,
  // A trial is timely if a plug warns at least this long before the first failure.
  needed_notice_seconds: Int,
}

pub data Findings {
  // By layout, then pit, then seed.
  trials: List<Trial>,
  // By layout, then pit.
  summaries: List<Summary>,
  // The layouts' positions, best first over all pits: most timely trials, then fewest missed,
  // fewest plugs, and the order given.
  ranking: List<Int>,
}

const max_trials = 1_000_000

pub fn Study.check(self) fails StudyProblem {
  {
    @check_counts()
    for index, pit in @pits { pit.check(index, @design.parts.size) }
    @check_design()
    @schedule.check()
    insist(@needed_notice_seconds >= 1, :needed_notice)
  } catch problem {
    fail StudyProblem { problem }
  }

  for at, layout in @layouts {
    for index, plug in layout.plugs {
      plug.check(index, @design.passages.size) catch problem {
        fail StudyProblem { problem, layout: at }
      }
    }
  }
}

fn Study.check_counts(self) {
  insist(@layouts.size >= 1 and @pits.size >= 1 and @seed_count >= 1, :no_trials)
  insist(@seed_count <= max_trials / @layouts.size / @pits.size, :too_many_trials)
  insist(u64(@seed_count - 1) <= u64.max_value() - @first_seed, :seed_range)
}

fn Pit.check(self, index: Int, part_count: Int) {
  insist(0 <= @part < part_count, :pit_part, index)
  insist(is_amount(@area_mm2), :pit_area, index)
}

// Checks just what some trial takes from the design. That leaves out its plugs, and a part's
// initial damage if every pit replaces it.
fn Study.check_design(self) {
  var design = Design { ..@design, plugs: [] }
  first = @pits[0]
  if @pits.all(pit => pit.part == first.part) {
    design.parts[first.part].initial_mm2 = first.area_mm2
  }

  _ = Circuit.new(design.zones, design.passages)
  design.check()
}

// The study has to have passed its check.
pub fn Study.run(self) -> Findings {
  var trials = List<Trial>(), summaries = List<Summary>(), scores = List<Score>()
  trials.reserve(@layouts.size * @pits.size * @seed_count)

  // One design is changed in place, since a copy for each pit can cost more than a short trial.
  var design = copy @design
  for layout in 0..@layouts.size {
    design.plugs = @layouts[layout].plugs
    var score = Score { timely: 0, missed: 0, plugs: design.plugs.size }
    for pit in 0..@pits.size {
      part = @pits[pit].part
      design.parts[part].initial_mm2 = @pits[pit].area_mm2
      start = trials.size
      for n in 0..@seed_count {
        trials.push(@run_trial(design, layout, pit, @first_seed + u64(n)))
      }

      design.parts[part].initial_mm2 = @design.parts[part].initial_mm2
      summary = summarize(layout, pit, trials[start..])
      score.timely += summary.timely
      score.missed += summary.missed
      summaries.push(summary)
    }

    scores.push(score)
  }

  Findings { trials, summaries, ranking: rank(scores) }
}

fn Study.run_trial(self, design: Design, layout: Int, pit: Int, seed: u64) -> Trial {
  var machine = Machine.new(design, seed) catch _ { panic("a checked study has valid designs") }
  events = @schedule.fly(edit machine)
  Trial {
    layout,
    pit,
    seed,
    outcome: events.outcome(@needed_notice_seconds),
    notice_seconds: events.notice_seconds(),
    failure: events.failure,
    warning: events.warning,
  }
}
