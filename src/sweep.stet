// The first part of the search: timetables whose runs are equal and evenly spaced.
import parallel
import ./judge { Judge, Standing, best_of, standing_of }
import ./kernel { lane_count }
import ./plant { Minutes, minutes_per_day }
import ./timetable { Run, always_on, evenly_spaced, never_on }

// This many batches are shared among the cores before we look for one that has passed.
const batches_per_wave = 16

// Returns the standings of the blower never on and always on, and then of each number of runs a
// day. Run lengths go up from the minimum, and first starts from midnight, in steps of `grid`.
pub fn sweep(judge: Judge, grid: Minutes) -> List<Standing> {
  most_runs = minutes_per_day / (judge.blower.min_run_minutes + judge.blower.min_rest_minutes)
  judge.try_batch([never_on(), always_on()]).map(best => Standing { best })
    + parallel.filled_by(most_runs, i => sweep_count(judge, i + 1, grid))
}

// Goes from the cheapest up, so once one has passed, the rest can't beat it.
fn sweep_count(judge: Judge, count: Minutes, grid: Minutes) -> Standing {
  var waves = List<Standing>()
  for wave in first_runs_by_cost(judge, count, grid).chunks(batches_per_wave * lane_count) {
    standing = best_of(parallel.map(wave.chunks(lane_count).list(), batch => {
      standing_of(judge.try_batch(batch.map(first => evenly_spaced(count, first))))
    }))

    waves.push(standing)
    if standing.best.passes() { break }
  }

  best_of(waves)
}

fn first_runs_by_cost(judge: Judge, count: Minutes, grid: Minutes) -> List<Run> {
  longest = minutes_per_day / count - judge.blower.min_rest_minutes
  var runs = List<Run>()
  for minutes in judge.blower.min_run_minutes..=longest by grid {
    for start in 0..minutes_per_day.ceil_div(count) by grid { runs.push(Run { start, minutes }) }
  }

  runs.sort_by_int(first => judge.tariff.cost(evenly_spaced(count, first)))
  runs
}
