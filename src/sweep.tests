import ./judge { Standing, best_of, standing_of }
import ./lanes { Simulator }
import ./plain
import ./plant { Blower, Ceilings, Permit, Plant, Tank }
import ./samples { Recipe, town, village, with_tight_limits }
import ./timetable { Timetable }

// Gives every timetable a full run, from the cheapest up, until a wave of them has one that passes.
fn plain_sweep_count(judge: Judge, count: Minutes, grid: Minutes) -> Standing {
  var waves = List<Standing>()
  for wave in first_runs_by_cost(judge, count, grid).chunks(256) {
    waves.push(standing_of(judge.try_batch(wave.map(first => evenly_spaced(count, first)))))
    if waves[waves.size - 1].best.passes() { break }
  }

  best_of(waves)
}

fn first_runs_by_cost(judge: Judge, count: Minutes, grid: Minutes) -> List<Run> {
  longest = minutes_per_day / count - judge.blower.min_rest_minutes
  var runs = List<Run>()
  for minutes in judge.blower.min_run_minutes..=longest by grid {
    for start in 0..minutes_per_day.ceil_div(count) by grid { runs.push(Run(start, minutes)) }
  }

  runs.sort_by_int(first => judge.tariff.cost(evenly_spaced(count, first)))
  runs
}

fn agrees(works: Plant, count: Minutes, grid: Minutes) -> Bool {
  judge = Judge(works)
  likely = probe.studied(judge, [middling(works.blower, count)])[0].threats
  Standing { best, tried, .. } = plain_sweep_count(judge, count, grid)
  [F64.infinity(), best.excess].all(cutoff => {
    (found, counted) = sweep_count(judge, count, grid, cutoff, likely)
    (found.best, counted) == (best, tried)
  })
}

test "the sweep finds what a full run of every timetable does" (recipe: Recipe, seed: u32) {
  set_time_limit(120s)
  count = 1 + Int(seed) % 13
  blower = Blower { kilowatts: 1.0, min_run_minutes: 7, min_rest_minutes: 11 }
  middling = evenly_spaced(count, Run(0, 700 / count))
  works = with_tight_limits(Plant { ..recipe.plant(), blower }, middling, seed)
  expect agrees(works, count, 170 / count)
}

test "so it does in the example, whether any passes or not" {
  set_time_limit(120s)
  (count, grid) = each((2, 60), (13, 5))
  expect agrees(town(), count, grid)
}

test "and when nothing can be ruled out, so that the leads pile up" {
  set_time_limit(120s)
  works = Plant { ..village(), tanks: [Tank { volume_m3: 400.0, aerated: false }] }
  expect agrees(works, 1, 35)
}

test "a miss is only left out if enough others are nearer" {
  set_time_limit(120s)
  judge = Judge(town())
  plain_standings = judge.try_batch([never_on(), always_on()]).map(best => Standing { best })
    + List.filled_by(28, i => plain_sweep_count(judge, i + 1, 180))
  all = plain_standings.map(standing => standing.best)

  swept = sweep(judge, 180, 5)
  expect swept.tried == best_of(plain_standings).tried
  expect swept.seeds.size < all.size and swept.seeds == all.filter(seed => swept.seeds.has(seed))
  expect swept.seeds.sorted_by(seed => (seed.excess, seed.cost))[..5]
    == all.sorted_by(seed => (seed.excess, seed.cost))[..5]
}

// Tries every timetable in turn with the plain run, and prices it minute by minute.
fn cheapest_by_hand(works: Plant, count: Int, grid: Int) -> Int? {
  var costs = List<Int>()
  for start in 0..1440 / count by grid {
    for minutes in 240..=1440 / count - 180 by grid {
      timetable = Timetable {
        runs: List.filled_by(count, i => Run(start + 1440 / count * i, minutes)),
      }

      if plain.run(works, timetable).dry.ammonia.mean > 10.0 - 0.011 { continue }
      var cost = 0
      for minute in 0..1440 {
        if timetable.is_on(minute) {
          cost += if minute < 720 { 100_000 } else { 300_000 }
        }
      }

      costs.push(cost)
    }
  }

  costs.min()
}

test "the sweep finds the cheapest passing timetable for each number of runs" {
  set_time_limit(120s)
  seeds = sweep(Judge(village()), 60, 16).seeds
  expect seeds.map(seed => seed.passes()) == [false, true, true, true, true]
  for count in 1..=3 {
    expect seeds[1 + count].cost == cheapest_by_hand(village(), count, 60)
  }
}

test "the count goes on past a plain search's wave that fails, and stops after one that passes" {
  set_time_limit(120s)
  judge = Judge(village())
  standing = plain_sweep_count(judge, 1, 15)
  all = first_runs_by_cost(judge, 1, 15)
  expect agrees(village(), 1, 15)
  expect standing.best.passes() and counted_at_once < standing.tried < all.size
}

test "minimums that don't fit in a day leave only never and always" {
  blower = Blower { kilowatts: 1.0, min_run_minutes: 1000, min_rest_minutes: 441 }
  expect sweep(Judge(Plant { ..village(), blower }), 1, 16).seeds.map(seed => seed.timetable)
    == [never_on(), always_on()]
}

test "a sweep stops if the tanks never settle" {
  set_time_limit(120s)
  judge = Judge(samples.lagoon())
  hasty = Judge { ..judge, simulator: Simulator { ..judge.simulator, pace: samples.hasty } }
  expect sweep(hasty, 1440, 1) fails :never_settles
  expect sweep_count(hasty, 1, 1440, 0.0, []) fails :never_settles
}

// Gives a block of one timetable its full run, as if a larger block had shown this excess.
fn run_with_inherited(excess: Excess) {
  judge = Judge(village())
  single = Block.whole(judge.blower, 3, 1440)
  probe = probe_of(judge, single, judge.simulator.clean_tanks())
  var hunt = Hunt { likely: [] }, batch = Batch(judge.simulator.machine)
  hunt.add(judge, Lead { block: single, probe, excess })
  while hunt.best is none {
    batch.clear()
    lead = hunt.next_lead(judge)
    hunt.follow(judge, lead, F64.infinity(), edit batch)
    batch.run_day(judge.simulator.machine)
    hunt.collect(judge, batch)
  }
}

test "a full run that comes out below its block's bound stops the sweep" {
  expect run_with_inherited(0.0) succeeds
  expect run_with_inherited(0.01) fails :wrong_bound
}
