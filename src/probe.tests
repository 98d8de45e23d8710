import random
import ./plant { Blower, Ceilings, Permit, Plant }
import ./samples { Recipe, steady, village, with_tight_limits }
import ./timetable { Run, evenly_spaced, never_on }

test "a probe's excess only rises, and ends as just what a full run gives" (
  recipe: Recipe,
  seed: u32,
) {
  set_time_limit(120s)
  var rng = random.new(seed)
  blower = Blower { kilowatts: 1.0, min_run_minutes: 1, min_rest_minutes: 1 }
  base = evenly_spaced(6, Run(100, 120))
  judge = Judge(with_tight_limits(Plant { ..recipe.plant(), blower }, base, seed))
  similar = studied(judge, [base])[0]
  timetables = List.filled_by(8, i => {
    evenly_spaced(6, Run(100 + rng.between(-i * i, i * i), 120 + rng.between(-i * i, i * i)))
  })

  trials = judge.try_batch(timetables)
  var probes = timetables.map(timetable => Probe(judge, timetable))
  var batch = Batch(judge.simulator.machine)
  while not probes.all(probe => probe.is_known()) {
    batch.clear()
    for edit probe in probes { probe.load(judge, similar.tanks, edit batch) }
    batch.run_day(judge.simulator.machine)
    for k, edit probe in probes {
      before = probe.trial.excess
      probe.collect(judge, similar.threats, batch)
      expect before <= probe.trial.excess <= trials[k].excess
    }
  }

  expect probes.map(probe => probe.trial) == trials
}

// Follows a blower that's never on to its end, from tanks that are far too full.
fn follow_from_full_tanks(judge: Judge) -> Trial {
  var probe = Probe(judge, never_on()), batch = Batch(judge.simulator.machine)
  while not probe.is_known() {
    batch.clear()
    probe.load(judge, [Contents { ammonia: 500.0 }], edit batch)
    batch.run_day(judge.simulator.machine)
    probe.collect(judge, [], batch)
  }

  probe.trial
}

test "a full run that comes out below its screen stops the search" {
  permit = Permit { ammonia: Ceilings { peak: 22.0, mean: none } }
  judge = Judge(Plant { ..village(), dry: steady(5.0, 21.0, 0.0), limits_mg_per_l: permit })
  expect follow_from_full_tanks(judge).passes()

  // These are for a plant that washes out far sooner.
  bounds = Judge(village()).bounds
  expect follow_from_full_tanks(Judge { ..judge, bounds }) fails :wrong_bound
}
