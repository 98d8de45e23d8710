import random
import ./plant { Blower, Plant }
import ./samples { Recipe, with_tight_limits }
import ./timetable { Run, evenly_spaced }

test "a probe's excess only rises, and ends as just what a full run gives" (
  recipe: Recipe,
  seed: u32,
) {
  set_time_limit(120s)
  var rng = random.new(seed)
  blower = Blower { kilowatts: 1.0, min_run_minutes: 1, min_rest_minutes: 1 }
  base = evenly_spaced(6, Run(100, 120))
  judge = Judge(with_tight_limits(Plant { ..recipe.plant(), blower }, base, seed))
  similar = studied(judge, [base])[0]
  timetables = List.filled_by(8, i => {
    evenly_spaced(6, Run(100 + rng.between(-i * i, i * i), 120 + rng.between(-i * i, i * i)))
  })

  trials = judge.try_batch(timetables)
  var probes = timetables.map(timetable => Probe(judge, timetable))
  var batch = Batch(judge.simulator.machine)
  while not probes.all(probe => probe.is_known()) {
    batch.clear()
    for edit probe in probes { probe.load(judge, similar.tanks, edit batch) }
    batch.run_day(judge.simulator.machine)
    for k, edit probe in probes {
      before = probe.trial.excess
      probe.collect(judge, similar.threats, batch)
      expect before <= probe.trial.excess <= trials[k].excess
    }
  }

  expect probes.map(probe => probe.trial) == trials
}
