import ./plant { Blower, Plant }
import ./samples { village }
import ./timetable { Run, Timetable, always_on }

fn one_run(start: Int, minutes: Int) -> Timetable { Timetable { runs: [Run(start, minutes)] } }

// Enters the timetables against a blower that's always on, and returns the best.
fn winner(timetables: [Timetable]) -> Timetable {
  blower = Blower { kilowatts: 1.0, min_run_minutes: 1, min_rest_minutes: 1 }
  judge = Judge(Plant { ..village(), blower, prices_per_kwh: [0.1] })
  var contest = Contest(judge, judge.try_batch([always_on()])[0])
  for timetable in timetables { contest.enter(Probe(judge, timetable)) }

  var batch = Batch(judge.simulator.machine)
  while contest.waiting() > 0 {
    batch.clear()
    contest.load(judge, judge.simulator.clean_tanks(), edit batch)
    batch.run_day(judge.simulator.machine)
    contest.collect(judge, [], batch)
    contest.review()
  }

  expect contest.standing().tried == timetables.size
  contest.standing().best.timetable
}

test "a cheaper timetable that misses doesn't keep a dearer one that passes from winning" {
  (miss, cheap, dear) = (one_run(0, 100), one_run(0, 900), one_run(0, 1000))
  expect winner(each([miss, cheap, dear], [dear, miss, cheap], [cheap, dear, miss])) == cheap
  expect winner([miss]) == always_on()
}

test "of two that are as good, the earlier wins, whichever is known first" {
  (morning, night) = (one_run(0, 900), one_run(each(540, 1000), 900))
  expect winner([morning, night]) == morning
  expect winner([night, morning]) == night
}
