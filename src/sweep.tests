import ./plain
import ./plant { Blower, Plant }
import ./samples { village }
import ./timetable { Timetable }

// Tries every timetable in turn with the plain run, and prices it minute by minute.
fn cheapest_by_hand(works: Plant, count: Int, grid: Int) -> Int? {
  var costs = List<Int>()
  for start in 0..1440 / count by grid {
    for minutes in 240..=1440 / count - 180 by grid {
      timetable = Timetable {
        runs: List.filled_by(count, i => Run { start: start + 1440 / count * i, minutes }),
      }

      if plain.run(works, timetable)[0].ammonia.mean > 10.0 - 0.011 { continue }
      var cost = 0
      for minute in 0..1440 {
        if timetable.is_on(minute) {
          cost += if minute < 720 { 100_000 } else { 300_000 }
        }
      }

      costs.push(cost)
    }
  }

  costs.min()
}

test "the sweep finds the cheapest passing timetable for each number of runs" {
  set_time_limit(120s)
  standings = sweep(Judge(village()), 60)
  expect standings.map(standing => standing.best.passes()) == [false, true, true, true, true]
  for count in 1..=3 {
    expect standings[1 + count].best.cost == cheapest_by_hand(village(), count, 60)
  }
}

test "the sweep goes on past a wave that fails, and stops after one that passes" {
  set_time_limit(120s)
  judge = Judge(village())
  standing = sweep_count(judge, 1, 15)
  all = first_runs_by_cost(judge, 1, 15)
  expect standing.best.passes() and batches_per_wave * lane_count < standing.tried < all.size
}

test "every timetable in the sweep keeps the minimums" (blower: Blower, count: Minutes) {
  judge = Judge(Plant { ..village(), blower })
  for first in first_runs_by_cost(judge, count, 13) {
    expect evenly_spaced(count, first).keeps_minimums(blower)
  }
}

test "minimums that don't fit in a day leave only never and always" {
  blower = Blower { kilowatts: 1.0, min_run_minutes: 1000, min_rest_minutes: 441 }
  expect sweep(Judge(Plant { ..village(), blower }), 1).map(standing => standing.best.timetable)
    == [never_on(), always_on()]
}
