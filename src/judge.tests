import ./timetable { Run, evenly_spaced }

fn trial(runs: Int, cost: Cost, excess: F64) -> Trial {
  Trial { timetable: evenly_spaced(runs, Run { start: 0, minutes: 60 }), cost, excess }
}

test "trials are ranked by passing, then cost, then starts, and misses by how near they are" {
  ranked = [
    trial(3, -5, 0.0),
    trial(1, 7, 0.0),
    trial(2, 7, 0.0),
    trial(1, 9, 1e-9),
    trial(1, 0, 2.0),
  ]
  i = each(0..5)
  j = each(0..5)
  expect ranked[i].beats(ranked[j]) == (i < j)
  Standing { best, tried, .. } = standing_of([ranked[i], ranked[j]])
  expect (best, tried) == (ranked[min(i, j)], 2)
}
