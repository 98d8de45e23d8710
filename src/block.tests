import ./tariff { Tariff }
import ./timetable { evenly_spaced }

// Cuts a block down to single timetables, and checks each against every block that it's in.
fn singles(block: Block, tariff: Tariff) -> List<Run> {
  firsts = if block.size() == 1 {
    List.filled(1, block.corner())
  } else {
    block.halves().flat_map(half => singles(half, tariff))
  }

  expect firsts.size == block.size()
  (least, most) = (block.least_air(), block.most_air())
  for first in firsts {
    timetable = evenly_spaced(block.count, first)
    expect fits_in(least, timetable) and fits_in(timetable, most)
    expect tariff.least_cost(least, most) <= tariff.cost(timetable)
    expect (block.corner().minutes, block.corner().start) <= (first.minutes, first.start)
  }

  firsts
}

fn fits_in(inner: Timetable, outer: Timetable) -> Bool {
  var has_air = [false; 1440]
  for run in outer.runs {
    for minute in run.start..run.end() {
      expect not has_air[minute % 1440]
      has_air[minute % 1440] = true
    }
  }

  inner.runs.all(
    run => List.filled_by(run.minutes, i => has_air[(run.start + i) % 1440]).all(on => on)
  )
}

test "a block's parts are its timetables once each, and every one keeps the minimums" (
  run: Minutes,
  rest: Minutes,
  pick: u16,
  step: u8,
) {
  shrink = 1 + Int(pick) % 50
  blower = Blower {
    kilowatts: 1.0,
    min_run_minutes: run.ceil_div(shrink),
    min_rest_minutes: rest.ceil_div(shrink),
  }

  most_runs = 1440 / (blower.min_run_minutes + blower.min_rest_minutes)
  if most_runs == 0 { return }
  count = 1 + Int(pick) % most_runs
  grid = 1 + (120 + Int(step)) / count

  var expected = List<Run>()
  for minutes in blower.min_run_minutes..=1440 / count - blower.min_rest_minutes by grid {
    for start in 0..1440.ceil_div(count) by grid { expected.push(Run(start, minutes)) }
  }

  found = singles(Block.whole(blower, count, grid), Tariff([0.2, -0.1, 0.3, -0.4, 0]))
  expect found.sorted_by(first => (first.minutes, first.start)) == expected
  expect found.all(first => evenly_spaced(count, first).keeps_minimums(blower))
}
