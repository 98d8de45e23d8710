import ./timetable { evenly_spaced }

const blower = Blower { kilowatts: 1.0, min_run_minutes: 30, min_rest_minutes: 20 }

// Returns the lengths of the timetable's runs and rests, by watching the blower for two days.
fn spells(timetable: Timetable) -> List<(Bool, Int)> {
  states = List.filled_by(2 * 1440, minute => timetable.is_on(minute % 1440))
  all = states.chunks_by(is_on => is_on).map(spell => (spell[0], spell.size))
  if all.size <= 2 { [] } else { copy all[1..all.size - 1] }
}

test "a walk of variations never cuts a run or a rest short" (seed: u32) {
  var rng = random.new(seed), timetable = evenly_spaced(9, Run { start: 150, minutes: 100 })
  var scratch = Scratch()
  for _ in 0..20 {
    for _ in 0..20 {
      timetable = vary(timetable, blower, edit rng, edit scratch) else continue
    }

    for (is_on, minutes) in spells(timetable) {
      expect minutes >= if is_on { 30 } else { 20 }
    }
  }
}

test "a walk can leave never on and always on, and gains and loses runs" {
  var rng = random.new(1), timetable = each(never_on(), always_on()), gains = 0, losses = 0
  var scratch = Scratch()
  for _ in 0..2000 {
    varied = vary(timetable, blower, edit rng, edit scratch) else continue
    gains += Int(varied.runs.size > timetable.runs.size)
    losses += Int(varied.runs.size < timetable.runs.size)
    timetable = varied
  }

  expect gains > 20 and losses > 20
}

fn to_timetable(spans: [Span]) -> Timetable? {
  var timetable = always_on()
  if fill(edit timetable, spans) { timetable } else { none }
}

test "a run that's moved back over midnight becomes the day's last" {
  expect to_timetable([Span { start: -10, end: 30 }, Span { start: 100, end: 200 }])
    == Timetable { runs: [Run { start: 100, minutes: 100 }, Run { start: 1430, minutes: 40 }] }
  expect to_timetable([Span { start: 10, end: 10 }]) is none
}
