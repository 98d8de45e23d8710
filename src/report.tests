import ./confirmation { Recommendation, Verdict }
import ./limits { Level, Outflow }
import ./plant { Minute }
import ./samples { rain_between, shower, steady, town, village, wet_days }
import ./timetable { Run, never_on }
import ./window { Window }

fn outflow(mg_per_l: F64) -> Outflow {
  Outflow {
    ammonia: Level { peak: mg_per_l, mean: mg_per_l / 2.0 },
    nitrate: Level { peak: 6.0, mean: 4.0 },
    total_nitrogen: Level { peak: 9.0, mean: 4.0 + mg_per_l / 2.0 },
  }
}

fn at(start: Minute, mg_per_l: F64) -> AtStart { AtStart { start, outflow: outflow(mg_per_l) } }

test "a recommendation shows its runs, its cost and how close each limit is" {
  timetable = Timetable {
    runs: [Run { start: 425, minutes: 55 }, Run { start: 1380, minutes: 125 }],
  }

  forecast = Forecast { dry: outflow(2.0), storms: [[at(0, 4.0)], [at(0, 3.0)]] }

  choice = Recommendation { timetable, forecast }
  expect report(town(), Finding { verdict: :recommended(choice), tried: 1234 }) == """
    The cheapest passing timetable, of 1,234 tried:

    on     off        run     rest
    07:05  08:00   55 min  900 min
    23:00  01:05  125 min  360 min

    Each day: 180 min of air, 330.0 kWh, costing 47.39 (nonstop would cost 495.00).

    mg/L                   dry  cloudburst  wet spell  limit   used
    ammonia peak         2.000       4.000      3.000      5  80.0%
    ammonia mean         1.000       2.000      1.500      3  66.7%
    nitrate peak         6.000       6.000      6.000      8  75.0%
    total nitrogen mean  5.000       6.000      5.500      7  85.7%

    """
}

test "a miss shows which limit is broken, and no timetable" {
  nearest = Forecast { dry: outflow(25.0) }
  expect report(village(), Finding { verdict: :none_passed(nearest), tried: 2 }) == """
    No timetable passed, of 2 tried. This is the outflow of the nearest miss:

    mg/L             dry  limit    used
    ammonia mean  12.500     10  125.0%  over

    """
}

test runs_table {
  never_on()  => "Leave the blower off all day.\n"
  always_on() => "Run the blower all day.\n"
}

// Returns the cells of a rain that starts at 23:00, 00:00 and 01:00.
fn rain_cells(dry: F64, levels: [F64; 3]) -> Text {
  storm = rain_between(1380, 60, 60, shower(60, 1.0, 0.0))
  limit = Limit { pollutant: :ammonia, measure: :peak, mg_per_l: 50.0 }
  forecast = Forecast {
    dry: outflow(dry),
    storms: [[at(1380, levels[0]), at(0, levels[1]), at(60, levels[2])]],
  }

  limit_row(Plant { ..village(), storms: [storm] }, limit, forecast)[2..4].join(" ")
}

test rain_cells {
  2.0, [3.0, 4.0, 5.0]       => "5.000 01:00"
  2.0, [3.0, 4.9996, 5.0004] => "5.000 00:00"
  2.0, [5.0, 5.0, 5.0]       => "5.000 23:00"
  1.9996, [2.0, 2.0004, 2.0] => "2.000 -"
  2.0004, [2.0, 2.0006, 2.0] => "2.001 00:00"
  10.0, [9.999, 9.0, 9.0]    => "9.999 -"
  9.999, [9.0, 9.0, 10.0]    => "10.000 01:00"
}

// Returns what follows the table of levels.
fn ending(storms: [Storm], comparison: Comparison?, has_passed: Bool) -> Text {
  works = Plant { ..village(), storms: copy storms }
  forecast = Forecast {
    dry: outflow(1.0),
    storms: storms.map(storm => storm.arrivals().map(arrival => at(arrival.start, 1.0))),
  }

  verdict: Verdict = if has_passed {
    :recommended(Recommendation { timetable: never_on(), forecast })
  } else {
    :none_passed(forecast)
  }

  whole = report(works, Finding { verdict, tried: 2, comparison })
  whole.cut_text("%\n").1 else panic("the table has a row")
}

test "a recommendation owns up to every minute of a window that wasn't tried" (
  windows: [Window; 2],
) {
  var storms: List<Storm> = [wet_days(1, steady(1.0, 1.0, 0.0))], lines = ""
  for i, Window { first, last, step } in windows {
    storm = Storm { ..rain_between(first, last, step, shower(60, 1.0, 0.0)), name: "rain {i}" }
    tried = storm.arrivals().size
    storms.push(storm)
    var possible = 1
    while (first + possible - 1) % 1440 != last { possible += 1 }
    if tried == possible { continue }
    lines.add("rain {i}: tried {tried} of {possible.with_commas()} possible starts. ")
    lines.add("The rest may break a limit. Lower every_minutes to try more.\n")
  }

  for comparison in [none, some(Comparison.kept), some(Comparison.dearer(2, 1))] {
    expect ending(storms, comparison, has_passed: true)
      == if lines == "" { "" } else { "\n{lines}" }
  }

  expect ending(storms, none, has_passed: false) == ""
}

test "a storm's name can't break its line" {
  storm = Storm { ..rain_between(0, 1, 2, shower(60, 1.0, 0.0)), name: "a\nb" }
  expect ending([storm], none, has_passed: true).starts_with("\na\u{FFFD}b: tried 1 of 2 ")
}
