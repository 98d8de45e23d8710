import ./limits { Level }
import ./plant { Ceilings }

fn peak(mg_per_l: F64) -> Outflow { Outflow { ammonia: Level { peak: mg_per_l } } }

// Returns a dry day and two storms, in which one of the four peaks is `odd` and the others are 10.
fn with_one_peak(place: Int, odd: F64) -> Forecast {
  peaks = List.filled_by(4, i => peak(if i == place { odd } else { 10.0 }))
  Forecast {
    dry: peaks[0],
    storms: [
      [AtStart { start: 60, outflow: peaks[1] }, AtStart { start: 120, outflow: peaks[2] }],
      [AtStart { start: 0, outflow: peaks[3] }],
    ],
  }
}

test "the dry day and each start count toward the worst, and have to meet the limits" {
  place = each(0..4)
  permit = Permit { ammonia: Ceilings { peak: 11.0, mean: none } }
  expect with_one_peak(place, 12.0).worst() == peak(12.0)
  expect with_one_peak(place, 11.0).meets(permit)
  expect not with_one_peak(place, each(11.001, F64.nan())).meets(permit)
}

test "two forecasts only agree if they do on the dry day and at each start" {
  place = each(0..4)
  even = with_one_peak(place, 10.0)
  expect with_one_peak(place, 10.01).agrees_with(even)
  expect not with_one_peak(place, 10.01).agrees_with(even, share: 0.5)
  expect not with_one_peak(place, 10.02).agrees_with(even)
}

test "nor do they agree if their starts differ" {
  even = with_one_peak(0, 10.0)
  var later = copy even
  later.storms[0][1].start += 1
  expect not even.agrees_with(later) and not even.agrees_with(Forecast { dry: even.dry })
}
