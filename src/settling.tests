// These tanks hold 4 days of inflow, so their start has washed out after 500.
const four_days = Pace { steps_per_minute: 1, residence_days: 4.0 }

// Notes a level that has risen to 99 mg/L, and then one that hasn't moved.
fn has_settled(drift: F64, margin: F64, dry_days: Int) -> Bool {
  var day = Settling(four_days)
  for moved in [drift, 0.0] {
    day.note_level(99.0 - moved, 99.0)
    day.note_drift(moved, margin)
  }

  day.is_done(dry_days)
}

test "a tank has to repeat, and be near the cycle too" {
  expect has_settled(0.001, margin: 0.006, dry_days: 1)
  expect not has_settled(0.001, margin: 0.004, dry_days: 500)
  expect not has_settled(0.003, margin: 1.0, dry_days: 500)
}

test "once the start has washed out, a tank either repeats or never settles" {
  expect has_settled(0.001, margin: 0.004, dry_days: 501)
  expect has_settled(each(0.003, F64.nan()), margin: 1.0, dry_days: 501) fails :never_settles
}

test "the bounds are told just how far a settled tank can have moved" {
  most = most_drift(four_days, 99.0)
  expect has_settled(0.999 * most, margin: 1.0, dry_days: 1)
  expect not has_settled(1.001 * most, margin: 1.0, dry_days: 1)
}
