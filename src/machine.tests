import ./plant { Amount, Inflow, Positive, Tank }
import ./samples { rain_between, shower, steady, village, wet_days }

// A Machine's types check that its steps are gentle, so this would panic if one weren't.
fn check_machine(
  volumes: [Positive; 2],
  flows: [Positive; 2],
  recycle: Amount,
  reactions: [Reaction; 2],
) {
  works = Plant {
    ..village(),
    tanks: volumes.map(volume_m3 => Tank { volume_m3, aerated: true }),
    recycle_m3_per_hour: recycle,
    nitrification: reactions[0],
    denitrification: reactions[1],
    dry: steady(flows[0], 1e9, 0.0),
    storms: [wet_days(1, steady(flows[1], 1e-6, 1e9))],
  }

  rainy = Plant { ..works, storms: [rain_between(0, 0, 1, shower(720, flows[1], 1e9))] }
  for stormy in [works, rainy] {
    Machine { intakes, vessels, .. } = Machine(stormy, Pace(stormy))
    expect is_gentle(intakes, vessels)
  }
}

test "any plant that can be read has gentle steps" (
  volumes: [Positive; 2],
  flows: [Positive; 2],
  recycle: Amount,
  reactions: [Reaction; 2],
) {
  check_machine(volumes, flows, recycle, reactions)
}

test "so does one at the ends of the ranges" {
  slow = Reaction { mg_per_l_per_hour: 0.0, half_saturation_mg_per_l: 1e9 }
  quick = Reaction { mg_per_l_per_hour: each(1e-6, 1e9), half_saturation_mg_per_l: 1e-6 }
  check_machine(
    [each(1e-6, 1e9), 1e9],
    [each(1e-6, 1e9), each(1e-6, 1e9)],
    each(0.0, 1e9),
    each([slow, quick], [quick, slow], [slow, slow]),
  )
}

test "a period is as long as it can be, with no change of inflow inside it" {
  expect Machine(village(), Pace(village())).periods == 1

  dry = Inflow { flow_m3_per_hour: [1.0, 1.0, 2.0, 2.0], ammonia_mg_per_l: [5.0] }
  inflow = Inflow { ..steady(1.0, 5.0, 0.0), nitrate_mg_per_l: [0.0, 0.0, 1.0] }
  works = Plant { ..village(), dry, storms: [wet_days(1, inflow)] }
  expect Machine(works, Pace(works)).periods == 6
}

test "the lanes get each minute of a rain once, on whichever day it falls" {
  works = Plant { ..village(), storms: [rain_between(1433, 7, 7, shower(10, 50.0, 0.0))] }
  wet = Machine(works, Pace(works)).intakes.map(day => day.count(intake => intake.flow == 150.0))
  expect wet == [0, 7, 3, 10, 10]
}
