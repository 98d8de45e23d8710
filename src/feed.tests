import random
import ./samples { Recipe, any_rain, shower, steady }

test "rain adds to the sewage of its time of day, and carries on past midnight" {
  dry = day_of(Inflow { flow_m3_per_hour: [100.0, 300.0], ammonia_mg_per_l: [20.0, 40.0] })
  rain = Rain { minutes: 120, flow_m3_per_hour: [100.0, 400.0], nitrate_mg_per_l: [10.0] }
  (today, tomorrow) = (rainy_day(dry, rain, 1410, 0), rainy_day(dry, rain, 1410, 1))
  expect today[..1410] == dry[..1410] and tomorrow[90..] == dry[90..]
  expect today[1410..].all(feed => feed == Feed { flow: 400.0, ammonia: 30.0, nitrate: 2.5 })
  expect tomorrow[..30].all(feed => feed == Feed { flow: 200.0, ammonia: 10.0, nitrate: 5.0 })
  expect tomorrow[30..90].all(feed => feed == Feed { flow: 500.0, ammonia: 4.0, nitrate: 8.0 })
}

test "a day only counts if some of the rain's minutes are in it" {
  expect [0, 1380, 1381].map(start => days_of_rain(shower(60, 1.0, 0.0), start)) == [1, 1, 2]
  expect [0, 1, 1439].map(start => days_of_rain(shower(10080, 1.0, 0.0), start)) == [7, 8, 8]
}

test "a minute may have no sewage, or no water at all" {
  dry = day_of(Inflow { ..steady(1.0, 20.0, 3.0), flow_m3_per_hour: [0.0, 1.0] })
  rain = Rain { minutes: 2, flow_m3_per_hour: [0.0, 8.0], ammonia_mg_per_l: [5.0] }
  expect rainy_day(dry, rain, 0, 0)[..2] == [dry[0], Feed { flow: 8.0, ammonia: 5.0, nitrate: 0.0 }]
}

// Returns the water, the ammonia and the nitrate that some minutes bring.
fn loads(feeds: [Feed]) -> List<F64> {
  [
    feeds.sum(feed => feed.flow),
    feeds.sum(feed => feed.flow * feed.ammonia),
    feeds.sum(feed => feed.flow * feed.nitrate),
  ]
}

fn stretched(parts: [Amount], minutes: Int) -> List<Amount> {
  parts.flat_map(part => List.filled(minutes / parts.size, part))
}

test "the days bring all of the rain's water and nitrogen, just once" (
  recipe: Recipe,
  start: Minute,
  seed: u32,
) {
  var rng = random.new(seed)
  rain = any_rain([3, 1440, 10080][rng.below(3)], edit rng)
  flows = stretched(rain.flow_m3_per_hour, rain.minutes)
  ammonia = stretched(rain.ammonia_mg_per_l, rain.minutes)
  nitrate = stretched(rain.nitrate_mg_per_l, rain.minutes)
  fallen = loads(List.filled_by(rain.minutes, i => Feed {
    flow: flows[i],
    ammonia: ammonia[i],
    nitrate: nitrate[i],
  }))

  dry = day_of(recipe.plant().dry)
  days = List.filled_by(days_of_rain(rain, start), day => rainy_day(dry, rain, start, day))
  for i, total in loads(days.flat_map(day => day)) {
    expect total.is_near(F64(days.size) * loads(dry)[i] + fallen[i], 1e-11 * total)
  }
}
