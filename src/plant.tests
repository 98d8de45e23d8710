import ./samples { town_file }
import ./window { Window }

fn refusal(from: Str, to: Str) -> Text {
  _ = parse(town_file.replace(from, to)) catch e { return "{e}" }
  "accepted"
}

test "the example is read, with its defaults" {
  plant = parse(town_file)
  expect plant.tanks.map(tank => tank.aerated) == [false, true, true]
  expect plant.storms.flat_map(storm => storm.arrivals().map(arrival => arrival.days())) == [1, 2]
  expect plant.dry.nitrate_mg_per_l == [0.0]
  expect plant.limits_mg_per_l.nitrate == Ceilings { peak: 8.0, mean: none }
}

test "a series is spread evenly over the day" {
  expect [0, 479, 480, 959, 960, 1439].map(minute => at_minute([1, 2, 3], minute))
    == [1, 1, 2, 2, 3, 3]
}

test refusal {
  `: 1000`, `: 0`           => `"tanks[0].volume_m3": must be from 0.000001 to 1e9`
  `: 1000`, `: 1e999`       => `"tanks[0].volume_m3": is out of range`
  `: 1000`, `: "NaN"`       => `"tanks[0].volume_m3": must be from 0.000001 to 1e9`
  `: 800`, `: -1`           => `"recycle_m3_per_hour": must be 0, or from 0.000001 to 1e9`
  `: 30,`, `: 30.5,`        => `"blower.min_run_minutes": must be a whole number`
  `: 20 `, `: 0 `           => `"blower.min_rest_minutes": must be 1 to 1440`
  `"days": 2`, `"days": 0`  => `"storms[1].days": must be at least 1`
  `[1]`, `[]`               => `"storms[1].inflow.nitrate_mg_per_l": needs a count that divides 1440`
  `[28, 26, `, `[`          => "accepted"
  `[28, `, `[`              => `"dry.ammonia_mg_per_l": needs a count that divides 1440`
  `: 8 `, `: 8, "peak": 9 ` => `"limits_mg_per_l.nitrate.peak": appears twice`
  `0.36`, `-0.36`           => "accepted"
}

test "a misspelled limit and a day without flow are refused" {
  expect refusal("total_nitrogen", "total_nitrogn").ends_with("Did you mean total_nitrogen?")
  expect refusal("[620, 660, 920, 840, 880, 800]", "[0]")
    == `"storms[1].inflow": needs some flow during the day`
}

test "a plant needs a tank and a limit" {
  expect parse(`{"tanks":[]}`) fails json.Error { path: "tanks", .. }
  expect parse(`{"limits_mg_per_l":{}}`) fails json.Error { path: "limits_mg_per_l", .. }
  expect parse(`{"limits_mg_per_l":{"ammonia":{}}}`) fails json.Error {
    path: "limits_mg_per_l.ammonia",
    ..,
  }
}

// Reads a storm with these fields. RAIN and INFLOW stand for ones with no mistake.
fn storm_with(fields: Str) -> Storm {
  whole = fields
    .replace("RAIN", `"rain": {"minutes": 60, "flow_m3_per_hour": [5]}`)
    .replace("INFLOW", `"inflow": {"flow_m3_per_hour": [5], "ammonia_mg_per_l": [9]}`)
  parse(town_file.replace(`"storms": [`, `"storms": [{"name": "x", ` + whole + "},")).storms[0]
}

test "rain is clean, and starts every half hour of the day, unless the file says otherwise" {
  storm = storm_with("RAIN")
  expect storm.kind is :rain(rain, _)
    and rain.ammonia_mg_per_l == [0.0]
    and rain.nitrate_mg_per_l == [0.0]
  expect storm.window() == Window { first: 0, last: 1439, step: 30 }
  expect storm_with(`RAIN, "between": ["22:00", "02:05"], "every_minutes": 7`).window()
    == Window { first: 1320, last: 125, step: 7 }
  expect storm_with("INFLOW").window().starts() == [0]
}

test "a storm's fields read back as the same storm" {
  storm = storm_with(each(`INFLOW, "days": 3`, "RAIN", `RAIN, "between": ["22:00", "02:05"]`))
  expect Storm.from_stand_in(storm.stand_in()) == storm
}

fn storm_refusal(fields: Str) -> Text {
  _ = storm_with(fields) catch e { return "{e}".replace("storms[0]", "…") }
  "accepted"
}

test storm_refusal {
  `RAIN, INFLOW`                                 => `"…": can't have both rain and inflow`
  `"days": 2`                                    => `"…": needs either rain or inflow`
  `RAIN, "days": 1`                              => `"…": can't have days with rain`
  `INFLOW, "every_minutes": 30`                  => `"…": can't have every_minutes with inflow`
  `INFLOW, "between": ["00:00", "00:00"]`        => `"…": can't have between with inflow`
  `INFLOW, "days": null`                         => `"….days": is null`
  `INFLOW, "rain": null`                         => `"….rain": is null`
  `RAIN, "every_minutes": 0`                     => `"….every_minutes": must be 1 to 1440`
  `RAIN, "every_minutes": 1441`                  => `"….every_minutes": must be 1 to 1440`
  `RAIN, "every_minutes": 1440`                  => "accepted"
  `RAIN, "between": ["22:00", "24:00"]`          => `"….between[1]": must be a time from 00:00 to 23:59`
  `RAIN, "between": ["22:00"]`                   => `"….between": has the wrong number of items`
  `RAIN, "between": ["22:00", "23:00", "23:30"]` => `"….between[2]": has the wrong number of items`
}

fn rain_refusal(minutes: Int, flows: Str, more: Str) -> Text {
  storm_refusal("\"rain\": \{\"minutes\": {minutes}, \"flow_m3_per_hour\": {flows} {more}}")
}

test rain_refusal {
  10080, "[0, 1e9]", ""                    => "accepted"
  10081, "[1]", ""                         => `"….rain.minutes": must be 1 to 10080`
  0, "[1]", ""                             => `"….rain.minutes": must be 1 to 10080`
  7, "[1, 2]", ""                          => `"….rain": flow_m3_per_hour needs a count that divides minutes`
  7, "[]", ""                              => `"….rain": flow_m3_per_hour needs a count that divides minutes`
  2, "[0, 0]", ""                          => `"….rain": flow_m3_per_hour needs a value above 0`
  2, "[1, -1]", ""                         => `"….rain.flow_m3_per_hour[1]": must be 0, or from 0.000001 to 1e9`
  1, "[1]", `, "ammonia_mg_per_l": [1, 2]` => `"….rain": ammonia_mg_per_l needs a count that divides minutes`
  1, "[1]", `, "nitrate_mg_per_l": []`     => `"….rain": nitrate_mg_per_l needs a count that divides minutes`
}

fn current_refusal(runs: Str) -> Text {
  refusal(`"dry":`, `"current_timetable": ` + runs + `, "dry":`).replace("current_timetable", "…")
}

test current_refusal {
  `[]`                                       => "accepted"
  `[["07:00", "07:00"]]`                     => "accepted"
  `[["07:01", "07:00"]]`                     => "accepted"
  `[["22:30", "01:00"], ["01:01", "22:29"]]` => "accepted"
  `[["22:30", "01:00"], ["01:00", "02:00"]]` => `"…": has runs that overlap or touch`
  `[["22:30", "01:00"], ["00:10", "00:20"]]` => `"…": has runs that overlap or touch`
  `[["01:00", "02:00"], ["01:00", "02:00"]]` => `"…": has runs that overlap or touch`
  `[["01:00", "02:00"], ["02:00", "01:00"]]` => `"…": has runs that overlap or touch`
  `[["07:00", "07:00"], ["09:00", "10:00"]]` => `"…": has runs that overlap or touch`
  `[["22:00", "24:00"]]`                     => `"…[0][1]": must be a time from 00:00 to 23:59`
  `[["7:00", "08:00"]]`                      => `"…[0][0]": must be a time from 00:00 to 23:59`
  `[["07:00"]]`                              => `"…[0]": has the wrong number of items`
  `[["07:00", "08:00", "09:00"]]`            => `"…[0][2]": has the wrong number of items`
  `[[420, 480]]`                             => `"…[0][0]": must be a string`
  `["07:00", "08:00"]`                       => `"…[0]": must be a list`
  `"07:00"`                                  => `"…": must be a list`
  `null`                                     => `"…": is null`
}

test "a limit can't be null, even beside one that's given" {
  expect refusal(`"peak": 8`, `"peak": 8, "mean": null`)
    == `"limits_mg_per_l.nitrate.mean": is null`
}
