// What the operator reads.
import printf
import unicode { Align }
import ./comparison { Comparison, Objection }
import ./forecast { AtStart, Forecast }
import ./limits { Limit }
import ./plant { Plant, minutes_per_day }
import ./search { Finding }
import ./storm { Storm }
import ./tariff { Cost, Tariff, bill }
import ./timetable { Timetable, always_on }
import ./window { ClockTime }

pub fn report(works: Plant, finding: Finding) -> Text {
  tried = finding.tried.with_commas()
  var sections: List<Text> = match finding.verdict {
    :recommended(choice) => [
      if finding.comparison is some(:kept) {
        "Keep your current timetable. Nothing cheaper passed, of {tried} tried:\n"
      } else {
        "The cheapest passing timetable, of {tried} tried:\n"
      },
      runs_table(choice.timetable),
      summary(works, choice.timetable) + saving_line(works, finding.comparison),
      limits_table(works, choice.forecast),
    ]
    :none_passed(nearest) => [
      "No timetable passed, of {tried} tried. This is the outflow of the nearest miss:\n",
      limits_table(works, nearest),
    ]
  }

  untried = works.storms.filter_map(untried_starts)
  if finding.verdict is :recommended(_) and not untried.is_empty() {
    sections.push(untried.join(""))
  }

  sections.join("\n")
}

// Returns a line of warning, if the storm's window has a minute that isn't one of its starts.
fn untried_starts(storm: Storm) -> Text? {
  window = storm.window()
  (tried, possible) = (window.starts().size, window.minutes())
  if tried == possible { return none }
  name = printf.replace_control_chars(storm.name)
  "{name}: tried {tried} of {possible.with_commas()} possible starts. "
    + "The rest may break a limit. Lower every_minutes to try more.\n"
}

// Gives every reason why the current timetable isn't kept, unless a cheaper one passed.
pub fn objections(comparison: Comparison?) -> List<Text> {
  some(:turned_down(reasons)) = comparison else return []
  reasons.map(in_words)
}

fn in_words(objection: Objection) -> Text {
  match objection {
    :breaks_minimum => "a run or a rest is shorter than the blower's minimum"
    :levels_unknown => "its levels can't be worked out"
    :misses_limit(limit, level) => {
      how = if level > limit.mg_per_l { "over" } else { "within the tolerance of" }
      "its {title(limit)} of {printed(level)} is {how} the limit of {ceiling(limit)}"
    }
  }
}

fn runs_table(timetable: Timetable) -> Text {
  if timetable.runs.is_empty() { return "Leave the blower off all day.\n" }
  if timetable.is_always_on() { return "Run the blower all day.\n" }

  var rows: List<List<Text>> = [["on", "off", "run", "rest"]]
  for i, run in timetable.runs {
    rows.push([
      clock(run.start),
      clock(run.end()),
      "{run.minutes} min",
      "{timetable.rest_after(i)} min",
    ])
  }

  unicode.format_table(rows, [:left, :left, :right, :right])
}

fn clock(minute: Int) -> Text { "{ClockTime { minute: minute % minutes_per_day }}" }

fn summary(works: Plant, timetable: Timetable) -> Text {
  tariff = Tariff(works.prices_per_kwh)
  minutes = timetable.minutes_on()
  energy = (works.blower.kilowatts * F64(minutes) / 60.0).to_fixed(1)
  cost = money(works, tariff.cost(timetable))
  nonstop = money(works, tariff.cost(always_on()))
  "Each day: {minutes} min of air, {energy} kWh, costing {cost} (nonstop would cost {nonstop}).\n"
}

fn saving_line(works: Plant, comparison: Comparison?) -> Text {
  some(:dearer(cost, saving)) = comparison else return ""
  "Your current timetable costs {money(works, cost)}, so this saves {money(works, saving)} a day.\n"
}

fn money(works: Plant, cost: Cost) -> Text { bill(cost, works.blower).to_fixed(2) }

fn limits_table(works: Plant, forecast: Forecast) -> Text {
  var heading: List<Text> = ["mg/L", "dry"]
  for storm in works.storms {
    heading.push(storm.name)
    if storm.has_window() { heading.push("from") }
  }

  heading += ["limit", "used"]
  rows = [heading]
    + limits.supplied(works.limits_mg_per_l).map(limit => limit_row(works, limit, forecast))
  unicode.format_table(rows, [Align.left] + List.filled(heading.size - 1, Align.right))
}

fn limit_row(works: Plant, limit: Limit, forecast: Forecast) -> List<Text> {
  dry = limit.level(forecast.dry)
  var row: List<Text> = [title(limit), printed(dry)]
  for i, starts in forecast.storms {
    worst = starts.map(at => limit.level(at.outflow)).max() else panic("a storm has a start")
    row.push(printed(worst))
    if works.storms[i].has_window() { row.push(start_that_gives(worst, limit, starts, dry)) }
  }

  highest = limit.level(forecast.worst())
  row += [ceiling(limit), "{(100.0 * highest / limit.mg_per_l).to_fixed(1)}%"]
  if highest > limit.mg_per_l { row.push("over") }
  row
}

fn title(limit: Limit) -> Text { "{limit.pollutant.title} {limit.measure.name}" }
fn ceiling(limit: Limit) -> Text { limit.mg_per_l.without_exponent() }
fn printed(level: F64) -> Text { level.to_fixed(3) }

// This goes by what's printed, so that digits that the operator can't see don't choose the start.
fn start_that_gives(worst: F64, limit: Limit, starts: [AtStart], dry: F64) -> Text {
  if worst <= dry or printed(worst) == printed(dry) { return "-" }
  first = starts.first_where(at => printed(limit.level(at.outflow)) == printed(worst))
  clock(first?.start else panic("the worst is one of the levels"))
}
