// Guesses which storm days are worth a screen's time, from the full run of a similar timetable.
// These guesses affect only how long a search takes.
import ./limits { Limit, Outflow }
import ./machine { Weather, dry }

// A storm that took a limit's level `lift` mg/L above a dry day's, within `days` of its start.
pub data Threat { weather: Weather, limit: Limit, lift: F64, days: Int }

// Takes in a storm's day. `outflows` has the dry day's, and each storm's worst before this day.
pub fn note(
  edit threats: List<Threat>,
  permit: [Limit],
  outflows: [Outflow],
  weather: Weather,
  days: Int,
  today: Outflow,
) {
  for limit in permit {
    level = limit.level(today)
    so_far = max(limit.level(outflows[dry]), limit.level(outflows[weather]))
    if level <= so_far + limits.tolerance(so_far) { continue }
    threats.retain(old_one => old_one.weather != weather or old_one.limit != limit)
    threats.push(Threat { weather, limit, lift: level - limit.level(outflows[dry]), days })
  }
}

// How many days of a storm to try, and the highest share of a limit that they're expected to use.
pub data Visit { weather: Weather, days: Int, share: F64 }

// A storm is only tried if it's expected to come this close to deciding a limit.
const near = 0.99

// Returns the storms to try for a timetable with this dry day, with the worst first.
pub fn visits(threats: [Threat], dry_day: Outflow) -> List<Visit> {
  var found = List<Visit>()
  for Threat { weather, limit, lift, days } in threats {
    level = limit.level(dry_day) + lift
    if level < near * limit.mg_per_l { continue }
    if threats.any(other => other.limit == limit and level < near * (level - lift + other.lift)) {
      continue
    }

    share = level / limit.mg_per_l
    if edit found.first_where(visit => visit.weather == weather) is some(visit) {
      (visit.days, visit.share) = (max(visit.days, days), max(visit.share, share))
    } else {
      found.push(Visit { weather, days, share })
    }
  }

  found.sort_by(visit => -visit.share)
  found
}
