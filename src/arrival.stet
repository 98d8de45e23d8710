// The ways in which a plant's storms can come. Each is tried on its own, from the dry cycle.
import ./feed { Day, day_of, days_of_rain, rainy_day }
import ./plant { Minute, Plant, Storm }
import ./window { Window }

// A storm at one of its starts. Its first day begins at the midnight before that.
pub data Arrival { storm: read Storm, start: Minute }

// What the operator asked for, in terms of the file's own fields.
pub spec fn may_start(storm: Storm, minute: Minute) -> Bool {
  if storm.rain is none { return minute == 0 }
  step = storm.every_minutes else 30
  times = storm.between else return minute % step == 0
  Window { first: times[0].minute, last: times[1].minute, step }.has_start(minute)
}

// Returns each storm's in turn, from the beginning of its window.
pub fn arrivals(works: Plant) -> List<Arrival> {
  // Every start that the operator asked for is there, and no other.
  claim every storm in works.storms {
    every minute: Minute {
      if may_start(storm, minute) {
        any arrival in result { identical(arrival.storm, storm) and arrival.start == minute }
      }
    }
  }

  claim every arrival in result {
    may_start(arrival.storm, arrival.start)
      and any storm in works.storms { identical(arrival.storm, storm) }
  }

  var found = List<Arrival>()
  for storm in works.storms {
    for start in storm.window().starts() { found.push(Arrival { storm, start }) }
  }

  found
}

// Returns how many days come before the dry ones.
pub fn Arrival.days(self) -> Int {
  if @storm.rain is some(rain) { days_of_rain(rain, @start) } else { @storm.days else 1 }
}

// Returns how many of those days can differ. The rest repeat them.
pub fn Arrival.kinds(self) -> Int {
  if @storm.rain is none { 1 } else { @days() }
}

// Returns one of its days, counted from 0.
pub fn Arrival.day(self, dry: Day, day: Int) -> Day {
  if @storm.rain is some(rain) { return rainy_day(dry, rain, @start, day) }
  day_of(@storm.inflow else panic("a storm has rain or an inflow"))
}
