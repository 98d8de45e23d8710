// The ways in which a plant's storms can come. Each is tried on its own, from the dry cycle.
import ./feed { Day, day_of, days_of_rain, rainy_day }
import ./plant { Minute, Plant, Storm }

// A storm at one of its starts. Its first day begins at the midnight before that.
pub data Arrival { storm: read Storm, start: Minute }

// Returns each storm's in turn, from the beginning of its window.
pub fn arrivals(works: Plant) -> List<Arrival> {
  var found = List<Arrival>()
  for storm in works.storms {
    for start in storm.window().starts() { found.push(Arrival { storm, start }) }
  }

  found
}

// Returns how many days come before the dry ones.
pub fn Arrival.days(self) -> Int {
  if @storm.rain is some(rain) { days_of_rain(rain, @start) } else { @storm.days else 1 }
}

// Returns how many of those days can differ. The rest repeat them.
pub fn Arrival.kinds(self) -> Int {
  if @storm.rain is none { 1 } else { @days() }
}

// Returns one of its days, counted from 0.
pub fn Arrival.day(self, dry: Day, day: Int) -> Day {
  if @storm.rain is some(rain) { return rainy_day(dry, rain, @start, day) }
  day_of(@storm.inflow else panic("a storm has rain or an inflow"))
}
