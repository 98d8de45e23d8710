// One timetable's outflow in every weather.
import ./limits { Outflow }
import ./plant { Minute, Permit, Plant }

// A storm's worst outflow, when it starts at this time.
pub data AtStart { start: Minute, outflow: Outflow }

// `storms` has a list for each of the plant's storms, from the beginning of its window.
pub data Forecast { dry: Outflow, storms: List<List<AtStart>> = [] }

// It has each start of each of the plant's storms, and no others.
pub spec fn Forecast.covers(self, works: Plant) -> Bool {
  @storms.size == works.storms.size and every i, storm in works.storms {
    @storms[i].size == storm.arrivals().size
      and every j, arrival in storm.arrivals() { @storms[i][j].start == arrival.start }
  }
}

// Returns each level at its highest in any weather.
pub fn Forecast.worst(self) -> Outflow {
  var worst = @dry
  for starts in @storms {
    for at in starts { worst = worst.worst(at.outflow) }
  }

  worst
}

pub fn Forecast.meets(self, permit: Permit) -> Bool {
  @dry.meets(permit) and @storms.all(starts => starts.all(at => at.outflow.meets(permit)))
}

// Says whether both have the same starts, and every level is within that share of its tolerance.
pub fn Forecast.agrees_with(self, plain: Forecast, share: F64 = 1.0) -> Bool {
  if @starts() != plain.starts() { return false }
  for i, starts in @storms {
    for j, at in starts {
      if not at.outflow.agrees_with(plain.storms[i][j].outflow, share) { return false }
    }
  }

  @dry.agrees_with(plain.dry, share)
}

pub fn Forecast.starts(self) -> List<List<Minute>> {
  @storms.map(starts => starts.map(at => at.start))
}
