// The two kinds of storm, and all that depends on which kind one is.
import json { Json }
import ./feed { Day, day_of, days_of_rain, rainy_day }
import ./plant { Inflow, Minute, Minutes, Rain, highest, minutes_per_day }
import ./window { ClockTime, Window }

pub type Days = Int where it >= 1

pub type StormKind =
  | inflow(Inflow, days: Days)  // It takes the place of the dry inflow for whole days.
  | rain(Rain, Window)          // It's added to the dry inflow, from any of the window's starts.

pub data Storm { name: Text, kind: StormKind }

// Says whether its start is for the operator to give. One with an inflow always starts at midnight.
pub fn Storm.has_window(self) -> Bool { @kind is :rain(_, _) }

pub fn Storm.window(self) -> Window {
  match @kind {
    :inflow(_, _) => Window { first: 0, last: 0, step: 1 }
    :rain(_, window) => window
  }
}

pub spec fn Storm.has_start(self, minute: Minute) -> Bool {
  match @kind {
    :inflow(_, _) => minute == 0
    :rain(_, window) => window.has_start(minute)
  }
}

// Returns a flow that the plant's never exceeds during it. `sewage` is a dry day's highest.
pub fn Storm.highest_flow(self, sewage: F64) -> F64 {
  match @kind {
    :inflow(inflow, _) => highest(inflow.flow_m3_per_hour)
    :rain(rain, _) => sewage + highest(rain.flow_m3_per_hour)
  }
}

// Returns a level of total nitrogen that its own water never exceeds.
pub fn Storm.strength(self) -> F64 {
  match @kind {
    :inflow(inflow, _) => inflow.strength()
    :rain(rain, _) => highest(rain.ammonia_mg_per_l) + highest(rain.nitrate_mg_per_l)
  }
}

// A storm at one of its starts. Each is tried on its own, from the dry cycle, and its first day
// begins at the midnight before that start.
pub data Arrival { storm: read Storm, start: Minute }

// Returns them from the beginning of its window.
pub fn Storm.arrivals(self) -> List<Arrival> {
  // Every start that the operator asked for is there, and no other.
  claim every minute: Minute {
    if @has_start(minute) {
      any arrival in result { arrival.start == minute }
    }
  }

  claim every arrival in result { @has_start(arrival.start) and identical(arrival.storm, self) }

  @window().starts().map(start => Arrival { storm: self, start })
}

// Returns how many days come before the dry ones.
pub fn Arrival.days(self) -> Int {
  match @storm.kind {
    :inflow(_, days) => days
    :rain(rain, _) => days_of_rain(rain, @start)
  }
}

// Returns how many of those days can differ. The rest repeat them.
pub fn Arrival.kinds(self) -> Int {
  match @storm.kind {
    :inflow(_, _) => 1
    :rain(_, _) => @days()
  }
}

// Returns one of its days, counted from 0.
pub fn Arrival.day(self, dry: Day, day: Int) -> Day {
  match @storm.kind {
    :inflow(inflow, _) => day_of(inflow)
    :rain(rain, _) => rainy_day(dry, rain, @start, day)
  }
}

// The rest of this file reads a storm from the plant's file, where its fields say which kind it is.

pub data StormFields {
  name: Text,
  inflow: Inflow? = none,
  days: Days? = none,
  rain: Rain? = none,
  between: [ClockTime; 2]? = none,
  every_minutes: Minutes? = none,
}
  where inflow is not none or rain is not none, "needs either rain or inflow",
    inflow is none or rain is none, "can't have both rain and inflow",
    days is none or rain is none, "can't have days with rain",
    between is none or inflow is none, "can't have between with inflow",
    every_minutes is none or inflow is none, "can't have every_minutes with inflow"

pub StormFields is Json { null_is_none = false }

// What the operator asked for, in terms of the file's own fields.
spec fn may_start(storm: StormFields, minute: Minute) -> Bool {
  if storm.rain is none { return minute == 0 }
  step = storm.every_minutes else 30
  times = storm.between else return minute % step == 0
  Window { first: times[0].minute, last: times[1].minute, step }.has_start(minute)
}

fn StormFields.window(self) -> Window {
  step = @every_minutes else 30
  some([first, last]) = @between else return Window { first: 0, last: minutes_per_day - 1, step }
  Window { first: first.minute, last: last.minute, step }
}

pub Storm is StandIn {
  fn from_stand_in(take fields: StormFields) -> Storm? {
    // The storm has the starts that the operator asked for, and no others.
    claim result is some(storm)
      and every minute: Minute { storm.has_start(minute) == may_start(old fields, minute) }

    // Its water is just what the file says.
    claim if (old fields).rain is some(written) {
      result is some(storm) and storm.kind is :rain(rain, _) and identical(rain, written)
    }

    claim if (old fields).inflow is some(written) {
      result is some(storm)
        and storm.kind is :inflow(inflow, days)
        and identical(inflow, written)
        and days == ((old fields).days else 1)
    }

    kind: StormKind = if fields.rain is some(rain) {
      :rain(rain, fields.window())
    } else {
      :inflow(try fields.inflow, fields.days else 1)
    }

    Storm { name: fields.name, kind }
  }

  // Nothing writes a storm, but a stand-in has to go both ways.
  fn stand_in(self) -> StormFields {
    match @kind {
      :inflow(inflow, days) => StormFields { name: @name, inflow, days }
      :rain(rain, window) => StormFields {
        name: @name,
        rain,
        between: [ClockTime { minute: window.first }, ClockTime { minute: window.last }],
        every_minutes: window.step,
      }
    }
  }
}
