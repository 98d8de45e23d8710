// When a row of dry days has settled, so that its latest day can stand for the daily cycle.
//
// A level that moved by some amount today is taken to have 1 + `residence_days` times that amount
// still to go. The tanks have settled when, in every one of them, what's still to go is both:
// 1. A small share of the tank's own level. The tank then *repeats*. The bounds that rule
//    timetables out rely on this, as it's how they know where a full run may stop (bounds.stet).
// 2. Within a margin that's set by the outflow. The tank is then *near the cycle*. This keeps the
//    levels accurate, which the first rule can't: a small share of a strong balancing tank is a lot
//    to a clean outflow, and all of it may get there.
//
// Rounding can keep a very full tank from ever meeting the second rule. So once the start has
// washed out, the first is enough, and tanks that don't meet even that never will.
import ./fault { Fault }
import ./limits { tolerance }
import ./pace { Pace }

// The plain run's margin, in mg/L. It's a hundredth of the last digit that's printed, and so far
// less than a lane's.
pub const plain_margin = 1e-5

// Returns a lane's margin for this level in the outflow.
pub fn lane_margin(level: F64) -> F64 { 0.1 * tolerance(level) }

// What one dry day has shown of the two rules. A run notes each of its tanks, and then asks.
pub type Settling { pace: Pace, repeats: Bool = true, is_near_cycle: Bool = true }

pub fn Settling.new(pace: Pace) -> Settling { Settling { pace } }

// Holds a tank's ammonia or nitrate to the first rule.
pub fn Settling.note_level(edit self, yesterday: F64, today: F64) {
  @repeats = @repeats and (today - yesterday).abs() * days_to_go(@pace) <= leeway(today)
}

// Holds a tank that moved by `drift` mg/L to the second rule.
pub fn Settling.note_drift(edit self, drift: F64, margin: F64) {
  @is_near_cycle = @is_near_cycle and drift * days_to_go(@pace) <= margin
}

// `dry_days` includes the day that was noted. It fails if more days wouldn't help.
pub fn Settling.is_done(self, dry_days: Int) -> Bool {
  if not has_washed_out(@pace, dry_days) { return @repeats and @is_near_cycle }
  if not @repeats { fail Fault.never_settles }
  true
}

// Returns the most that a level can have moved on the day when its run settled.
pub fn most_drift(pace: Pace, level: F64) -> F64 { leeway(level) / days_to_go(pace) }

// After this many residence times, nothing is left of the start, and only rounding can still move.
pub fn has_washed_out(pace: Pace, days: Int) -> Bool { F64(days) > 100.0 * days_to_go(pace) }

fn days_to_go(pace: Pace) -> F64 { 1.0 + pace.residence_days }

// Returns how far the first rule lets a level have still to go, in mg/L.
fn leeway(level: F64) -> F64 { 1e-4 * (1.0 + level) }
