// The reasons for which a search can't be trusted, and so recommends nothing.
pub table Fault | message: Str {
  never_settles | "the tanks never settled into a daily cycle"
  wrong_bound   | "a full run came out lower than the bounds that rule timetables out"
  unconfirmed   | "a plain run didn't confirm the best timetable"
}

// A proof can't see the results of a parallel loop that may fail. So each pass returns one of
// these, and the loop's caller fails afterward.
pub type Outcome<T> = done(T) | failed(Fault)

pub inline fn outcome_of<T>(work: fn() -> T fails Fault) -> Outcome<T> {
  :done(work() catch fault { return :failed(fault) })
}

pub inline fn Outcome.value(take self) -> T {
  match take self {
    :done(value) => value
    :failed(fault) => fail fault
  }
}
