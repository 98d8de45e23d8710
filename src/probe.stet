// What's known so far about one timetable. A search gives a probe lanes only for as long as its
// timetable could still win, so most never get as far as a full run.
import ./bounds { Gap }
import ./judge { Judge, Trial }
import ./kernel { Batch }
import ./lanes { FullRun }
import ./limits { Outflow }
import ./machine { dry }
import ./screen { Hints, Screen }
import ./timetable { Cost, Timetable }

// `high_days` has, for each weather and then each limit, the day of its highest level so far.
type Stage =
  | waiting
  | screening(Screen)
  | screened
  | running(FullRun, high_days: List<Int>, rise: Gap)
  | known

pub type Probe {
  // Its excess only rises. It's never above the full run's, and is just that once it's known.
  pub readonly trial: Trial,
  pub readonly hints: Hints = Hints { tanks: [], days: [] },  // for others, once it's screened
  levels: Outflow = Outflow {},
  stage: Stage = :waiting,
}

pub fn Probe.new(judge: Judge, take timetable: Timetable) -> Probe {
  require timetable.keeps_minimums(judge.blower)

  Probe { trial: Trial { cost: judge.tariff.cost(timetable), timetable, excess: 0.0 } }
}

// Stands for every timetable whose air is from `least`'s up to `most`'s, none of which is cheaper
// than `cost`. It can only be screened.
pub fn Probe.of_range(
  take least: Timetable,
  take most: Timetable,
  cost: Cost,
  take hints: Hints,
) -> Probe {
  Probe {
    trial: Trial { timetable: least, cost, excess: 0.0 },
    stage: :screening(Screen(hints, most)),
  }
}

pub fn Probe.of_known(take trial: Trial, take hints: Hints) -> Probe {
  Probe { trial, hints, stage: :known }
}

pub fn Probe.is_screened(self) -> Bool { @stage is not :waiting | :screening(_) }
pub fn Probe.is_known(self) -> Bool { @stage is :known }

// Gives its screen these hints, unless it has some already.
pub fn Probe.prepare(edit self, hints: Hints) {
  if @stage is :waiting { @stage = :screening(Screen(hints)) }
}

// Takes lanes for its next day, as far as any are free. `hints` are only used for its first.
pub fn Probe.load(edit self, judge: Judge, hints: Hints, edit batch: Batch) {
  if batch.is_full() { return }
  @prepare(hints)
  if @stage is :screened {
    high_days = List.filled(@hints.days.size * judge.limits.size, 0)
    @stage = :running(FullRun(judge.simulator), high_days, Gap {})
  }

  match edit @stage {
    :screening(screen) => screen.load(judge.simulator, @trial.timetable, edit batch)
    :running(run, _, _) => run.load(judge.simulator, @trial.timetable, edit batch)
    :waiting | :screened | :known => {}
  }
}

// Takes in the day that the batch has run.
pub fn Probe.collect(edit self, judge: Judge, batch: Batch) {
  match edit @stage {
    :screening(screen) => {
      screen.collect(judge.simulator, judge.bounds, batch)
      @levels = screen.levels
      if screen.is_done() { (@hints, @stage) = (screen.hints, :screened) }
    }
    :running(run, high_days, rise) => {
      note_highs(judge, run, batch, edit high_days)
      was_settling = run.legs[0].weather == dry
      if was_settling and run.legs[0].lane is some(lane) {
        for i, edit tank in @hints.tanks { tank = batch.contents(lane, i) }
        rise = Gap.between(@hints.tanks, run.legs[0].tanks)
      }

      run.collect(judge.simulator, batch)
      run.cut_short(judge.simulator, (tanks, outflows) => {
        most = judge.bounds.at_most(outflows[dry], rise, Gap.between(tanks, @hints.tanks))
        judge.limits.all(limit => {
          level = most.level(limit.pollutant, limit.measure)
          limit.excess(level) == 0.0 or level <= limit.highest(outflows)
        })
      })

      if run.is_done() {
        @trial.excess = limits.excess(judge.limits, run.outflows)
        choose_days(judge, run.outflows, high_days, edit @hints.days)
        @stage = :known
        return
      }

      if was_settling {
        // From clean tanks, no dry day is lower than the one before, apart from rounding.
        @levels = @levels.worst(judge.bounds.at_least(run.outflows[dry], Gap {}))
      } else {
        for outflow in run.outflows { @levels = @levels.worst(outflow) }
      }
    }
    :waiting | :screened | :known => return
  }

  @trial.excess = limits.excess(judge.limits, [@levels])
}

fn note_highs(judge: Judge, run: FullRun, batch: Batch, edit high_days: [Int]) {
  for leg in run.legs {
    lane = leg.lane else continue
    today = batch.outflow(lane)
    so_far = run.outflows[dry].worst(run.outflows[leg.weather])
    for j, limit in judge.limits {
      level = so_far.level(limit.pollutant, limit.measure)
      if today.level(limit.pollutant, limit.measure) > level + limits.tolerance(level) {
        high_days[leg.weather * judge.limits.size + j] = leg.days + 1
      }
    }
  }
}

// A storm is worth a screen's time if it comes this close to deciding a limit.
const near = 0.97

fn choose_days(judge: Judge, outflows: [Outflow], high_days: [Int], edit days: [Int]) {
  days[1..].fill(0)
  for j, limit in judge.limits {
    bar = near * max(limit.mg_per_l, limit.highest(outflows))
    for weather in 1..days.size {
      if outflows[weather].level(limit.pollutant, limit.measure) >= bar {
        days[weather] = max(days[weather], high_days[weather * judge.limits.size + j])
      }
    }
  }
}
