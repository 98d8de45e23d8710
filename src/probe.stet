// What's known so far about one timetable. A search gives a probe lanes only for as long as its
// timetable could still win, so most never get as far as a full run.
import ./bounds { Gap }
import ./fault { Fault }
import ./judge { Judge, Trial }
import ./kernel { Batch, Contents }
import ./lanes { FullRun }
import ./limits { Limit, Outflow }
import ./machine { dry }
import ./screen { Screen }
import ./tariff { true_cost }
import ./threats { Threat }
import ./timetable { Timetable, is_orderly, is_within }

// `rise` is how far the tanks rose on the full run's latest dry day.
type Stage = waiting | screening(Screen) | screened | running(FullRun, rise: Gap) | known

pub type Probe {
  // Its excess only rises. It's never above the full run's, and is just that once it's known.
  pub readonly trial: Trial,
  pub readonly tanks: List<Contents> = [],  // at a dry midnight, once it's screened
  pub readonly threats: List<Threat> = [],  // once it's known
  levels: Outflow = Outflow {},
  stage: Stage = :waiting,
  is_loaded: Bool = false,
}

pub fn Probe.new(judge: Judge, take timetable: Timetable) -> Probe {
  require timetable.keeps_minimums(judge.blower)

  claim result.trial.timetable == timetable and result.trial.is_priced(judge.tariff.prices)
  claim result.trial.passes()

  Probe { trial: Trial { cost: judge.tariff.cost(timetable), timetable, excess: 0.0 } }
}

// Stands for every timetable whose air is from `least`'s up to `most`'s. It can only be screened.
pub fn Probe.of_range(
  judge: Judge,
  take least: Timetable,
  take most: Timetable,
  tanks: [Contents],
) -> Probe {
  proved require is_orderly(least) and is_orderly(most)
  claim every timetable: Timetable {
    if is_within(least, timetable) and is_within(timetable, most) {
      result.trial.cost <= true_cost(judge.tariff.prices, timetable)
    }
  }

  claim result.trial.passes() and not result.is_screened()

  Probe {
    trial: Trial { cost: judge.tariff.least_cost(least, most), timetable: least, excess: 0.0 },
    stage: :screening(Screen(judge.simulator, copy tanks, most)),
  }
}

// Follows some timetables until they're known.
pub fn studied(judge: Judge, timetables: [Timetable]) -> List<Probe> {
  var probes = timetables.map(timetable => Probe {
    ..Probe(judge, timetable),
    tanks: judge.simulator.clean_tanks(),
    stage: :screened,
  })

  var batch = Batch(judge.simulator.machine)
  while not probes.all(probe => probe.is_known()) {
    batch.clear()
    for edit probe in probes { probe.load(judge, [], edit batch) }
    batch.run_day(judge.simulator.machine)
    for edit probe in probes { probe.collect(judge, [], batch) }
  }

  probes
}

pub fn Probe.is_screened(self) -> Bool { @stage is not :waiting | :screening(_) }
pub fn Probe.is_known(self) -> Bool { @stage is :known }

// Has its screen start from these tanks, unless it has started already.
pub fn Probe.prepare(edit self, judge: Judge, tanks: [Contents]) {
  claim identical(@trial, old @trial)

  if @stage is :waiting { @stage = :screening(Screen(judge.simulator, copy tanks)) }
}

// Takes lanes for its next day, as far as any are free. `tanks` are only used for its first.
pub fn Probe.load(edit self, judge: Judge, tanks: [Contents], edit batch: Batch) {
  claim identical(@trial, old @trial)
  claim @is_screened() == (old self).is_screened() and @is_known() == (old self).is_known()

  if batch.is_full() { return }
  @prepare(judge, tanks)
  @is_loaded = true
  if @stage is :screened { @stage = :running(FullRun(judge.simulator), Gap {}) }
  match edit @stage {
    :screening(screen) => screen.load(judge.simulator, @trial.timetable, edit batch)
    :running(run, _) => run.load(judge.simulator, @trial.timetable, edit batch)
    :waiting | :screened | :known => {}
  }
}

// Takes in the day that the batch has run. `likely` are a similar timetable's threats.
pub inline fn Probe.collect(edit self, judge: Judge, likely: [Threat], batch: Batch) {
  claim @follows(old self)

  if replace(edit @is_loaded, false) { @take_in(judge, likely, batch) }
}

// A day in the lanes never changes a timetable or its cost, and a screen doesn't make it known.
pub spec fn Probe.follows(self, before: Probe) -> Bool {
  @trial.timetable == before.trial.timetable
    and @trial.cost == before.trial.cost
    and (before.is_screened() or not @is_known())
}

fn Probe.take_in(edit self, judge: Judge, likely: [Threat], batch: Batch) {
  claim @follows(old self)

  match edit @stage {
    :screening(screen) => {
      screen.collect(judge.simulator, judge.bounds, likely, batch)
      @levels = screen.levels
      if screen.is_done() { (@tanks, @stage) = (screen.tanks, :screened) }
    }
    :running(run, rise) => {
      was_settling = run.legs[0].weather == dry
      for leg in run.legs {
        lane = leg.lane else continue
        if was_settling {
          for i, edit tank in @tanks { tank = batch.contents(lane, i) }
          rise = Gap.between(@tanks, leg.tanks)
        } else {
          today = batch.outflow(lane)
          threats.note(edit @threats, judge.limits, run.outflows, leg.weather, leg.days + 1, today)
        }
      }

      run.collect(judge.simulator, batch)
      run.cut_short(judge.simulator, (tanks, outflows) => {
        above = Gap.between(tanks, @tanks)
        adds_nothing(judge.limits, outflows, judge.bounds.at_most(outflows[dry], rise, above))
      })

      if run.is_done() {
        // The same bounds have ruled out other timetables, whose full runs nobody will see.
        if not adds_nothing(judge.limits, run.outflows, @levels) { fail Fault.wrong_bound }
        (@trial.excess, @stage) = (limits.excess(judge.limits, run.outflows), :known)
        return
      }

      if was_settling {
        // From clean tanks, no dry day is lower than the one before, apart from rounding.
        @levels = @levels.worst(judge.bounds.at_least(run.outflows[dry], Gap {}))
      } else {
        for outflow in run.outflows { @levels = @levels.worst(outflow) }
      }
    }
    :waiting | :screened | :known => return
  }

  @trial.excess = limits.excess(judge.limits, [@levels])
}

// Says whether a day with these levels would leave the excess just as it is.
fn adds_nothing(permit: [Limit], outflows: [Outflow], day: Outflow) -> Bool {
  permit.all(limit => {
    limit.excess(limit.level(day)) == 0.0 or limit.level(day) <= limit.highest(outflows)
  })
}
