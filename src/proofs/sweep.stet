// What stays true while a block is searched.
part of sweep

spec fn Found.accounts_for(self, timetable: Timetable, prices: Prices) -> Bool {
  is_among(@failed_blocks, timetable) or (@best is some(best) and best.rules_out(timetable, prices))
}

spec fn Found.is_best_in(self, whole: Block, prices: Prices) -> Bool {
  (if @best is some(best) { best.is_priced(prices) }) and every timetable: Timetable {
    if whole.holds(timetable) { @accounts_for(timetable, prices) }
  }
}

spec fn Found.is_best_with(self, count: Int, judge: Judge, grid: Minutes) -> Bool {
  (if @best is some(best) { best.is_priced(judge.tariff.prices) }) and every timetable: Timetable {
    if timetable.runs.size == count and is_on_grid(timetable, judge.blower, grid) {
      @accounts_for(timetable, judge.tariff.prices)
    }
  }
}

spec fn is_added(before: Sweep, found: Found, after: Sweep) -> Bool {
  before.seeds.size >= 2
    and after.failed_blocks == before.failed_blocks + found.failed_blocks
    and identical(
      after.seeds,
      if found.best is some(best) {
        before.seeds[..2] + [best] + before.seeds[2..]
      } else {
        before.seeds
      },
    )
}

proof fn goes_down(
  before: Sweep,
  found: Found,
  after: Sweep,
  left: Int,
  judge: Judge,
  grid: Minutes,
) {
  require before.is_down_to(left + 1, judge, grid), found.is_best_with(left + 1, judge, grid)
  require is_added(before, found, after)

  claim after.is_down_to(left, judge, grid)
}

// No timetable in the block costs less than its probe. Only a single timetable's becomes known.
spec fn is_floor(probe: Probe, block: Block, prices: Prices) -> Bool {
  (if block.is_single() { probe.trial.is_priced(prices) } else { not probe.is_known() })
    and every timetable: Timetable {
      if block.holds(timetable) { probe.trial.cost <= true_cost(prices, timetable) }
    }
}

spec fn Lead.may_pass(self) -> Bool { @excess == 0.0 and @probe.trial.passes() }

// Its rank doesn't overstate its cost, and only has an excess if a lane has found one.
spec fn Lead.is_fair(self, judge: Judge, failed_blocks: [Block]) -> Bool {
  is_floor(@probe, @block, judge.tariff.prices) and every timetable: Timetable {
    if @block.holds(timetable) { @may_pass() or is_among(failed_blocks, timetable) }
  }
}

spec fn Hunt.is_fair(self, judge: Judge) -> Bool {
  (every lead in @leads.items() { lead.is_fair(judge, @failed_blocks) })
    and (every lead in @loaded { lead.is_fair(judge, @failed_blocks) })
    and (every lead in @loaded { lead.block.is_single() or not lead.probe.is_screened() })
    and if @best is some(best) { best.probe.trial.is_priced(judge.tariff.prices) }
}

// The timetable is still in a lead, misses a limit, or is no cheaper than a best that passes.
spec fn Hunt.has(self, timetable: Timetable, judge: Judge) -> Bool {
  (any lead in @leads.items() { lead.block.holds(timetable) })
    or (any lead in @loaded { lead.block.holds(timetable) })
    or is_among(@failed_blocks, timetable)
    or (@best is some(best)
      and best.may_pass()
      and best.probe.trial.rules_out(timetable, judge.tariff.prices))
}

spec fn Hunt.covers(self, block: Block, judge: Judge) -> Bool {
  every timetable: Timetable {
    if block.holds(timetable) { @has(timetable, judge) }
  }
}

spec fn Hunt.keeps_up(self, before: Hunt, judge: Judge) -> Bool {
  every timetable: Timetable {
    if before.has(timetable, judge) { @has(timetable, judge) }
  }
}
