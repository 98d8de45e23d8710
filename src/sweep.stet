// The first part of the search: timetables whose runs are equal and evenly spaced. One lane can
// rule out a whole block of them, so only the blocks that might hold the best are cut smaller.
part proofs/sweep

import parallel
import ./block { Block, is_on_grid }
import ./fault { Fault, outcome_of }
import ./judge { Excess, Judge, Trial }
import ./kernel { Batch, Contents }
import ./plant { Blower, Minutes, Prices, minutes_per_day }
import ./probe { Probe }
import ./tariff { Cost, true_cost }
import ./threats { Threat }
import ./timetable { Run, Timetable, always_on, evenly_spaced, never_on }

pub data Sweep {
  // The blower never on and always on, and then the best for each number of runs a day. One may be
  // left out if it fails, and at least the `wanted` number of others come nearer to passing.
  seeds: List<Trial>,
  tried: Int,
  failed_blocks: FailedBlocks = proof_only([]),
}

// The blocks that a lane has found to be over a limit. Only proofs keep this list.
pub type FailedBlocks = ProofOnly<List<Block>>

pub spec fn is_among(blocks: [Block], timetable: Timetable) -> Bool {
  any block in blocks { block.holds(timetable) }
}

// The timetable misses a limit, or it's no cheaper than a seed that passes.
pub spec fn Sweep.accounts_for(self, timetable: Timetable, prices: Prices) -> Bool {
  is_among(@failed_blocks, timetable) or any seed in @seeds { seed.rules_out(timetable, prices) }
}

// It has tried both extremes, and accounted for each timetable with more than `left` runs a day.
pub spec fn Sweep.is_down_to(self, left: Int, judge: Judge, grid: Minutes) -> Bool {
  @seeds.size >= 2
    and @seeds[0].timetable == never_on()
    and @seeds[1].timetable == always_on()
    and (every seed in @seeds { seed.is_priced(judge.tariff.prices) })
    and every timetable: Timetable {
      if is_on_grid(timetable, judge.blower, grid) and timetable.runs.size > left {
        @accounts_for(timetable, judge.tariff.prices)
      }
    }
}

// Run lengths go up from the minimum, and first starts from midnight, in steps of `grid`.
pub fn sweep(judge: Judge, grid: Minutes, wanted: Size) -> Sweep {
  require wanted > 0

  claim if succeeds { result.is_down_to(0, judge, grid) }

  extremes = judge.try_batch([never_on(), always_on()])
  var left = minutes_per_day / (judge.blower.min_run_minutes + judge.blower.min_rest_minutes)
  if left == 0 { return Sweep { seeds: extremes, tried: 2 } }

  // With few runs a day there are far more timetables, and they seldom pass. So they come last,
  // when it's known how near a miss has to be.
  likely = probe.studied(judge, [middling(judge.blower, left)])[0].threats
  var swept = Sweep { seeds: extremes, tried: 2 }
  while left > 0 {
    invariant swept.is_down_to(left, judge, grid)

    excesses = swept.seeds.map(seed => seed.excess).sorted_by(excess => excess)
    cutoff = excesses.get(wanted - 1) else F64.infinity()
    counts = min(left, max(left / 4, 4))
    left -= counts
    results = parallel.filled_by(counts, i => {
      outcome_of(() => sweep_count(judge, left + 1 + i, grid, cutoff, likely))
    })

    for i, outcome in reverse results {
      invariant swept.is_down_to(left + i, judge, grid)

      (found, tried) = outcome.value()
      spec before = swept
      swept.add(found, tried)
      proof goes_down(before, found, swept, left + i, judge, grid)
    }
  }

  swept
}

// A block's best timetable, unless its excess is above the cutoff.
data Found { best: Trial?, failed_blocks: FailedBlocks }

fn Sweep.add(edit self, found: Found, tried: Int) {
  require @seeds.size >= 2

  claim is_added(old self, found, self)

  if found.best is some(seed) { @seeds.insert(2, seed) }
  @tried += tried
  @failed_blocks = proof_only(@failed_blocks + found.failed_blocks)
}

// Searches the timetables that have `count` runs a day. Also returns how many count as tried.
fn sweep_count(
  judge: Judge,
  count: Minutes,
  grid: Minutes,
  cutoff: Excess,
  likely: [Threat],
) -> (Found, Int) {
  claim if succeeds { result.0.is_best_with(count, judge, grid) }

  whole = Block.whole(judge.blower, count, grid)
  found = best_in(judge, whole, cutoff, copy likely)
  if found.best is some(best) and best.passes() {
    return (found, counted_as_tried(judge, whole, best))
  }

  (found, whole.size())
}

// Returns a timetable that's like many of those in the sweep.
fn middling(blower: Blower, most_runs: Minutes) -> Timetable {
  count = most_runs.ceil_div(3)
  spare = minutes_per_day / count - blower.min_run_minutes - blower.min_rest_minutes
  evenly_spaced(count, Run(0, blower.min_run_minutes + spare / 2))
}

// The printed count is that of a plain search, which goes through the timetables from the cheapest
// up, this many at a time, until one has passed. Nothing is run that way. This only keeps the count
// as operators have always seen it, however much the bounds rule out, so it mustn't change.
const counted_at_once = 256

// Returns how many of the block's timetables count as tried, if `best` is its cheapest that passes.
// It's only for the report, and has no effect on what's run or chosen.
fn counted_as_tried(judge: Judge, whole: Block, best: Trial) -> Int {
  Block { count, grid, starts, lengths } = whole
  first = best.timetable.runs[0]
  offsets = evenly_spaced(count, Run { start: 0, minutes: 1 }).runs.map(run => run.start)
  var earlier = 0
  for minutes in lengths.low..=lengths.high by grid {
    for start in starts.low..=starts.high by grid {
      cost = offsets.sum(offset => judge.tariff.run_cost(Run(start + offset, minutes)))
      earlier += Int((cost, minutes, start) < (best.cost, first.minutes, first.start))
    }
  }

  min((earlier + 1).round_up(counted_at_once), whole.size())
}

// Timetables are ranked by excess, then cost, then the length of their runs, and then their start.
type Rank = (F64, Cost, Int, Int)

// A block that may hold the best timetable. `excess` is what was known of it before it was cut out.
data Lead { block: Block, probe: Probe, excess: Excess = 0.0, urgency: Int = 0 }

// No timetable in the block ranks before this.
fn Lead.rank(self) -> Rank {
  Run { start, minutes } = @block.corner()
  (max(@excess, @probe.trial.excess), @probe.trial.cost, minutes, start)
}

fn Lead.goes_before(self, other: Lead) -> Bool {
  if @urgency != other.urgency { @urgency > other.urgency } else { @rank() < other.rank() }
}

// Following the most promising lead does the least work, but the others pile up. Beyond this many,
// a block's parts are followed to the end before any other is taken up.
const most_leads = 32

// The search of one block. Each of its timetables is in a lead, until it's accounted for.
data Hunt {
  leads: Heap<Lead> = Heap(),
  loaded: List<Lead> = [],  // the leads that have lanes today
  best: Lead? = none,
  likely: List<Threat>,
  failed_blocks: FailedBlocks = proof_only([]),
}

fn best_in(judge: Judge, whole: Block, cutoff: Excess, take likely: List<Threat>) -> Found {
  claim if succeeds { result.is_best_in(whole, judge.tariff.prices) }

  var hunt = Hunt { likely }, batch = Batch(judge.simulator.machine)
  first = probe_of(judge, whole, judge.simulator.clean_tanks())
  hunt.add(judge, Lead { block: whole, probe: first })
  loop {
    // No day loses a timetable. So when no lead is left, every one has been accounted for.
    invariant hunt.covers(whole, judge) and hunt.is_fair(judge) and hunt.loaded.size == 0

    batch.clear()
    while not batch.is_full() and hunt.leads.size > 0 {
      invariant hunt.covers(whole, judge) and hunt.is_fair(judge)

      lead = hunt.next_lead(judge)
      hunt.follow(judge, lead, cutoff, edit batch)
    }

    if hunt.loaded.is_empty() {
      return Found { best: hunt.best?.probe.trial, failed_blocks: hunt.failed_blocks }
    }

    batch.run_day(judge.simulator.machine)
    hunt.collect(judge, batch)
  }
}

fn Hunt.add(edit self, judge: Judge, take lead: Lead) {
  proved require @is_fair(judge) and lead.is_fair(judge, @failed_blocks)
  claim @is_fair(judge) and @covers(lead.block, judge) and @keeps_up(old self, judge)
  claim identical(self, Hunt { ..old self, leads: @leads })

  @leads.push(lead, Lead.goes_before)
}

fn Hunt.next_lead(edit self, judge: Judge) -> Lead {
  proved require @is_fair(judge)
  claim @is_fair(judge) and result.is_fair(judge, @failed_blocks)
  claim every timetable: Timetable {
    if (old self).has(timetable, judge) { @has(timetable, judge) or result.block.holds(timetable) }
  }

  @leads.pop(Lead.goes_before) else panic("the caller has seen a lead")
}

// Drops the lead, takes it as the best, cuts it smaller or gives it lanes.
fn Hunt.follow(edit self, judge: Judge, take lead: Lead, cutoff: Excess, edit batch: Batch) {
  proved require @is_fair(judge) and lead.is_fair(judge, @failed_blocks)
  claim @is_fair(judge) and @covers(lead.block, judge) and @keeps_up(old self, judge)

  if lead.rank().0 > cutoff { return }
  if @best is some(best) and best.rank() < lead.rank() { return }
  if lead.probe.is_known() {
    @leads.retain(other => other.rank() < lead.rank(), Lead.goes_before)
    @likely = lead.probe.threats
    @best = lead
  } else if lead.probe.is_screened() and lead.block.size() > 1 {
    @split(judge, lead)
  } else {
    lead.probe.load(judge, [], edit batch)
    @loaded.push(lead)
  }
}

fn Hunt.split(edit self, judge: Judge, lead: Lead) {
  proved require @is_fair(judge) and lead.is_fair(judge, @failed_blocks)
  claim @is_fair(judge) and @covers(lead.block, judge) and @keeps_up(old self, judge)

  urgency = if @leads.size > most_leads { lead.urgency + 1 } else { 0 }
  parts = lead.block.quarters()
  for i, part in parts {
    invariant every j in 0..i { @covers(parts[j], judge) }

    probe = probe_of(judge, part, lead.probe.tanks)
    @add(judge, Lead { block: part, probe, excess: lead.rank().0, urgency })
  }
}

// Takes in the day that the batch has run. Nothing else can make a block a failed one.
fn Hunt.collect(edit self, judge: Judge, batch: Batch) {
  proved require @is_fair(judge)
  claim if succeeds {
    @is_fair(judge) and @keeps_up(old self, judge) and @loaded.size == 0
  }

  while @loaded.size > 0 {
    invariant @is_fair(judge) and @keeps_up(old self, judge)

    var lead = @loaded.remove(@loaded.size - 1)
    lead.probe.collect(judge, @likely, batch)
    if lead.probe.is_known() and lead.probe.trial.excess < lead.excess { fail Fault.wrong_bound }
    @failed_blocks = proof_only(
      if lead.probe.trial.passes() { @failed_blocks } else { @failed_blocks + [lead.block] }
    )
    @add(judge, lead)
  }
}

fn probe_of(judge: Judge, part: Block, tanks: [Contents]) -> Probe {
  claim result.trial.passes() and is_floor(result, part, judge.tariff.prices)

  if part.size() > 1 {
    return Probe.of_range(judge, part.least_air(), part.most_air(), tanks)
  }

  var single = Probe(judge, evenly_spaced(part.count, part.corner()))
  single.prepare(judge, tanks)
  single
}
