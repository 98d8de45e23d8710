// The first part of the search: timetables whose runs are equal and evenly spaced. One lane can
// rule out a whole block of them, so only the blocks that might hold the best are cut smaller.
import parallel
import ./block { Block }
import ./judge { Judge, Trial }
import ./kernel { Batch, Contents }
import ./plant { Blower, Minutes, minutes_per_day }
import ./probe { Probe }
import ./threats { Threat }
import ./timetable { Cost, Run, Timetable, always_on, evenly_spaced, never_on }

pub data Sweep {
  // The blower never on and always on, and then the best for each number of runs a day. One may be
  // left out if it fails, and at least the `wanted` number of others come nearer to passing.
  seeds: List<Trial>,
  tried: Int,
}

// Run lengths go up from the minimum, and first starts from midnight, in steps of `grid`.
pub fn sweep(judge: Judge, grid: Minutes, wanted: Size) -> Sweep {
  require wanted > 0

  extremes = judge.try_batch([never_on(), always_on()])
  var left = minutes_per_day / (judge.blower.min_run_minutes + judge.blower.min_rest_minutes)
  if left == 0 { return Sweep { seeds: extremes, tried: 2 } }

  // With few runs a day there are far more timetables, and they seldom pass. So they come last,
  // when it's known how near a miss has to be.
  likely = probe.studied(judge, [middling(judge.blower, left)])[0].threats
  var swept = Sweep { seeds: extremes, tried: 2 }
  while left > 0 {
    excesses = swept.seeds.map(seed => seed.excess).sorted_by(excess => excess)
    cutoff = excesses.get(wanted - 1) else F64.infinity()
    counts = min(left, max(left / 4, 4))
    left -= counts
    results = parallel.filled_by(counts, i => {
      sweep_block(judge, Block.whole(judge.blower, left + 1 + i, grid), cutoff, likely)
    })

    for (best, tried) in reverse results {
      if best is some(seed) { swept.seeds.insert(2, seed) }
      swept.tried += tried
    }
  }

  swept
}

// Returns the block's best timetable unless its excess is above `cutoff`, and how many were tried.
fn sweep_block(judge: Judge, whole: Block, cutoff: F64, likely: [Threat]) -> (Trial?, Int) {
  best = best_in(judge, whole, cutoff, copy likely)
  if best is some(trial) and trial.passes() { return (best, tried_until(judge, whole, trial)) }
  (best, whole.size())
}

// Returns a timetable that's like many of those in the sweep.
fn middling(blower: Blower, most_runs: Minutes) -> Timetable {
  count = most_runs.ceil_div(3)
  spare = minutes_per_day / count - blower.min_run_minutes - blower.min_rest_minutes
  evenly_spaced(count, Run(0, blower.min_run_minutes + spare / 2))
}

// The timetables count as tried from the cheapest up, this many at a time, until one has passed.
const wave_size = 256

fn tried_until(judge: Judge, whole: Block, best: Trial) -> Int {
  Block { count, grid, starts, lengths } = whole
  first = best.timetable.runs[0]
  offsets = evenly_spaced(count, Run { start: 0, minutes: 1 }).runs.map(run => run.start)
  var earlier = 0
  for minutes in lengths.low..=lengths.high by grid {
    for start in starts.low..=starts.high by grid {
      cost = offsets.sum(offset => judge.tariff.run_cost(Run(start + offset, minutes)))
      earlier += Int((cost, minutes, start) < (best.cost, first.minutes, first.start))
    }
  }

  min((earlier + 1).round_up(wave_size), whole.size())
}

// Timetables are ranked by excess, then cost, then the length of their runs, and then their start.
type Rank = (F64, Cost, Int, Int)

// A block that may hold the best timetable. `excess` is what was known of it before it was cut out.
data Lead { block: Block, probe: Probe, excess: F64 = 0.0, urgency: Int = 0 }

// No timetable in the block ranks before this.
fn Lead.rank(self) -> Rank {
  Run { start, minutes } = @block.corner()
  (max(@excess, @probe.trial.excess), @probe.trial.cost, minutes, start)
}

fn Lead.goes_before(self, other: Lead) -> Bool {
  if @urgency != other.urgency { @urgency > other.urgency } else { @rank() < other.rank() }
}

// Following the most promising lead does the least work, but the others pile up. Beyond this many,
// a block's parts are followed to the end before any other is taken up.
const most_leads = 32

fn best_in(judge: Judge, whole: Block, cutoff: F64, take likely: List<Threat>) -> Trial? {
  var leads = Heap<Lead>(), loaded = List<Lead>(), best: Lead? = none
  var batch = Batch(judge.simulator.machine)
  first = probe_of(judge, whole, judge.simulator.clean_tanks())
  leads.push(Lead { block: whole, probe: first }, Lead.goes_before)
  loop {
    batch.clear()
    while not batch.is_full() and leads.pop(Lead.goes_before) is some(popped) {
      var lead = popped
      if lead.rank().0 > cutoff { continue }
      if best is some(found) and found.rank() < lead.rank() { continue }
      if lead.probe.is_known() {
        leads.retain(other => other.rank() < lead.rank(), Lead.goes_before)
        likely = lead.probe.threats
        best = lead
      } else if lead.probe.is_screened() and lead.block.size() > 1 {
        urgency = if leads.size > most_leads { lead.urgency + 1 } else { 0 }
        for part in lead.block.halves().flat_map(half => half.halves()) {
          probe = probe_of(judge, part, lead.probe.tanks)
          leads.push(Lead { block: part, probe, excess: lead.rank().0, urgency }, Lead.goes_before)
        }
      } else {
        lead.probe.load(judge, [], edit batch)
        loaded.push(lead)
      }
    }

    if loaded.is_empty() { return best?.probe.trial }

    batch.run_day(judge.simulator.machine)
    while loaded.pop() is some(popped) {
      var lead = popped
      lead.probe.collect(judge, likely, batch)
      leads.push(lead, Lead.goes_before)
    }
  }
}

fn probe_of(judge: Judge, part: Block, tanks: [Contents]) -> Probe {
  if part.size() > 1 {
    return Probe.of_range(judge, part.least_air(), part.most_air(), tanks)
  }

  var single = Probe(judge, evenly_spaced(part.count, part.corner()))
  single.prepare(judge, tanks)
  single
}
