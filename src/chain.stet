// One chain of the annealing, which moves to the winner of each round and remembers its best.
import random { Rng }
import ./judge { Judge, Trial }
import ./kernel { Batch }
import ./probe { Probe }
import ./round { Round, Scoring }

// A chain may cross a limit on its way to a cheaper timetable, for a penalty. That rises while it's
// over and falls while it's under, which holds it near the limits, where the cheapest timetables
// are. It starts high, so that even a short search stays among timetables that pass.
pub data Chain { current: Probe, best: Trial, penalty: F64 = 5.0 }

const penalty_growth = 1.03

fn next_penalty(penalty: F64, current: Trial) -> F64 {
  (penalty * if current.passes() { 1.0 / penalty_growth } else { penalty_growth }).clamp(1e-3, 1e3)
}

// A timetable whose round is over, and that may be the best that the chain has tried. Of two that
// are as good, the best is the one with the earlier `turn`.
data Contender { probe: Probe, turn: Int }

fn precedes(trial: Trial, turn: Int, other: Trial, other_turn: Int) -> Bool {
  if turn < other_turn { not other.beats(trial) } else { trial.beats(other) }
}

// Contenders wait for lanes that no round needs, until there are this many.
const most_contenders = 16

// How far a walk has got in giving out one day's lanes, if every round's leader goes on to win.
data Outlook {
  depth: Size = 0,
  current: (Size, Size)? = none,  // a depth and a place, or none for the chain's own
  leader: Size = 0,
  penalty: F64,
  undecided: List<Size> = [],  // the hopefuls whose screens hold up the next round
}

// A chain on its way through some rounds. A winner's full run takes many days in few lanes, so the
// next rounds are begun meanwhile, and are thrown away if another turns out to have won.
pub type Walk {
  pub readonly chain: Chain,
  pub readonly tried: Int = 0,
  rounds_left: Size,
  scoring: Scoring,
  rng: Rng,
  rounds: List<Round> = [],
  outlook: Outlook,
  contenders: List<Contender> = [],
  best_turn: Int = -1,
}

pub fn Walk.new(take chain: Chain, rounds: Size, scoring: Scoring, seed: Int) -> Walk {
  outlook = Outlook { penalty: chain.penalty }
  Walk { chain, rounds_left: rounds, scoring, rng: random.new(seed), outlook }
}

pub fn Walk.is_done(self) -> Bool { @rounds_left == 0 and @contenders.is_empty() }

const most_rounds_open = 4

// The further down a hopeful is, the likelier that another wins before it has to be screened.
const hopefuls_at_once = 3

// Says how soon the walk's next round should get lanes, or none if it can't use any today. Work
// that's further ahead is likelier to be wasted, but a walk that lags would hold up its stage.
pub fn Walk.priority(self) -> Int? {
  // Far from passing, a screen says too little about who will win to make it worth going ahead.
  most_depth = min(@rounds_left, if @chain.best.passes() { most_rounds_open } else { 1 })
  if not @outlook.undecided.is_empty() or @outlook.depth >= most_depth { return none }
  @rounds_left - 3 * @outlook.depth
}

// Gives lanes to the earliest round that has had none today.
pub fn Walk.load_round(edit self, judge: Judge, edit batch: Batch) {
  Outlook { depth, leader, penalty, .. } = @outlook
  if depth == 0 and @contenders.size > most_contenders { @load_contenders(judge, edit batch) }
  if @rounds.get(depth) is some(round) and depth > 0 and round.follows != leader {
    @rounds.truncate(depth)
  }

  if depth == @rounds.size {
    rng = if depth == 0 { @rng } else { @rounds[depth - 1].rng_after }
    @rounds.push(Round(judge, @expected(), @scoring, rng, leader))
  }

  // A score that has been screened is unlikely to rise much.
  hopefuls = @rounds[depth].hopefuls(@expected().trial, penalty, Probe.is_screened)
  undecided = hopefuls[..hopefuls.size - 1]
  needed = if undecided.is_empty() { hopefuls[..] } else { undecided.first_items(hopefuls_at_once) }
  @rounds[depth].load(judge, needed, edit batch)
  if hopefuls[0] < @rounds[depth].entrants.size { @outlook.current = (depth, hopefuls[0]) }
  @outlook = Outlook {
    ..@outlook,
    depth: depth + 1,
    leader: hopefuls[0],
    penalty: next_penalty(penalty, @expected().trial),
    undecided: copy undecided,
  }
}

// Returns the timetable that the chain is expected to be at, when the outlook's round begins.
fn Walk.expected(self) -> read Probe {
  if @outlook.current is some((depth, place)) {
    @rounds[depth].entrants[place]
  } else {
    @chain.current
  }
}

// Takes lanes that would otherwise be idle.
pub fn Walk.load_spare(edit self, judge: Judge, edit batch: Batch) {
  if @outlook.depth > 0 {
    @rounds[@outlook.depth - 1].load(judge, @outlook.undecided, edit batch)
  }
}

// Takes any lanes that are still left, for whatever might yet be needed. Where screens say little,
// this keeps the full runs from going one at a time.
pub fn Walk.load_unlikely(edit self, judge: Judge, edit batch: Batch) {
  @load_contenders(judge, edit batch)
  if batch.is_full() or @outlook.depth == 0 { return }
  hopefuls = @rounds[0].hopefuls(@chain.current.trial, @chain.penalty, Probe.is_known)
  @rounds[0].load(judge, hopefuls, edit batch)
}

fn Walk.load_contenders(edit self, judge: Judge, edit batch: Batch) {
  for edit contender in @contenders {
    contender.probe.load(judge, @chain.current.tanks, edit batch)
  }
}

// Takes in the day that the batch has run.
pub fn Walk.collect(edit self, judge: Judge, batch: Batch) {
  for edit round in @rounds[..@outlook.depth] {
    for edit entrant in round.entrants { entrant.collect(judge, @chain.current.threats, batch) }
  }

  for edit contender in @contenders {
    contender.probe.collect(judge, @chain.current.threats, batch)
  }

  @end_rounds()
  @review_contenders()
  @outlook = Outlook { penalty: @chain.penalty }
}

fn Walk.end_rounds(edit self) {
  while @rounds.first() is some(round) {
    winner = round.winner(@chain.current.trial, @chain.penalty) else return
    @end_round(@rounds.remove(0), winner)
    if @rounds.first() is some(next) and next.follows != winner { @rounds.clear() }
  }
}

fn Walk.review_contenders(edit self) {
  for Contender { probe, turn } in @contenders {
    if probe.is_known() and precedes(probe.trial, turn, @chain.best, @best_turn) {
      (@chain.best, @best_turn) = (probe.trial, turn)
    }
  }

  @contenders.retain(contender => {
    precedes(contender.probe.trial, contender.turn, @chain.best, @best_turn)
  })

  @contenders.sort_by(contender => (contender.probe.trial.excess, contender.probe.trial.cost))
}

fn Walk.end_round(edit self, take round: Round, winner: Size) {
  if round.entrants.get(winner) is some(entrant) { @chain.current = entrant }
  @chain.penalty = next_penalty(@chain.penalty, @chain.current.trial)
  (@rounds_left, @rng) = (@rounds_left - 1, round.rng_after)
  for probe in take replace(edit round.entrants, []) {
    if probe.trial.beats(@chain.best) { @contenders.push(Contender { probe, turn: @tried }) }
    @tried += 1
  }
}
