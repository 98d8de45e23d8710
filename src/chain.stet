// One chain of the annealing, which moves to the winner of each round and remembers its best.
import random { Rng }
import ./contest { Contest }
import ./judge { Judge, Trial }
import ./kernel { Batch }
import ./probe { Probe }
import ./round { Round, Scoring }

// A chain may cross a limit on its way to a cheaper timetable, for a penalty. That rises while it's
// over and falls while it's under, which holds it near the limits, where the cheapest timetables
// are. It starts high, so that even a short search stays among timetables that pass.
pub data Chain { current: Probe, best: Trial, penalty: F64 = 5.0 }

const penalty_growth = 1.03

fn next_penalty(penalty: F64, current: Trial) -> F64 {
  (penalty * if current.passes() { 1.0 / penalty_growth } else { penalty_growth }).clamp(1e-3, 1e3)
}

// Contenders wait for lanes that no round needs, until there are this many.
const most_contenders = 16

// How far a walk has got in giving out one day's lanes, if every round's leader goes on to win.
data Outlook {
  depth: Size = 0,
  current: (Size, Size)? = none,  // a depth and a place, or none for the chain's own
  leader: Size = 0,
  penalty: F64,
  undecided: List<Size> = [],  // the hopefuls whose screens hold up the next round
}

// A chain on its way through some rounds. A winner's full run takes many days in few lanes, so the
// next rounds are begun meanwhile, and are thrown away if another turns out to have won.
pub type Walk {
  current: Probe,
  penalty: F64,
  pub readonly contest: Contest,
  rounds_left: Size,
  scoring: Scoring,
  rng: Rng,
  rounds: List<Round> = [],
  outlook: Outlook,
}
  claim every round in @rounds { round.prices == @contest.prices }

pub fn Walk.new(judge: Judge, chain: Chain, rounds: Size, scoring: Scoring, seed: Int) -> Walk {
  proved require chain.best.is_priced(judge.tariff.prices)
  claim result.contest.prices == judge.tariff.prices

  Walk {
    current: chain.current,
    penalty: chain.penalty,
    contest: Contest(judge, chain.best),
    rounds_left: rounds,
    scoring,
    rng: random.new(seed),
    outlook: Outlook { penalty: chain.penalty },
  }
}

pub fn Walk.chain(self) -> Chain {
  Chain { current: @current, best: @contest.best, penalty: @penalty }
}

pub fn Walk.is_done(self) -> Bool { @rounds_left == 0 and @contest.waiting() == 0 }

const most_rounds_open = 4

// The further down a hopeful is, the likelier that another wins before it has to be screened.
const hopefuls_at_once = 3

// Says how soon the walk's next round should get lanes, or none if it can't use any today. Work
// that's further ahead is likelier to be wasted, but a walk that lags would hold up its stage.
pub fn Walk.priority(self) -> Int? {
  // Far from passing, a screen says too little about who will win to make it worth going ahead.
  most_depth = min(@rounds_left, if @contest.best.passes() { most_rounds_open } else { 1 })
  if not @outlook.undecided.is_empty() or @outlook.depth >= most_depth { return none }
  @rounds_left - 3 * @outlook.depth
}

// Gives lanes to the earliest round that has had none today.
pub fn Walk.load_round(edit self, judge: Judge, edit batch: Batch) {
  proved require judge.tariff.prices == @contest.prices
  claim @contest.prices == old @contest.prices

  Outlook { depth, leader, penalty, .. } = @outlook
  if depth == 0 and @contest.waiting() > most_contenders {
    @contest.load(judge, @current.tanks, edit batch)
  }

  if @rounds.get(depth) is some(round) and depth > 0 and round.follows != leader {
    @rounds.truncate(depth)
  }

  if depth == @rounds.size {
    rng = if depth == 0 { @rng } else { @rounds[depth - 1].rng_after }
    @rounds.push(Round(judge, @expected(), @scoring, rng, leader))
  }

  // A score that has been screened is unlikely to rise much.
  hopefuls = @rounds[depth].hopefuls(@expected().trial, penalty, Probe.is_screened)
  undecided = hopefuls[..hopefuls.size - 1]
  needed = if undecided.is_empty() { hopefuls[..] } else { undecided.first_items(hopefuls_at_once) }
  @rounds[depth].load(judge, needed, edit batch)
  if hopefuls[0] < @rounds[depth].entrants.size { @outlook.current = (depth, hopefuls[0]) }
  @outlook = Outlook {
    ..@outlook,
    depth: depth + 1,
    leader: hopefuls[0],
    penalty: next_penalty(penalty, @expected().trial),
    undecided: copy undecided,
  }
}

// Returns the timetable that the chain is expected to be at, when the outlook's round begins.
fn Walk.expected(self) -> read Probe {
  if @outlook.current is some((depth, place)) { @rounds[depth].entrants[place] } else { @current }
}

// Takes lanes that would otherwise be idle.
pub fn Walk.load_spare(edit self, judge: Judge, edit batch: Batch) {
  if @outlook.depth > 0 {
    @rounds[@outlook.depth - 1].load(judge, @outlook.undecided, edit batch)
  }
}

// Takes any lanes that are still left, for whatever might yet be needed. Where screens say little,
// this keeps the full runs from going one at a time.
pub fn Walk.load_unlikely(edit self, judge: Judge, edit batch: Batch) {
  @contest.load(judge, @current.tanks, edit batch)
  if batch.is_full() or @outlook.depth == 0 { return }
  hopefuls = @rounds[0].hopefuls(@current.trial, @penalty, Probe.is_known)
  @rounds[0].load(judge, hopefuls, edit batch)
}

// Takes in the day that the batch has run.
pub fn Walk.collect(edit self, judge: Judge, batch: Batch) {
  claim @contest.prices == old @contest.prices

  for edit round in @rounds[..@outlook.depth] { round.collect(judge, @current.threats, batch) }
  @contest.collect(judge, @current.threats, batch)
  @end_rounds()
  @contest.review()
  @outlook = Outlook { penalty: @penalty }
}

fn Walk.end_rounds(edit self) {
  while @rounds.first() is some(round) {
    winner = round.winner(@current.trial, @penalty) else return
    @end_round(@rounds.remove(0), winner)
    if @rounds.first() is some(next) and next.follows != winner { @rounds.clear() }
  }
}

fn Walk.end_round(edit self, take round: Round, winner: Size) {
  proved require round.prices == @contest.prices

  // Every variation enters the contest, whether or not it won its round.
  claim @contest.tried == old @contest.tried + round.entrants.size

  if round.entrants.get(winner) is some(entrant) { @current = entrant }
  @penalty = next_penalty(@penalty, @current.trial)
  (@rounds_left, @rng) = (@rounds_left - 1, round.rng_after)
  for probe in take round.into_entrants() { @contest.enter(probe) }
}
