// Finds the best of the timetables that a chain has tried. Each waits here only for as long as it
// could be the best, so few of them need a full run.
import ./judge { Judge, Standing, Trial }
import ./kernel { Batch, Contents }
import ./plant { Prices }
import ./probe { Probe }
import ./threats { Threat }

// Of two that are as good, the best is the one with the earlier `turn`.
data Contender { probe: Probe, turn: Int }

fn Contender.precedes(self, best: Trial, best_turn: Int) -> Bool {
  if @turn < best_turn { not best.beats(@probe.trial) } else { @probe.trial.beats(best) }
}

pub type Contest {
  pub readonly best: Trial,
  pub readonly tried: Int = 0,
  best_turn: Int = -1,
  contenders: List<Contender> = [],
  decided: ProofOnly<List<Trial>> = proof_only([]),  // what was known of each one as it left
  pub readonly prices: ProofOnly<Prices>,
}
  // No timetable is lost, and one only leaves if it misses a limit or is no cheaper than the best.
  claim @tried == @contenders.size + @decided.size
  claim @best.is_best_of(@decided, @prices)
  claim every contender in @contenders { contender.probe.trial.is_priced(@prices) }

pub fn Contest.new(judge: Judge, take best: Trial) -> Contest {
  proved require best.is_priced(judge.tariff.prices)
  claim result.prices == judge.tariff.prices

  Contest { best, prices: judge.tariff.prices }
}

// Returns how many timetables may yet turn out to be the best.
pub fn Contest.waiting(self) -> Size { @contenders.size }

pub fn Contest.enter(edit self, take probe: Probe) {
  proved require probe.trial.is_priced(@prices)
  claim @tried == old @tried + 1

  if probe.trial.beats(@best) {
    @contenders.push(Contender { probe, turn: @tried })
  } else {
    @decided = proof_only(@decided + [probe.trial])
  }

  @tried += 1
}

// Takes whatever lanes are free. A screen that hasn't begun starts from `tanks`.
pub fn Contest.load(edit self, judge: Judge, tanks: [Contents], edit batch: Batch) {
  for edit contender in @contenders { contender.probe.load(judge, tanks, edit batch) }
}

// Takes in the day that the batch has run.
pub fn Contest.collect(edit self, judge: Judge, likely: [Threat], batch: Batch) {
  for edit contender in @contenders { contender.probe.collect(judge, likely, batch) }
}

// Takes the best of those that are known, and lets go of all that can't beat it.
pub fn Contest.review(edit self) {
  // Only a full run can make a timetable the best.
  claim identical(@best, old @best) or any contender in old @contenders {
    contender.probe.is_known() and identical(@best, contender.probe.trial)
  }

  for contender in @contenders {
    invariant @best.is_best_of(@decided, @prices)

    if contender.probe.is_known() and contender.precedes(@best, @best_turn) {
      (@best, @best_turn) = (contender.probe.trial, contender.turn)
    }
  }

  proof each_stays_or_leaves(@contenders, @best, @best_turn)
  spec leaving = @contenders.filter(contender => not contender.precedes(@best, @best_turn))
  @decided = proof_only(@decided + leaving.map(contender => contender.probe.trial))
  @contenders.retain(contender => contender.precedes(@best, @best_turn))
  @contenders.sort_by(contender => (contender.probe.trial.excess, contender.probe.trial.cost))
}

proof fn each_stays_or_leaves(contenders: [Contender], best: Trial, turn: Int) {
  claim contenders.size
    == contenders.filter(contender => contender.precedes(best, turn)).size
      + contenders.filter(contender => not contender.precedes(best, turn)).size
}

pub fn Contest.standing(self) -> Standing {
  require @waiting() == 0

  claim result.is_sound(@prices) and result.tried == @tried

  Standing { best: @best, tried: @tried, trials: @decided }
}
