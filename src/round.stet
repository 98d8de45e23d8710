// One round of a chain: some variations of its timetable, of which the lowest score wins. A score
// only rises as its probe learns more, so the round is decided as soon as the lowest is known.
import random { Rng }
import ./judge { Judge, Trial }
import ./kernel { Batch, Contents }
import ./plant { Prices }
import ./probe { Probe }
import ./threats { Threat }
import ./timetable { Timetable }
import ./vary { Scratch, vary }

pub const variations_per_round = 16

// Scores and temperatures are shares of what's at stake in a day, so one minute is about 0.0007.
pub data Scoring { stakes: F64, temperature: F64 }

// With Gumbel noise on each score, the lowest is a draw from the Boltzmann distribution.
data Terms { cost: F64, noise: F64 }

fn Terms.new(trial: Trial, scoring: Scoring, edit rng: Rng) -> Terms {
  Terms {
    cost: F64(trial.cost) / scoring.stakes,
    noise: scoring.temperature * (-(1.0 - rng.float()).ln()).ln(),
  }
}

fn Terms.score(self, trial: Trial, penalty: F64) -> F64 { @cost + penalty * trial.excess + @noise }

// `terms` has one more than `entrants`. That place stands for staying at the current timetable.
pub type Round {
  pub readonly entrants: List<Probe>,
  terms: List<Terms>,
  tanks: List<Contents>,  // where its screens start
  pub readonly rng_after: Rng,
  pub readonly follows: Size,  // the place that it assumes has won the round before
  pub readonly prices: ProofOnly<Prices>,
}
  claim every entrant in @entrants { entrant.trial.is_priced(@prices) }

pub fn Round.new(
  judge: Judge,
  current: Probe,
  scoring: Scoring,
  take rng: Rng,
  follows: Size,
) -> Round {
  claim result.prices == judge.tariff.prices

  entrants = variations(judge, current.trial.timetable, edit rng)
  var terms = entrants.map(entrant => Terms(entrant.trial, scoring, edit rng))
  terms.push(Terms(current.trial, scoring, edit rng))
  Round {
    entrants,
    terms,
    tanks: current.tanks,
    rng_after: rng,
    follows,
    prices: judge.tariff.prices,
  }
}

// Tight minimums may leave fewer variations than a round has room for, or none.
fn variations(judge: Judge, timetable: Timetable, edit rng: Rng) -> List<Probe> {
  claim every entrant in result { entrant.trial.is_priced(judge.tariff.prices) }

  var found = List<Probe>(), scratch = Scratch()
  found.reserve(variations_per_round)
  for _ in 0..20 * variations_per_round {
    varied = vary(timetable, judge.blower, edit rng, edit scratch) else continue
    new = Probe(judge, varied)
    is_repeat = found.any(other => {
      other.trial.cost == new.trial.cost and other.trial.timetable == new.trial.timetable
    })

    if not is_repeat { found.push(new) }
    if found.size == variations_per_round { break }
  }

  found
}

// Returns the places from the lowest score up, as far as the first whose score `is_firm`.
pub fn Round.hopefuls(
  self,
  current: Trial,
  penalty: F64,
  is_firm: fn(Probe) -> Bool,
) -> List<Size> {
  var scores = [0.0; variations_per_round + 1], favorite = @entrants.size
  scores[favorite] = @terms[favorite].score(current, penalty)
  for i, entrant in reverse @entrants {
    scores[i] = @terms[i].score(entrant.trial, penalty)
    if is_firm(entrant) and scores[i] <= scores[favorite] { favorite = i }
  }

  var places = List<Size>()
  places.reserve(variations_per_round + 1)
  for i in 0..=@entrants.size {
    if (scores[i], i) <= (scores[favorite], favorite) { places.push(i) }
  }

  places.sort_by(i => scores[i])
  places
}

// Returns the place that has won, once that's certain. Of two equal scores, the earlier wins.
pub fn Round.winner(self, current: Trial, penalty: F64) -> Size? {
  var leader = @entrants.size, lowest = @terms[@entrants.size].score(current, penalty)
  for i, entrant in reverse @entrants {
    score = @terms[i].score(entrant.trial, penalty)
    if score <= lowest { (leader, lowest) = (i, score) }
  }

  if @entrants.get(leader) is some(entrant) and not entrant.is_known() { none } else { leader }
}

pub fn Round.load(edit self, judge: Judge, places: [Size], edit batch: Batch) {
  for i in places {
    if i < @entrants.size { @entrants[i].load(judge, @tanks, edit batch) }
  }
}

// Takes in the day that the batch has run.
pub fn Round.collect(edit self, judge: Judge, likely: [Threat], batch: Batch) {
  for edit entrant in @entrants { entrant.collect(judge, likely, batch) }
}

pub fn Round.into_entrants(take self) -> List<Probe> { take @entrants }
