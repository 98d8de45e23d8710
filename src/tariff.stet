// What a timetable costs.
part proofs/tariff

import ./plant { Blower, Minute, Prices, at_minute, minutes_per_day }
import ./timetable { Run, Timetable, comes_before, covers, is_blowing, is_orderly, is_within }

// The running total of each minute's price from midnight, for two days, so that a run's cost is one
// subtraction even if it crosses midnight.
pub type Tariff {
  totals: List<Int>,
  refunds: List<Int>,  // the same, of just the negative prices
  pub readonly prices: ProofOnly<Prices>,
}
  claim adds_up(@totals, by_minute(@prices))
  claim adds_up(@refunds, negatives(by_minute(@prices)))

// A cost is the sum of the prices of the minutes when the blower runs, in millionths. That's exact,
// and in proportion to the bill.
pub type Cost = Int

pub fn Tariff.new(prices: Prices) -> Tariff {
  claim result.prices == prices

  var totals: List<Int> = [0], refunds: List<Int> = [0]
  for minute in 0..2 * minutes_per_day {
    invariant every m in 0..minute { totals[m + 1] == totals[m] + by_minute(prices)[m % 1440] }
    invariant every m in 0..minute {
      refunds[m + 1] == refunds[m] + negatives(by_minute(prices))[m % 1440]
    }

    proof same_price(prices, minute % 1440)
    price = at_minute(prices, minute % minutes_per_day).units
    totals.push(totals[minute] + price)
    refunds.push(refunds[minute] + min(price, 0))
  }

  Tariff { totals, refunds, prices: proof_only(prices) }
}

pub fn Tariff.cost(self, timetable: Timetable) -> Cost {
  claim if is_orderly(timetable) { result == true_cost(@prices, timetable) }

  proof if is_orderly(timetable) { runs_add_up(timetable.runs, @totals, by_minute(@prices)) }
  proof charged_truly(@prices, timetable, 1440)
  sum_over(timetable, @totals)
}

pub fn Tariff.run_cost(self, run: Run) -> Cost { @totals[run.end()] - @totals[run.start] }

fn sum_over(timetable: Timetable, totals: [Int]) -> Cost {
  claim result == timetable.runs.sum(run => across(totals, run))

  timetable.runs.sum(run => totals[run.end()] - totals[run.start])
}

// Returns the lowest cost of any timetable whose air includes `least`'s and is within `most`'s.
pub fn Tariff.least_cost(self, least: Timetable, most: Timetable) -> Cost {
  claim if is_orderly(least) and is_orderly(most) {
    every timetable: Timetable {
      if is_within(least, timetable) and is_within(timetable, most) {
        result <= true_cost(@prices, timetable)
      }
    }
  }

  // The refunds add up minute by minute, as a cost does.
  proof if is_orderly(least) and is_orderly(most) {
    runs_add_up(least.runs, @refunds, negatives(by_minute(@prices)))
    runs_add_up(most.runs, @refunds, negatives(by_minute(@prices)))
  }

  spec amounts = by_minute(@prices)
  prove every timetable: Timetable {
    if is_within(least, timetable) and is_within(timetable, most) {
      charged(amounts, least.runs, 1440)
          + charged(negatives(amounts), most.runs, 1440)
          - charged(negatives(amounts), least.runs, 1440)
        <= true_cost(@prices, timetable)
    }
  } by {
    only_refunds_lower_a_cost(amounts, least, timetable, most, 1440)
  }

  @cost(least) + sum_over(most, @refunds) - sum_over(least, @refunds)
}

pub fn Tariff.price(self, minute: Minute) -> Cost { @totals[minute + 1] - @totals[minute] }

// Returns what a day costs, in the currency of the prices.
pub fn bill(cost: Cost, blower: Blower) -> F64 { F64(cost) / 1e6 * blower.kilowatts / 60.0 }

// The rest of this file says what a timetable means for the bill, minute by minute.

// Each price lasts for an equal part of the day.
spec fn price_at(prices: Prices, minute: Int) -> Int {
  if prices.get(minute / (1440 / prices.size)) is some(price) { price.units } else { 0 }
}

pub spec fn true_cost(prices: Prices, timetable: Timetable) -> Int {
  range_list(0, 1440)
    .sum(minute => if is_blowing(timetable, minute) { price_at(prices, minute) } else { 0 })
}
