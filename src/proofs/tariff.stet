// Why a subtraction for each run gives the sum of the minutes' prices.
part of tariff

spec fn by_minute(prices: Prices) -> [Int] {
  opaque

  claim result.size == 1440
  claim every minute in 0..1440 { result[minute] == price_at(prices, minute) }

  range_list(0, 1440).map(minute => price_at(prices, minute))
}

spec fn negatives(amounts: [Int]) -> [Int] {
  opaque

  claim result.size == amounts.size
  claim every i in 0..amounts.size { result[i] == min(amounts[i], 0) }

  amounts.map(amount => min(amount, 0))
}

// `totals` is the running total of a day's `amounts`, for two days.
spec fn adds_up(totals: [Int], amounts: [Int]) -> Bool {
  totals.size == 2881 and amounts.size == 1440 and every minute in 0..2880 {
    totals[minute + 1] == totals[minute] + amounts[minute % 1440]
  }
}

spec fn across(totals: [Int], run: Run) -> Int {
  (totals.get(run.start + run.minutes) else 0) - (totals.get(run.start) else 0)
}

// Adds up the amounts of the minutes before `end` that any of the runs covers.
spec fn charged(amounts: [Int], runs: [Run], end: Int) -> Int {
  if end <= 0 { return 0 }
  is_on = any run in runs { covers(run, end - 1) }
  charged(amounts, runs, end - 1) + if is_on { amounts.get(end - 1) else 0 } else { 0 }
}

proof fn same_price(prices: Prices, minute: Minute) {
  claim minute * prices.size / 1440 == minute / (1440 / prices.size)
  claim minute * prices.size / 1440 < prices.size
}

proof fn charged_truly(prices: Prices, timetable: Timetable, end: Int) {
  require 0 <= end <= 1440

  claim charged(by_minute(prices), timetable.runs, end)
    == range_list(0, end)
      .sum(minute => if is_blowing(timetable, minute) { price_at(prices, minute) } else { 0 })

  if end > 0 { charged_truly(prices, timetable, end - 1) }
}

// A run has a part before midnight, and may have one after it.
proof fn run_adds_up(run: Run, totals: [Int], amounts: [Int], end: Int) {
  require adds_up(totals, amounts), 0 <= end <= 1440

  claim charged(amounts, [run], end)
    == totals[max(Int(run.start), min(end, run.start + run.minutes))]
      - totals[run.start]
      + totals[max(1440, min(1440 + end, run.start + run.minutes))]
      - totals[1440]

  if end > 0 { run_adds_up(run, totals, amounts, end - 1) }
}

proof fn last_run_adds(runs: [Run], amounts: [Int], end: Int) {
  require runs.size > 0, 0 <= end <= 1440
  require every i in 0..runs.size - 1 { comes_before(runs[i], runs[runs.size - 1]) }

  claim charged(amounts, runs, end)
    == charged(amounts, runs[..runs.size - 1], end) + charged(amounts, [runs[runs.size - 1]], end)

  if end > 0 { last_run_adds(runs, amounts, end - 1) }
}

proof fn runs_add_up(runs: [Run], totals: [Int], amounts: [Int]) {
  require adds_up(totals, amounts)
  require every j in 0..runs.size {
    every i in 0..j { comes_before(runs[i], runs[j]) }
  }

  claim runs.sum(run => across(totals, run)) == charged(amounts, runs, 1440)

  if runs.size > 0 {
    runs_add_up(runs[..runs.size - 1], totals, amounts)
    run_adds_up(runs[runs.size - 1], totals, amounts, 1440)
    last_run_adds(runs, amounts, 1440)
  }
}

// Of the minutes that are in doubt, the cheapest choice takes just those with a negative price.
proof fn only_refunds_lower_a_cost(
  amounts: [Int],
  least: Timetable,
  timetable: Timetable,
  most: Timetable,
  end: Int,
) {
  require is_within(least, timetable), is_within(timetable, most), 0 <= end <= 1440

  claim charged(amounts, least.runs, end)
      + charged(negatives(amounts), most.runs, end)
      - charged(negatives(amounts), least.runs, end)
    <= charged(amounts, timetable.runs, end)

  if end > 0 {
    only_refunds_lower_a_cost(amounts, least, timetable, most, end - 1)
  }
}
