// Why every timetable in a block is between its least air and its most.
part of block

spec fn is_spread(air: Timetable, count: Int, start: Int, minutes: Int) -> Bool {
  air.runs.size == (if minutes <= 0 { 0 } else { count }) and every i, run in air.runs {
    run.start == start + offset_of(i, count)
      and run.minutes == min(minutes, offset_of(i + 1, count) - offset_of(i, count))
  }
}

proof fn offsets_rise(count: Minutes, i: Int, j: Int) {
  require 0 <= i <= j <= count

  claim 0 <= offset_of(i, count) <= offset_of(j, count) <= 1440
}

// The gaps between starts differ by at most a minute.
proof fn gaps_are_even(count: Minutes, i: Int) {
  require 0 <= i < count

  claim 1440 / count <= offset_of(i + 1, count) - offset_of(i, count) <= 1440 / count + 1
}

proof fn spread_is_orderly(air: Timetable, count: Minutes, start: Int, minutes: Int) {
  require is_spread(air, count, start, minutes)

  claim is_orderly(air)

  prove every j in 0..air.runs.size {
    every i in 0..j { comes_before(air.runs[i], air.runs[j]) }
  } by {
    offsets_rise(count, i, j + 1)
  }
}

// Runs that are too long for every gap leave no rest.
proof fn fills_the_gaps(
  air: Timetable,
  count: Minutes,
  start: Int,
  minutes: Int,
  runs: Int,
  minute: Minute,
) {
  require is_spread(air, count, start, minutes), minutes > 1440 / count, 0 <= runs <= count
  require (minute - start).floor_mod(1440) < offset_of(runs, count)

  claim is_blowing(air, minute)

  if (minute - start).floor_mod(1440) < offset_of(runs - 1, count) {
    fills_the_gaps(air, count, start, minutes, runs - 1, minute)
  } else {
    gaps_are_even(count, runs - 1)
  }
}

proof fn has_most_air(block: Block, most: Timetable, timetable: Timetable) {
  require block.holds(timetable)
  require is_spread(
    most,
    block.count,
    block.starts.low,
    block.lengths.high + (block.starts.high - block.starts.low),
  )

  claim is_within(timetable, most)

  count = block.count
  minutes = block.lengths.high + (block.starts.high - block.starts.low)
  if minutes > 1440 / count {
    prove every minute in 0..1440 { is_blowing(most, minute) } by {
      fills_the_gaps(most, count, block.starts.low, minutes, count, minute)
    }
  } else {
    prove every i, run in most.runs { run.minutes == minutes } by { gaps_are_even(count, i) }
  }
}
