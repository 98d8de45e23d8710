import random
import ./machine { Intake }
import ./pace { Pace }
import ./plant { Plant, Tank }
import ./samples { Recipe, any_timetable }

// Returns a day's outflow as a lane works it out, a number at a time. A lane has to match it to the
// last bit, because the search's path depends on every one.
fn one_lane(
  machine: Machine,
  timetable: Timetable,
  kind: DayKind,
  edit tanks: List<Contents>,
) -> Outflow {
  var peaks = [F32(0); 3], means = [F32(0); 2]
  last = tanks.size - 1
  for minute in 0..minutes_per_day {
    intake = machine.intakes[kind][minute * machine.periods / minutes_per_day]
    has_air = timetable.is_on(minute)
    var sums = [F32(0); 2]
    for _ in 0..machine.steps_per_minute {
      before = tanks.map(tank => [tank.ammonia, tank.nitrate])
      first = changes(machine, intake, has_air, before)
      ahead =
        List.filled_by(tanks.size, i => [before[i][0] + first[i][0], before[i][1] + first[i][1]])

      second = changes(machine, intake, has_air, ahead)
      for i, edit tank in tanks {
        add(edit tank.ammonia, edit tank.ammonia_carry, second[i][0] + first[i][0])
        add(edit tank.nitrate, edit tank.nitrate_carry, second[i][1] + first[i][1])
        expect tank.ammonia >= 0.0 and tank.nitrate >= 0.0
      }

      after = [tanks[last].ammonia, tanks[last].nitrate]
      for j in 0..2 { sums[j] += before[last][j] + after[j] }
      for j, level in [after[0], after[1], after[0] + after[1]] { peaks[j] = max(peaks[j], level) }
    }

    weight = intake.weight * (0.5 / F32(machine.steps_per_minute))
    for j in 0..2 { means[j] = sums[j].mul_add(weight, means[j]) }
  }

  Outflow {
    ammonia: Level { peak: peaks[0], mean: means[0] },
    nitrate: Level { peak: peaks[1], mean: means[1] },
    total_nitrogen: Level { peak: peaks[2], mean: means[0] + means[1] },
  }
}

fn changes(machine: Machine, intake: Intake, has_air: Bool, levels: [[F32; 2]]) -> List<[F32; 2]> {
  [ammonia_out, nitrate_out] = levels[levels.size - 1]
  head = [
    ammonia_out.mul_add(intake.recycled, intake.ammonia_feed),
    nitrate_out.mul_add(intake.recycled, intake.nitrate_feed),
  ]

  List.filled_by(levels.size, i => {
    [ammonia, nitrate] = levels[i]
    upstream = if i == 0 { head } else { levels[i - 1] }
    share = machine.vessels[i].turnover * intake.flow
    ammonia_change = (upstream[0] - ammonia).mul_add(share, 1e-20)
    nitrate_change = (upstream[1] - nitrate).mul_add(share, 1e-20)
    if has_air and machine.vessels[i].is_aerated {
      Kinetics { rate, half_saturation } = machine.nitrification
      speed = ammonia / (ammonia + half_saturation)
      [speed.mul_add(-rate, ammonia_change), speed.mul_add(rate, nitrate_change)]
    } else {
      Kinetics { rate, half_saturation } = machine.denitrification
      [ammonia_change, (nitrate / (nitrate + half_saturation)).mul_add(-rate, nitrate_change)]
    }
  })
}

fn add(edit level: F32, edit carry: F32, both_guesses: F32) {
  change = both_guesses.mul_add(0.5, carry)
  carry = change - ((level + change) - level)
  level += change
}

// Runs two days with a timetable and a kind of day drawn for each lane.
fn check_lanes(works: Plant, seed: Int) {
  lanes = Machine(works, Pace(works))
  var rng = random.new(seed), batch = Batch(lanes)
  var tanks = List.filled(lane_count, List.filled(works.tanks.size, Contents {}))
  for _ in 0..2 {
    jobs = List.filled_by(lane_count, _ => (any_timetable(edit rng), rng.below(lanes.intakes.size)))
    batch.clear()
    for k, (timetable, kind) in jobs { expect batch.load(timetable, kind, tanks[k]) == k }
    batch.run_day(lanes)
    for k, (timetable, kind) in jobs {
      expect batch.outflow(k) == one_lane(lanes, timetable, kind, edit tanks[k])
      for i, tank in tanks[k] { expect batch.contents(k, i) == tank }
    }
  }
}

test "every lane matches one number at a time, and no tank goes negative" (
  recipe: Recipe,
  seed: u32,
) {
  set_time_limit(120s)
  check_lanes(recipe.plant(), seed)
}

test "so does the code for each number of tanks" {
  set_time_limit(120s)
  count = each(1..=9)
  tanks = List.filled_by(count, i => Tank { volume_m3: 900.0 + F64(i), aerated: i % 3 != 1 })
  check_lanes(Plant { ..samples.town(), tanks }, count)
}
