import random
import ./samples { Recipe }

test "no tank goes negative in any lane, however the air switches" (recipe: Recipe, seed: u32) {
  set_time_limit(120s)
  works = recipe.plant()
  machine = Machine(works, Pace(works))
  var tanks = machine.clean_tanks(), rng = random.new(seed), air: u32 = 0
  for intake in Day(works.dry, works.recycle_m3_per_hour).intakes {
    air ^= u32(1) << rng.below(lane_count)
    _ = machine.run_day(Day { intakes: [intake] }, [air], edit tanks)
    for tank in tanks {
      expect tank.water.ammonia.all(level => level >= 0.0)
      expect tank.water.nitrate.all(level => level >= 0.0)
    }
  }
}
