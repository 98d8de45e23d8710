// What each of the checks does around its own seeds.
import parallel

pub data Flaw { what: Text }

// Tries each seed, prints the flaws that it finds, and returns the exit code. The command line may
// give a first seed and a count.
pub fn try_seeds(usual_count: Int, flaw_in: fn(Int) -> Text?) -> u8 {
  args = Env.args().map(arg => arg.to_int() else panic("an argument is a number"))
  (first, count) = (args.get(0) else 0, args.get(1) else usual_count)
  flaws = parallel.filled_by(count, i => flaw_in(first + i)).filter_map(flaw => flaw)
  for flaw in flaws { Console.print(flaw) }
  Console.print("{flaws.size} of {count} plants showed a flaw")
  u8(not flaws.is_empty())
}
