import cli
import io
import random
import ./story

// Invents a town, and maps how every speck in one wedding sneeze got there.
data Options {
  seed: u64?,      // which town to invent (a new one each time, if this is left out)
  out: cli.File?,  // save to this file, in place of printing
}

Options is cli.Cli { seed as "-s --seed", out as "-o --out FILE" }

// A seed that's chosen for the user is short enough to copy from the map.
const fresh_seeds = 1_000_000

fn main() -> u8 {
  options = cli.read<Options>("sneeze") catch e { return cli.report(e) }
  seed = options.seed else u64(Random.below(fresh_seeds))
  var rng = random.new(seed)
  output = story.invent(edit rng).text()
  io.save_or_print(options.out?.path(), add => add(output)) catch e {
    return io.report(1, "sneeze: {e}")
  }

  0
}
