import cli
import io
import random
import system
import ./chart
import ./poster
import ./vow

// Invents a town, and draws a transit map, as SVG, of how every speck in one wedding sneeze got
// there.
data Options {
  seed: u64?,      // which town to invent (a new one each time, if this is left out)
  vow: Text?,      // the vow, as far as she gets ([bride] and [groom] become names)
  out: cli.File?,  // save to this file, in place of printing
  text: Bool,      // tell the story as plain text, in place of the map
}

Options is cli.Cli {
  seed as "-s --seed", vow as "--vow WORDS", out as "-o --out FILE"
}

// A seed that's chosen for the user is short enough to copy from the map.
const fresh_seeds = 1_000_000

fn main() -> u8 {
  options = cli.read<Options>("sneeze") catch e { return cli.report(e) }
  var supplied: vow.Phrases? = none
  if options.vow is some(words) {
    if system.raw_name_bytes(words).utf8() is none {
      return cli.report(cli.invalid("sneeze", "--vow isn't UTF-8"))
    }

    supplied = vow.phrases(words)
    if supplied is none {
      return cli.report(cli.invalid("sneeze", "--vow has no words"))
    }
  }

  seed = options.seed else u64(Random.below(fresh_seeds))
  output = compose(seed, supplied, options.text)
  io.save_or_print(options.out?.path(), add => add(output)) catch e {
    return io.report(1, "sneeze: {e}")
  }

  0
}

// It can't reach the clock, fresh random numbers or anything else outside, so a seed repeats.
fn compose(seed: u64, supplied: vow.Phrases?, as_text: Bool) -> Text uses nothing {
  // The town is drawn from the seed first, so that it's the same whatever the vow.
  var rng = random.new(seed)
  town = chart.invent(edit rng)
  phrases = vow.spoken(supplied else vow.usual(edit rng), town.story.family)
  if as_text {
    town.story.text(seed) + vow.listing(phrases)
  } else {
    poster.render(town, phrases, seed)
  }
}
