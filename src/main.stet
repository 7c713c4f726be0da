import cli
import io
import random
import system
import ./chart
import ./family
import ./particulars { Particulars, Refusal }
import ./poster
import ./story
import ./transcript
import ./vow

// Invents a town, and draws a transit map, as SVG, of how every speck in one wedding sneeze got
// there.
//
// The roles for --name are bride, groom, bride-surname, groom-surname, father, mother, sister,
// niece, aunt, nana, grandad, best-man, neighbour and dog.
//
// The roles for --born are bride, groom, father, mother, niece, nana and grandad.
data Options {
  seed: u64?,         // which town to invent (a new one each time, if this is left out)
  vow: Text?,         // the vow, as far as she gets ([bride] and [groom] become names)
  names: List<Text>,  // a real name, of up to 30 characters
  town: Text?,        // a real town's name, of up to 40 characters
  wedding: Text?,     // the month of a real wedding, from 1950-01 to 2099-12
  born: List<Text>,   // a real year of birth, from 1850 to 2099
  out: cli.File?,     // save to this file, in place of printing
  text: Bool,         // tell the story as plain text, in place of the map
}

Options is cli.Cli {
  seed as "-s --seed",
  vow as "--vow WORDS",
  names as "--name ROLE=NAME",
  town as "--town NAME",
  wedding as "--wedding YYYY-MM",
  born as "--born ROLE=YYYY",
  out as "-o --out FILE"
}

// A seed that's chosen for the user is short enough to copy from the map.
const fresh_seeds = 1_000_000

// An invented wedding is in one of 41 years, and a couple of 25 fit only one town in nine. So these
// are enough to find a town for them, even if only one year suits.
const fresh_tries = 1000
const seeds_per_try = 20

fn main() -> u8 {
  options = cli.read<Options>("sneeze") catch e { return cli.report(e) }
  var supplied: vow.Phrases? = none
  if options.vow is some(words) {
    if system.raw_name_bytes(words).utf8() is none {
      return cli.report(cli.invalid("sneeze", "--vow isn't UTF-8"))
    }

    supplied = vow.phrases(words)
    if supplied is none {
      return cli.report(cli.invalid("sneeze", "--vow has no words"))
    }
  }

  given = particulars.parse(options.names, options.town, options.wedding, options.born) catch e {
    return cli.report(cli.invalid("sneeze", e.message))
  }

  output = match options.seed {
    some(seed) => compose(seed, supplied, given, options.text)
    none => compose_fresh(supplied, given, options.text)
  } catch e {
    return cli.report(cli.invalid("sneeze", e.message))
  }

  io.save_or_print(options.out?.path(), add => add(output)) catch e {
    return io.report(1, "sneeze: {e}")
  }

  0
}

// Passes over the towns whose stories can't have the given years of birth.
fn compose_fresh(supplied: vow.Phrases?, given: Particulars, as_text: Bool) -> Text {
  var tries = 0
  loop {
    tries += 1
    seed = likely_seed(given)
    {
      // A map usually tells the first story that its seed invents, and that's quick to try.
      var rng = random.new(seed)
      _ = given.retell(story.invent(edit rng))
      return compose(seed, supplied, given, as_text)
    } catch Refusal(refusal) {
      if tries == fresh_tries {
        fail Refusal { message: "{refusal.message}, in the last of {tries} towns that were tried" }
      }
    }
  }
}

// A story begins with its family, which is far quicker to invent than the rest.
fn likely_seed(given: Particulars) -> u64 {
  seeds = List.filled_by(seeds_per_try, _ => u64(Random.below(fresh_seeds)))
  likely = seeds.first_where(seed => {
    var rng = random.new(seed)
    not given.are_too_young_for(family.invent(edit rng))
  })

  likely else seeds[0]
}

// It can't reach the clock, fresh random numbers or anything else outside, so a seed repeats.
fn compose(seed: u64, supplied: vow.Phrases?, given: Particulars, as_text: Bool) -> Text
    uses nothing {
  // The town is drawn from the seed first, so that it's the same whatever else is given.
  var rng = random.new(seed)
  town = chart.invent(edit rng)
  phrases = supplied else vow.usual(edit rng)
  if as_text {
    transcript.render(given.retell(town.story), phrases, seed)
  } else {
    poster.render(town, given, phrases, seed)
  }
}
