// These tests run the real main on a simulated machine.
import system
import server/scenarios { read_file, run_command }
import ./people { nameable }

with scenarios

// `saved` is what's in map.svg afterward, if there is one.
data Outcome { exit_code: Int = 0, stdout: Text = "", stderr: Text = "", saved: Text? = none }

// Each command gets a new machine, with an empty disk.
fn sneeze(arguments: Str) -> Outcome {
  var outcome = Outcome {}
  scenarios.run(main, autostart: false, () => {
    ran = run_command(arguments)
    outcome = Outcome {
      exit_code: ran.exit_code,
      stdout: ran.stdout,
      stderr: ran.stderr,
      saved: read_file("map.svg"),
    }
  })

  outcome
}

test "a seed always gives the same map, printed or saved" {
  set_time_limit(120s)
  printed = sneeze("--seed 7").stdout
  expect printed.starts_with("<svg ") and printed.ends_with("</svg>\n")
  expect sneeze("--seed 7 --out map.svg") == Outcome { saved: printed }
  expect sneeze("--seed 8").stdout != printed
}

test "mistakes are reported" {
  expect sneeze("--seed lime").exit_code == 2
  expect sneeze("--vow '  '").exit_code == 2
  for seed in [1, 4] {
    unsaved = sneeze("--seed {seed} --out nowhere/map.svg")
    expect unsaved.exit_code == 1 and unsaved.stdout == ""
  }

  wordless = sneeze("--seed 4 --text --vow '… ! | —'")
  expect wordless.exit_code == 2 and wordless.stdout == "" and wordless.stderr.contains("--vow")

  too_young = sneeze("--seed 12 --text --born mother=1957")
  expect too_young.exit_code == 2 and too_young.stdout == ""
  expect too_young.stderr.contains("older")
}

test "a supplied vow names the zones, and can't add markup" {
  map = sneeze("--seed 7 --vow 'for <b>etter, or & worse'").stdout
  expect map.contains(">for &lt;b&gt;etter,<") and map.contains(">or &amp; worse<")
  expect map.contains(">ZONE 2<") and not map.contains(">ZONE 3<")
}

test "the story can be told as text" {
  text = sneeze("--seed 7 --text").stdout
  expect text.contains("Dust Line\n  Father’s Wardrobe") and text.contains("Bless You")
}

test "a vow that isn't UTF-8 is refused" {
  // This is how Windows-1252 spells "I’ll".
  vow = system.decode_file_name([0x49, 0x92, 0x6c, 0x6c])
  expect sneeze("--seed 7 --vow {vow}").exit_code == 2
}

fn map_number(text: Str) -> Text {
  (_, some(rest)) = text.lines()[0].cut_text(" (Map No. ") else panic("it has a number")
  rest.trim_suffix(")")
}

test "the text gives its seed, whether that was given or chosen" {
  set_time_limit(120s)
  heading = "All Lines to the Sneeze: Nettlebridge St Mary, September 1998 (Map No. 12)\n\n"
  expect sneeze("--seed 12 --text").stdout.starts_with(heading)

  fresh = sneeze("--text").stdout
  expect sneeze("--seed {map_number(fresh)} --text").stdout == fresh
}

fn expect_refused(option: Str, value: Str) {
  refused = sneeze("--seed 21 --out map.svg {option} '{value}'")
  expect refused.exit_code == 2 and refused.stdout == "" and refused.stderr.contains(option)
  expect refused.saved is none
}

test "map 12's past moves by 29 years for September 2027, and by 28 for February" {
  expect sneeze("--seed 12 --text --wedding 2027-09").stdout.contains("Walk, July 2018\n")
  map = sneeze("--seed 12 --wedding 2027-02").stdout
  expect map.contains(">JULY 2017<") and map.contains("Whitlock, February 2027<")
  expect_refused("--wedding", "2027-13")
}

test "a town is in the poster's title and banner, and nothing else changes" {
  set_time_limit(120s)
  usual = sneeze("--seed 7").stdout.lines()
  named = sneeze("--seed 7 --town 'Ely & <co>'").stdout.lines()
  [title, heading] = named.filter(line => not usual.has(line)) else panic("two rows differ")
  expect title.contains(": Ely &amp; &lt;co&gt;<") and heading.contains(">ELY &amp; &lt;CO&gt;<")
  expect_refused("--town", "42")
}

test "a bride called Tamsin doesn't have a sister called Tamsin" {
  text = sneeze("--seed 21 --text --name bride=Tamsin").stdout
  expect text.contains("Tamsin’s sister Bea has a daughter, Minnie")
  for wrong in ["uncle=Bob", "bride", "bride-surname=Cholmondeley-Featherstonehaughs"] {
    expect_refused("--name", wrong)
  }
}

test "the help lists the roles" {
  help = sneeze("--help").stdout
  for word in nameable.filter_map(bearer => bearer.word()) {
    expect help.split_in(ascii_set(" ,.\n")).has(word)
  }
}

test "the help lists the roles for --born" {
  help = sneeze("--help").stdout
  expect help.contains("--born ROLE=YYYY")
  expect help.contains("--born are bride, groom, father, mother, niece, nana and grandad.")
}

test "a real birth is in Who's Who, whether it comes before the wedding or after" {
  text = sneeze("--seed 21 --text --born bride=1994 --wedding 2027-06 --born father=1957")
  expect text.stdout.contains("Cleo (b. 1994) and Hugh (b. 1993)")
  expect text.stdout.contains("Walter Pennywell (1957–2022)")
  for wrong in ["sister=1965", "bride=70", "nana=1849", "bride"] { expect_refused("--born", wrong) }
}

test "a birth that contradicts the story is refused, with the reason" {
  expect_refused("--born", "father=1998")
  (born, reason) = each(
    ("niece=2007", "the niece has to be born by 2003, for a memory in 2006"),
    ("mother=1970", "the mother has to be at least 12 years older than the bride"),
  )

  refused = sneeze("--seed 67 --text --born {born}")
  expect refused.exit_code == 2 and refused.stdout == ""
  expect refused.stderr.contains("--born doesn't fit the story: {reason}")
}

// Only one town in 369 has its couple meet late enough for this bride.
test "with no seed, the town is one that the births fit, if there is one" {
  set_time_limit(120s)
  fresh = sneeze("--text --born bride=2001").stdout
  expect fresh.contains(" (b. 2001) and ")
  expect sneeze("--seed {map_number(fresh)} --text --born bride=2001").stdout == fresh

  refused = sneeze("--out map.svg --born bride=1990 --born mother=1995")
  expect refused.exit_code == 2 and refused.stdout == "" and refused.stderr.contains("--born")
  expect refused.saved is none
}

// With this wedding, map 91's couple meet in September 2016.
test "a bride or groom who'd be under 18 when they meet is refused" {
  (born, role) = each(("bride=2003", "bride"), ("bride=1998 --born groom=1999", "groom"))
  refused = sneeze("--seed 91 --text --wedding 2027-06 --born {born}")
  expect refused.exit_code == 2 and refused.stdout == ""
  expect refused.stderr.contains("--born doesn't fit the story: the {role} has to be born by 1998")
  expect refused.stderr.contains("to be 18 at the couple's meeting in 2016")
}

test "with no seed, a bride of 25 is found a town, and one of 24 is told why not" {
  set_time_limit(120s)
  fresh = sneeze("--text --wedding 2027-06 --born bride=2002").stdout
  expect fresh.contains(" (b. 2002) and ") and fresh.contains(" 2020, and first quarrelled")

  refused = sneeze("--text --wedding 2027-06 --born bride=2003")
  expect refused.exit_code == 2 and refused.stderr.contains("to be 18 at the couple's meeting")
}

test "Mrs Bishop's cat doesn't go by Bishop" {
  text = sneeze("--seed 4 --text --name neighbour=Bishop").stdout
  expect text.contains("Mrs Bishop’s cat was found") and text.contains("under the name of Canon.")
}
