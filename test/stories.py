#!/usr/bin/env python3
"""Reads the story off maps that the built program draws, as a passenger would, and compares it
with the one that --text tells.

With two arguments, it tries that range of seeds in place of the usual ones.
"""
import re
import sys
from xml.etree.ElementTree import tostring

from sheet import draw, groups, run, words
from story_checks import check_closures, check_panels, check_river, check_stations, check_tracks, check_vow, read_story


def check_supplied_vows():
    for vow in [
        "I, [bride], take you, Dr. [groom] Q. Cole, & <all> that. Plan B. Always",
        "אני [bride]|病める時も\n. . .\r\nbell\a escape\x1b[2J \uffff\u2028end|",
        "|".join(f"for better {n}," for n in range(6500)),
    ]:
        arguments = "--seed", "1", "--vow", vow
        check_vow(draw(*arguments), read_story(run(*arguments, "--text").decode()))


def check_seed():
    """The number on a fresh map or story draws it again, and another vow changes only the zones."""
    fresh = run()
    seed = re.search(rb">Map No\. (\d+)<", fresh).group(1).decode()
    assert run("--seed", seed) == fresh, f"map {seed} doesn't repeat"

    story = read_story(run("--text").decode())
    print("fresh seed", story.number, flush=True)
    root = draw("--seed", story.number)
    check_stations(root, story)
    check_panels(root, story, story.number)
    check_vow(root, story)

    usual, vowed = draw("--seed", "4"), draw("--seed", "4", "--vow", "I, [bride], take you, [groom], for—")
    for name in ("banner", "river", "scenery", "track", "station", "terminus", "legend"):
        assert list(map(tostring, groups(usual, name))) == list(map(tostring, groups(vowed, name))), name
    assert [words(zone)[1:] for zone in groups(vowed, "zone")] == [["I, Hattie,"], ["take you, Tom,"], ["for—"]]


def main():
    landings = 0
    for seed in range(*map(int, sys.argv[1:])) if sys.argv[1:] else range(8, 20):
        print("seed", seed, flush=True)
        root = draw("--seed", str(seed))
        story = read_story(run("--seed", str(seed), "--text").decode())
        check_closures(root)
        stations = check_stations(root, story)
        check_tracks(root, story, stations)
        check_panels(root, story, seed)
        check_vow(root, story)
        landings += check_river(root, stations)
    assert landings > 0, "none of these maps has a waterside station"
    check_seed()
    check_supplied_vows()


main()
