#!/usr/bin/env python3
"""Draws posters for real couples, with names up to their limit, and checks the SVG itself.

With two arguments, it tries that range of seeds in place of the usual ones.
"""
import os
import re
import sys
from xml.etree import ElementTree

from map_checks import check_lines, check_names, check_own_rings, check_zones, directions, text_boxes
from sheet import ROLES, SVG, draw, groups, name_options, numbers, run, words
from story_checks import check_closures, check_river, possible_labels, read_story

# Each is a town, and a name for each role. The first is the owner's example.
LONG = "Sutton-under-Whitestonecliffe and Thirsk", [
    "Oluwafunmilayo Anastasia Marie", "Maximilian Bartholomew Wolfram", "Cholmondeley-Featherstonehaugh",
    "Montgomery-Wolfeschlegelsteins", "Christopher Alexander", "Wilhelmina Margaret",
    "Alexandrina Mary Josephine", "Evangeline Rosemary", "Gwendolyn Philomena", "Marguerite Bernadette",
    "Cornelius Montgomery", "Venkatanarasimha Subramaniam", "Abercrombie-Wolstenholme",
    "Sir Wigglesworth of Marmalade",
]
OTHERS = [
    ("Ely", "Elizabeth Christopher Okonkwo MacLeod Chidi Margaret Amara Zoë Ngozi Morag Hamish Rajesh Nguyen Waffles".split()),
    ("<Нижний> & [Новгород]", ["[groom] & <Co>|=", "[bride]]]>", "שרה כהן", "[x", "محمد", "Żaneta", "प्रिया"] * 2),
    ("W" * 40, ["W" * 15 + " " + "M" * 14] * 14),
    ("町" * 40, ["誓" * 15 + " " + "愛" * 14] * 14),
    ("ß" * 40, ["誓" * 30] * 14),
]


def options(town, names):
    return ["--town", town, "--wedding", "2099-12", *name_options(zip(ROLES, names))]


def squeezed(*texts):
    """Drops the spaces, since a row may end at one, or inside a long word."""
    return "".join(texts).replace(" ", "")


def check_nothing_is_cut(root, story, town, names):
    """Every label, panel and zone has all that the text says."""
    stations = {squeezed(*words(station)): station for station in groups(root, "station")}
    by_name = {}
    for name in {stop.name for line in story.lines for stop in line.stops}:
        [found] = stations.keys() & set(map(squeezed, possible_labels(story, name)))
        by_name[name] = stations.pop(found)
    assert list(stations) == [squeezed("Bless You", story.blessing)]
    check_river(root, by_name)
    assert squeezed(*words(groups(root, "terminus")[0])[2:]) == squeezed(story.sneeze)
    check_zones(root, story.vow)

    panels = []
    for line in story.lines:
        stops = [stop.name + stop.ride + stop.date for stop in line.stops]
        panels += [line.title, "Line", *stops, "Ah", line.arrival]
    panels += [title + text for title, text in story.histories]
    assert squeezed(*panels) in squeezed(*words(groups(root, "legend")[0]))

    _, wedding, heading, _, _ = words(groups(root, "banner")[0])
    assert wedding.endswith(" of {0} {2} and {1} {3}, December 2099".format(*names)), wedding
    assert heading == town.upper() and story.town == town


def check_whole_words(root, names):
    rows = words(root)
    for word in {word for name in names for word in re.split("[ -]", name) if len(word) <= 15}:
        assert "\n".join(rows).count(word) == "".join(rows).count(word) > 0, word


def check_frames(root):
    """Words keep to the banner or their column, and none is shown below the map's smallest size."""
    [banner], [legend] = groups(root, "banner"), groups(root, "legend")
    top, stripes = float(banner[0].get("y")), float(banner[1].get("y"))
    for box in text_boxes(banner):
        assert -1320 <= box[0] and box[2] <= 1320 and top < box[1] and box[3] < stripes, box
    for box in text_boxes(legend):
        assert (box[0] + 1320) % 537 + box[2] - box[0] <= 489, box
    shown = float(root.get("width")) / numbers(root.get("viewBox"))[2]
    assert all(float(row.get("font-size")) * shown >= 11 for row in root.iter(SVG + "text"))


def place_names(root):
    """The stations, the districts and the river."""
    rows = [row for station in groups(root, "station") for row in station.iter(SVG + "text")]
    scenery = sorted(name for feature in groups(root, "scenery") for name in words(feature))
    return [row.text for row in rows if row.get("font-size") == "22"] + scenery


def check_poster(seed, town, names, *vow):
    print("seed", seed, town, flush=True)
    arguments = "--seed", str(seed), *options(town, names), *vow
    started = os.times().children_user
    assert run(*arguments, "--out", "map.svg") == b""
    assert os.times().children_user - started < 10

    root = ElementTree.parse("map.svg").getroot()
    for check in (check_names, check_own_rings, check_lines, check_closures, check_frames):
        check(root)
    check_nothing_is_cut(root, read_story(run(*arguments, "--text").decode()), town, names)
    check_whole_words(root, names)
    assert place_names(root) == place_names(draw("--seed", str(seed)))


def main():
    check_poster(210, *LONG)
    for seed in range(*map(int, sys.argv[1:])) if sys.argv[1:] else range(10, 15):
        check_poster(seed, *OTHERS[seed % len(OTHERS)])

    # These labels press Lime Walk toward the edge of the outermost zone.
    check_poster(316531, *OTHERS[4])

    # These put the names at the narrow end of the aisle, and the second has no space around them.
    check_poster(12, *LONG, "--vow", "I take you, [groom], says [bride]")
    check_poster(12, *OTHERS[3], "--vow", "病める時も私[bride]は[groom]を夫とし")

    # This is nearly the longest argument that Linux will pass, and each phrase has to be wrapped.
    check_poster(12, *OTHERS[4], "--vow", "[bride]|" * 16000)

    hebrew = "--name", "bride=שרה לאה", "--name", "groom=דוד"
    assert directions(draw("--seed", "1", "--vow", "[bride] takes [groom]", *hebrew)) == [{"ltr"}]
    latin = "--name", "bride=Mary Jane Ann"
    assert directions(draw("--seed", "1", "--vow", "אני [bride]", *latin)) == [{"rtl"}]


main()
