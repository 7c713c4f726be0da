#!/usr/bin/env python3
"""Draws maps with the built program, $PROGRAM, and checks the rules on the SVG itself.

With two arguments, it tries that range of seeds in place of the usual ones.
"""
import itertools
import sys
import unicodedata
from xml.etree import ElementTree

from map_checks import check_lines, check_names, check_own_rings, check_zones, directions
from sheet import draw, run


def check_directions():
    # Set from the left, this is read as "take you, Ada I".
    assert directions(draw("--seed", "1", "--vow", "אני [bride] לוקחת אותך")) == [{"rtl"}]

    # Each phrase runs the way that Unicode says its letters do. This tries a spread of all letters.
    letters = [chr(code) for code in range(0x20000) if unicodedata.category(chr(code)) == "Lo"]
    from_right = [letter for letter in letters if unicodedata.bidirectional(letter) in ("R", "AL")]
    from_left = [letter for letter in letters if unicodedata.bidirectional(letter) == "L"]
    phrases = [f"{letter}," for letter in from_right[::5] + from_left[::50]]
    expected = [{"rtl"}] * len(from_right[::5]) + [{"ltr"}] * len(from_left[::50])
    assert directions(draw("--seed", "1", "--vow", "|".join(phrases))) == expected

    # A name in the other script doesn't turn it round, wherever it stands and however it's wrapped.
    for word, name, way in [("אותך", "[groom]", "rtl"), ("أقبل", "Mary Ann", "rtl"), ("take", "יוסי", "ltr")]:
        phrases = [
            " ".join([word] * before + [name] + [word] * after) + ","
            for before, after in itertools.product([0, 1, 12], repeat=2) if before + after > 0
        ]
        root = draw("--seed", "1", "--vow", "|".join(phrases))
        assert directions(root) == [{way}] * len(phrases), word
        check_names(root)
        check_zones(root)


def main():
    seeds = range(*map(int, sys.argv[1:])) if sys.argv[1:] else [*range(8), 2**64 - 1]
    for seed in seeds:
        print("seed", seed, flush=True)
        root = draw("--seed", str(seed))
        check_names(root)
        check_own_rings(root)
        check_lines(root)
        check_zones(root)

    # Father's Wardrobe on the first, and The Institute on the second, are hemmed in by other stations.
    for seed in ("21", "210"):
        run("--seed", seed, "--out", "map.svg")
        root = ElementTree.parse("map.svg").getroot()
        check_names(root)
        check_own_rings(root)
        check_lines(root)

    # The last of these is nearly the longest argument that Linux will pass.
    for phrases in [
        ["Yes"],
        ["I <promise> & \"vow\"", "病める時も健やかなる時も", "à jamais 💍"],
        ["W" * 300, "and so on " * 40],
        [f"for better {n}," for n in range(6500)],
    ]:
        print("vow", phrases[0][:20], flush=True)
        root = draw("--seed", "1", "--vow", "|".join(phrases) + "|")
        check_names(root)
        check_zones(root, phrases)

    check_directions()


main()
