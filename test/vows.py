#!/usr/bin/env python3
"""Checks where the words of the owner's vows are broken across rows."""
from sheet import draw, groups, words


def zones(vow):
    """The rows of each zone, from the outermost in."""
    return [" / ".join(words(zone)[1:]) for zone in groups(draw("--seed", "4", "--vow", vow), "zone")]


for vow, innermost in [
    ("I, [bride], take you, [groom], and will love you—unconditionally.", "and will love / you— / unconditionally."),
    ("I take you, my one-and-only—[groom].", "my / one-and-only— / Tom."),
    ("I promise,always,forever", "I / promise,always, / forever"),
    ("Yo, [bride], prometo amarte incondicionalmente.", "prometo amarte / incondicionalmente."),
    ("我愿意，永远爱你直到永远。", "永远爱你直到永 / 远。"),
    ("我永远永远爱你[groom]。", "我永远永远爱你 / Tom。"),
]:
    found = zones(vow)
    assert found[-1] == innermost, found

found = zones("I promise,always,forever|my one-and-only—[groom].|to love you—unconditionally,|incondizionatamente.")
assert found == [
    "I promise,always,forever", "my one-and-only—Tom.", "to love / you—unconditionally,", "incondizionatamente."
], found

# A word of over 30 characters may be cut anywhere but in a name, whether that was given or not.
for before in range(8, 14):
    [rows] = zones("m" * (before % 2) + "o" * before + "[groom]o[bride]" + "o" * 30)
    assert "Tom" in rows and "Hattie" in rows, rows
