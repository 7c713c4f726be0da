#!/usr/bin/env python3
"""Reads the story off maps that the built program draws, as a passenger would.

With two arguments, it tries that range of seeds in place of the usual ones.
"""
import sys

from sheet import SVG, disc, draw, groups, words


def has_cross(elements, centre):
    """Whether one of these is two strokes that cross at this point."""
    for element in elements:
        steps = element.get("d", "").split()
        if element.tag == SVG + "path" and [step[0] for step in steps[::2]] == list("Mlml"):
            x, y, dx, dy, mx, my, ex, ey = (int(step.lstrip("Mlm")) for step in steps)
            middles = {(x + dx / 2, y + dy / 2), (x + dx + mx + ex / 2, y + dy + my + ey / 2)}
            if middles == {centre} and dx * ey != dy * ex and element.get("stroke") != "none":
                return True
    return False


def captioned_rings(legend):
    """Yields (caption, is_crossed) for each ring in the planner and the key."""
    parts = list(legend)
    for index, (rim, hole) in enumerate(zip(parts, parts[1:])):
        if rim.tag == hole.tag == SVG + "circle":
            caption = next(part.text for part in parts[index:] if part.tag == SVG + "text")
            yield caption, has_cross([parts[index + 2]], (int(rim.get("cx")), int(rim.get("cy"))))


def label(station):
    return " ".join(words(station))


def check_closures(root):
    """A ring is crossed out if its station has been demolished, and otherwise it isn't."""
    closed = []
    for station in groups(root, "station"):
        is_closed = "CLOSED · Demolished" in label(station)
        assert has_cross(station, disc(station)[0]) == is_closed, label(station)
        if is_closed:
            closed.append(label(station).split(" CLOSED")[0].split("LINE ")[-1])
    assert 1 <= len(closed) <= 5, closed

    rings = list(captioned_rings(groups(root, "legend")[0]))
    [key] = [caption for caption, _ in rings if caption.startswith("Closed")]
    assert {caption for caption, _ in rings} >= set(closed)
    for caption, is_crossed in rings:
        assert is_crossed == (caption in closed + [key]), caption


def main():
    for seed in range(*map(int, sys.argv[1:])) if sys.argv[1:] else range(8, 20):
        print("seed", seed, flush=True)
        root = draw("--seed", str(seed))
        check_closures(root)


main()
