"""The rules of the drawing, as checks on a finished SVG.

They share no geometry with the program: they walk along each curve as it's drawn, a few pixels at a
time.
"""
import itertools
import math
import re
from datetime import datetime

from sheet import SVG, disc, groups, numbers, walk, words


def text_boxes(element, shift=0.0, scale=1.0):
    """Yields (left, top, right, bottom, text) for each row of text, on the sheet."""
    if element.tag == SVG + "g" and element.get("transform"):
        _, shift, scale = numbers(element.get("transform"))
    if element.tag == SVG + "text":
        x, y, width, size = (float(element.get(name)) for name in ("x", "y", "textLength", "font-size"))
        if (element.get("direction") == "rtl") != (element.get("text-anchor") == "end"):
            x -= width
        top, bottom = y - 0.8 * size, y + (0 if element.text == "Ah" else 0.22 * size)
        yield x * scale, top * scale + shift, (x + width) * scale, bottom * scale + shift, element.text
    for child in element:
        yield from text_boxes(child, shift, scale)


def distance(box, point):
    return math.hypot(
        max(box[0] - point[0], 0, point[0] - box[2]), max(box[1] - point[1], 0, point[1] - box[3])
    )


def check_names(root):
    left, top, width, height = numbers(root.get("viewBox"))
    boxes = sorted(text_boxes(root), key=lambda box: box[1])
    for index, box in enumerate(boxes):
        assert left < box[0] and box[2] < left + width and top < box[1] and box[3] < top + height, box
        for other in itertools.takewhile(lambda other: other[1] < box[3], boxes[index + 1:]):
            assert other[0] >= box[2] or box[0] >= other[2], f"{box} overlaps {other}"

    # Ah's ring hides the ends of the tracks, and holds its own name.
    terminus = groups(root, "terminus")[0]
    _, radius = disc(terminus)
    own = list(text_boxes(terminus))
    assert all(math.hypot(x, y) < radius - 11 for box in own for x in box[0:3:2] for y in box[1:4:2])
    marks = [disc(group) for group in groups(root, "station")] + [disc(terminus)]
    for track in groups(root, "track"):
        marks += [(point, 6) for point in walk(track[0])[::2]]
    water = [(point, 17) for point in walk(groups(root, "river")[0][0])[::4]]
    near = {}
    for point, room in marks + water:
        for row in range(int(point[1] - room - 60) // 50, int(point[1] + room + 60) // 50 + 1):
            near.setdefault(row, []).append((point, room))
    for box in boxes:
        for point, room in near.get(int(box[1] + box[3]) // 100, []) if box not in own else []:
            is_afloat = room == 17 and box[4].startswith("River ")
            assert is_afloat or distance(box, point) > room + 2, f"{box} touches {point}"


def check_own_rings(root):
    """Each name is nearer to its own ring than to any other."""
    stations = groups(root, "station") + groups(root, "terminus")
    rings = [disc(station) for station in stations]
    for station, ours in zip(stations, rings):
        rows = [row for row in station.iter(SVG + "text") if row.get("font-size") in ("22", "84")]
        name = [box for row in rows for box in text_boxes(row)]
        gaps = {ring: abs(min(distance(box, ring[0]) for box in name) - ring[1]) for ring in rings}
        own = gaps.pop(ours)
        assert own < min(gaps.values()), f"{name[0][4]} is {own:.0f} from its ring, {min(gaps.values()):.0f} from another"


def check_lines(root):
    stations = {disc(group)[0]: group for group in groups(root, "station")}
    rings = dict(disc(group) for group in groups(root, "station") + groups(root, "terminus"))
    tracks = [(track[0], walk(track[0])) for track in groups(root, "track")]

    # Follow each colour from stop to stop, reading the date that's written in that colour.
    lines = {}
    for path, points in tracks:
        lines.setdefault((path.get("stroke"), path.get("stroke-width")), []).append(points)
    [[way_out]] = [legs for (_, width), legs in lines.items() if width == "3"]
    assert way_out[0] == (0, 0) and words(stations[way_out[-1]])[0] == "Bless You"
    starts = {}
    for (colour, width), legs in lines.items():
        if width == "3":
            continue
        assert [leg[-1] for leg in legs] == [leg[0] for leg in legs[1:]] + [(0, 0)]
        dates = []
        for leg in legs:
            rows = [row.text for row in stations[leg[0]].iter(SVG + "text") if row.get("fill") == colour]
            assert rows[1].startswith("Onward"), rows
            dates.append(datetime.strptime(rows[0].split(" ·")[0], "%B %Y"))
        assert all(a < b for a, b in zip(dates, dates[1:])), dates
        starts[colour] = " ".join(words(stations[legs[0][0]]))
    assert any(re.search("POLLEN LINE .*quarrel", start) and "limes" in start for start in starts.values())
    assert any(re.search("DUST LINE Father’s Wardrobe.*borrowed jacket", start) for start in starts.values())

    # Two tracks come close only at a station of both, and none runs under another's station.
    for (_, a), (_, b) in itertools.combinations(tracks, 2):
        shared = {a[0], a[-1]} & {b[0], b[-1]}
        cells = {(x // 6 + i, y // 6 + j) for x, y in a for i in (-1, 0, 1) for j in (-1, 0, 1)}
        for x, y in b:
            if (x // 6, y // 6) in cells:
                assert any(math.dist((x, y), at) < 45 for at in shared), f"tracks meet at {x}, {y}"
    for _, points in tracks:
        for at in rings.keys() - {points[0], points[-1]}:
            assert min(math.dist(at, point) for point in points) > rings[at] + 6, at


def check_zones(root, phrases=None):
    """The zones come outermost first, and each name is in its own band."""
    tops = [numbers(ring.get("points"))[1] for ring in groups(root, "zones")[0]] + [-140]
    depths = [inner - outer for outer, inner in zip(tops, tops[1:])]
    assert all(outer >= inner - 0.03 for outer, inner in zip(depths, depths[1:])), depths
    assert len(depths) == 1 or depths[0] > depths[-1]

    names = groups(root, "zone")
    [aisle] = [group for group in root.iter(SVG + "g") if group.get("transform")]
    _, shift, scale = numbers(aisle.get("transform"))
    assert len(names) == len(depths)

    # The sheet grows by just enough to show both the vow and the memories at their full size.
    rows = [row for station in groups(root, "station") for row in station.iter(SVG + "text")]
    [size] = {int(row.get("font-size")) for row in rows if row.get("font-style") == "italic"}
    assert abs(float(root.get("width")) * min(scale, size / 19) - numbers(root.get("viewBox"))[2]) < 1
    for name, outer, inner in zip(names, tops, tops[1:]):
        assert all(outer < box[1] and box[3] < inner for box in text_boxes(name, shift, scale))
    if phrases:
        written = [re.sub(r"^ZONE \d+\n|\s", "", "\n".join(words(name))) for name in names]
        assert written == [phrase.replace(" ", "") for phrase in phrases]
    for station in groups(root, "station"):
        x, y = map(abs, disc(station)[0])
        assert y < 990 and x < 1320 and x + y < 1815, "a station is outside the zones"


def directions(root):
    """Returns the ways in which each zone's rows of the vow run."""
    rows = [[row for row in zone if row.get("font-style") == "italic"] for zone in groups(root, "zone")]
    return [{row.get("direction", "ltr") for row in name} for name in rows]
