"""Reads the story that --text tells, and checks that a finished SVG tells the same one."""
import itertools
import math
import re
from collections import namedtuple
from datetime import datetime

from sheet import SVG, disc, groups, numbers, walk, words

Stop = namedtuple("Stop", "line name date notice memory ride")
Line = namedtuple("Line", "title stops arrival")
Story = namedtuple("Story", "town wedding number lines sneeze blessing histories vow")

STOP = r"  (.+), (\w+ \d+)(?: \((Demolished .+)\))?\n    (.+)\n    Onward (.+)\.\n"


def read_story(text):
    """Takes apart what --text prints, and leaves none of it unread."""
    heading, *sections, ending, couple, hers, his, vow = text.split("\n\n")
    assert re.fullmatch(r"The vow\n(  .+\n)+", vow), vow
    lines = []
    for section in sections:
        title, body, arrival = re.fullmatch(r"(\w+) Line\n((?s:.*\n))  Ah\n    (.+)", section).groups()
        assert re.sub(STOP, "", body) == "", body
        lines.append(Line(title, [Stop(title, *stop) for stop in re.findall(STOP, body)], arrival))
    return Story(
        *re.fullmatch(r"All Lines to the Sneeze: (.+), (.+) \(Map No\. (\d+)\)", heading).groups(),
        lines,
        *re.fullmatch(r"Ah\n  (.+)\nBless You\n  (.+)", ending).groups(),
        [re.fullmatch(r"(.+)\n  (.+)", history).groups() for history in (couple, hers, his)],
        re.findall(r"\n  (.+)", vow),
    )


def has_cross(elements, centre):
    """Whether one of these is two strokes that cross at this point."""
    for element in elements:
        steps = element.get("d", "").split()
        if element.tag == SVG + "path" and [step[0] for step in steps[::2]] == list("Mlml"):
            x, y, dx, dy, mx, my, ex, ey = (int(step.lstrip("Mlm")) for step in steps)
            middles = {(x + dx / 2, y + dy / 2), (x + dx + mx + ex / 2, y + dy + my + ey / 2)}
            if middles == {centre} and dx * ey != dy * ex and element.get("stroke") != "none":
                return True
    return False


def captioned_rings(legend):
    """Yields (caption, is_crossed) for each ring in the planner and the key."""
    parts = list(legend)
    for index, (rim, hole) in enumerate(zip(parts, parts[1:])):
        if rim.tag == hole.tag == SVG + "circle":
            caption = next(part.text for part in parts[index:] if part.tag == SVG + "text")
            yield caption, has_cross([parts[index + 2]], (int(rim.get("cx")), int(rim.get("cy"))))


def label(station):
    return " ".join(words(station))


def check_closures(root):
    """A ring is crossed out if its station has been demolished, and otherwise it isn't."""
    closed = []
    for station in groups(root, "station"):
        is_closed = "CLOSED · Demolished" in label(station)
        assert has_cross(station, disc(station)[0]) == is_closed, label(station)
        if is_closed:
            closed.append(label(station).split(" CLOSED")[0].split("LINE ")[-1])
    assert 1 <= len(closed) <= 5, closed

    rings = list(captioned_rings(groups(root, "legend")[0]))
    [key] = [caption for caption, _ in rings if caption.startswith("Closed")]
    assert {caption for caption, _ in rings} >= set(closed)
    for caption, is_crossed in rings:
        assert is_crossed == (caption in closed + [key]), caption


def month(stop):
    return datetime.strptime(stop.date, "%B %Y")


def possible_labels(story, name):
    """Yields what may be written at a station. Only the order of plates and of ties is open."""
    calls = [stop for line in story.lines for stop in line.stops if stop.name == name]
    [notice] = {stop.notice for stop in calls}
    heading = f"{name} CLOSED · {notice}" if notice else name
    plates = [f"{line.title.upper()} LINE" for line in story.lines if line.stops[0].name == name]
    for starts, stops in itertools.product(itertools.permutations(plates), itertools.permutations(calls)):
        if list(stops) == sorted(stops, key=month):
            memories = [f"{dateline(stop, calls)} {stop.memory} Onward {stop.ride}" for stop in stops]
            yield " ".join([*starts, heading, *memories])


def dateline(stop, calls):
    return (f"{stop.date} · {stop.line}" if len(calls) > 1 else stop.date).upper()


def check_stations(root, story):
    """Each place in the story is one station, which says all that happened there, and no more.

    Returns the stations by name.
    """
    stations = {label(station): station for station in groups(root, "station")}
    assert len(stations) == len(groups(root, "station"))
    del stations[f"Bless You {story.blessing}"]
    visits = [stop.name for line in story.lines for stop in line.stops]
    by_name = {}
    for name in set(visits):
        found = stations.keys() & set(possible_labels(story, name))
        assert len(found) == 1, f"no station says what the text does of {name}"
        by_name[name] = stations.pop(found.pop())
        assert disc(by_name[name])[1] == (19 if visits.count(name) > 1 else 13), name
    assert not stations, stations.keys()
    assert label(groups(root, "terminus")[0]) == f"GRAND TERMINUS Ah {story.sneeze}"
    assert len(story.lines) == 5 and all(len(line.stops) in (5, 6) for line in story.lines)
    assert len(visits) - len(by_name) in (3, 4)
    return by_name


def check_tracks(root, story, stations):
    """The track in each line's colour calls at that line's stops, and its arrows point to Ah."""
    titles = {text.text: text.get("fill") for text in groups(root, "legend")[0].iter(SVG + "text")}
    colours = [titles[f"{line.title} Line"] for line in story.lines]
    tracks = groups(root, "track")
    assert len(set(colours)) == len(colours)
    assert len(tracks) == 1 + sum(len(line.stops) for line in story.lines)
    for line, colour in zip(story.lines, colours):
        calls = [disc(stations[stop.name])[0] for stop in line.stops] + [(0, 0)]
        legs = [(walk(track[0]), track[1]) for track in tracks if track[0].get("stroke") == colour]
        assert [(points[0], points[-1]) for points, _ in legs] == list(zip(calls, calls[1:])), line.title
        for points, arrow in legs:
            x, y, angle = numbers(arrow.get("transform"))
            ahead = x + 8 * math.cos(math.radians(angle)), y + 8 * math.sin(math.radians(angle))
            assert nearest(points, ahead) > nearest(points, (x, y)), f"the arrow at {x}, {y} points back"

        # At an interchange, the colour says whose date and carrier are whose.
        for stop in line.stops:
            rows = stations[stop.name].iter(SVG + "text")
            ours = " ".join(row.text for row in rows if row.get("fill") == colour)
            assert ours.startswith(stop.date.upper()) and ours.endswith(f" Onward {stop.ride}"), ours


def nearest(points, point):
    return min(range(len(points)), key=lambda index: math.dist(points[index], point))


def check_panels(root, story, seed):
    """The banner, the planner and Who's Who say what the text does."""
    expected = ["JOURNEY PLANNER WHO’S WHO KEY"]
    for line in story.lines:
        stops = [f"{stop.name} {stop.ride} {stop.date}" for stop in line.stops]
        expected += [f"{line.title} Line", *stops, f"Ah {line.arrival}"]
    expected += [f"{title} {text}" for title, text in story.histories]
    legend = label(groups(root, "legend")[0])
    assert legend.startswith(" ".join(expected) + " A place, and what happened there"), legend

    (_, couple), (hers, _), (his, _) = story.histories
    bride, groom = re.match(r"(\w+) \(.*?\) and (\w+) ", couple).groups()
    names = f"{bride} {hers.split()[1]} and {groom} {his.split()[1]}"
    _, wedding, town, _, number = words(groups(root, "banner")[0])
    assert wedding.endswith(f" wedding of {names}, {story.wedding}"), wedding
    assert (town, number) == (story.town.upper(), f"Map No. {seed}")
    assert story.number == str(seed)


def check_vow(root, story):
    """The phrases that the text lists are the map's zones, from the outermost in."""
    zones = [[row.text for row in zone if row.get("font-style") == "italic"] for zone in groups(root, "zone")]
    assert [" ".join(rows) for rows in zones] == story.vow, story.vow


def check_river(root, stations):
    """The ferry, the ford, the bridge and the boathouse are on its bank. Returns how many there are."""
    river = walk(groups(root, "river")[0][0])
    landings = [name for name in stations if re.search("Ferry|Ford|Watersplash|Bridge|Boathouse", name)]
    for name in landings:
        # The bank is 85 wide, and rounding a bend takes the river up to 12 further off.
        assert min(math.dist(disc(stations[name])[0], point) for point in river) <= 85 + 12, name
    return len(landings)
