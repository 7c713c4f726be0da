"""Runs the built program, $PROGRAM, and reads the SVG that it writes. The scripts share this."""
import math
import os
import re
import subprocess
import xml.etree.ElementTree as ElementTree

SVG = "{http://www.w3.org/2000/svg}"
ROLES = "bride groom bride-surname groom-surname father mother sister niece aunt nana grandad best-man neighbour dog".split()


def run(*arguments):
    return subprocess.run([os.environ["PROGRAM"], *arguments], check=True, stdout=subprocess.PIPE).stdout


def name_options(pairs):
    """Gives each (role, name) as a --name."""
    return [word for role, name in pairs for word in ("--name", f"{role}={name}")]


def draw(*arguments):
    return ElementTree.fromstring(run(*arguments))


def groups(root, name):
    return [group for group in root.iter(SVG + "g") if group.get("class") == name]


def numbers(text):
    return [float(number) for number in re.findall(r"-?[\d.]+", text)]


def words(group):
    """The rows, without the codes that keep a name in order. test/reading.py checks those."""
    return [re.sub("\u202c[\u200e\u200f]?|[\u202a\u202b]", "", text.text) for text in group.iter(SVG + "text")]


def disc(group):
    circle = group.find(SVG + "circle")
    return (float(circle.get("cx")), float(circle.get("cy"))), float(circle.get("r"))


def walk(path):
    """Returns points all along a path that's made of M, L and Q."""
    points = []
    for command, arguments in re.findall(r"([MLQ])([^MLQ]*)", path.get("d")):
        values = numbers(arguments)
        control, end = values[:2], values[-2:]
        start = points[-1] if command != "M" else end
        steps = int(math.dist(start, end) / 2) + 1
        for t in (step / steps for step in range(steps + 1)):
            points.append(tuple(
                (1 - t) ** 2 * a + 2 * t * (1 - t) * b + t * t * c for a, b, c in zip(start, control, end)
            ))
    return points
