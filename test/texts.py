#!/usr/bin/env python3
"""Compares what --text prints with the owner's examples, and shows any lines that differ.

Each file in texts/ is one example. Its first line has the arguments, as JSON, and the rest is what
they print.
"""
import difflib
import json
from pathlib import Path

from sheet import run

examples = sorted(Path(__file__).with_name("texts").glob("*.txt"))
assert examples
for example in examples:
    arguments, expected = example.read_bytes().decode().split("\n", 1)
    printed = run(*json.loads(arguments)).decode()
    changes = difflib.unified_diff(expected.splitlines(True), printed.splitlines(True), example.name, "printed", n=1)
    assert printed == expected, "\n" + "".join(changes)
