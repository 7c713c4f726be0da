#!/usr/bin/env python3
"""Checks that real years of birth change a poster's Who's Who, and not a byte of the rest."""
from pathlib import Path

from sheet import run


def check_poster(arguments, births, changes):
    """`changes` has the words of Who's Who that should differ, as (invented, real)."""
    expected = run(*arguments).decode()
    for invented, real in changes:
        assert expected.count(invented) == 1 and expected.index(invented) > expected.index("WHO’S WHO")
        expected = expected.replace(invented, real)

    options = [word for birth in births.split() for word in ("--born", birth)]
    assert run(*options, *arguments, "--out", "map.svg") == b""
    assert Path("map.svg").read_text(encoding="utf-8") == expected


# This is the owner's example.
check_poster(
    ["--seed", "21", "--wedding", "2027-06"],
    "bride=1994 father=1957 grandad=1938",
    [("1996)", "1994)"), ("(1959–2022)", "(1957–2022)"), ("(1940–2025)", "(1938–2025)")],
)

# This vow's rows are broken around the couple's names.
check_poster(
    ["--seed", "12", "--vow", "誓誓誓" + "[bride]は[groom]を" * 9],
    "niece=1998 nana=1850",
    [("1992).", "1998)."), ("1913)", "1850)")],
)
