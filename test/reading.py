#!/usr/bin/env python3
"""Checks that Hebrew and Arabic names, and the words around them, are in order in a browser."""
from browser import drawn_rows
from sheet import run


def back(text):
    """What's read from the right, as it's seen from the left."""
    return text[::-1]


def check_owners_example():
    poster = run(
        "--seed", "21", "--wedding", "2027-06", "--name", "bride=לילי", "--name", "bride-surname=מרקוביץ'",
        "--name", "grandad=يوسف", "--born", "father=1957", "--born", "grandad=1938",
    )
    seen = " ".join(row for _, row in drawn_rows(poster))
    assert f"wedding of {back('לילי מרקוביץ’')} and Hugh Cole, June 2027" in seen
    assert f"Father was Walter {back('מרקוביץ’')} (1957–2022), who" in seen
    assert f"Grandad {back('يوسف')} (1938–2025). He" in seen


check_owners_example()
