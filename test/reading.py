#!/usr/bin/env python3
"""Checks that Hebrew and Arabic names, and the words around them, are in order in a browser."""
import random
import re

from browser import drawn_rows
from sheet import ROLES, name_options, run


def back(text):
    """What's read from the right, as it's seen from the left."""
    return text[::-1]


def check_owners_example():
    poster = run(
        "--seed", "21", "--wedding", "2027-06", "--name", "bride=לילי", "--name", "bride-surname=מרקוביץ'",
        "--name", "grandad=يوسف", "--born", "father=1957", "--born", "grandad=1938",
    )
    seen = " ".join(row for _, row in drawn_rows(poster))
    assert f"wedding of {back('לילי מרקוביץ’')} and Hugh Cole, June 2027" in seen
    assert f"Father was Walter {back('מרקוביץ’')} (1957–2022), who" in seen
    assert f"Grandad {back('يوسف')} (1938–2025). He" in seen


def invent_name(rng, longest):
    """One that's read from the right, often with a mark or a digit at the end of a word."""
    letters = rng.choice(["אבגדהוזחטכמנסעפצקרשת", "بتجحدرسصطعفقكمنهوي"])
    words = [
        rng.choice(["{}", "{}’", "’{}", "{}.", "({})", "{}2", "2{}", "{}-{}’"]).format(
            *("".join(rng.choices(letters, k=rng.choice([3, 5, 7, 20]))) for _ in range(2))
        )
        for _ in range(rng.randint(1, 3))
    ]
    name = " ".join(words)
    return name if len(name) <= longest else invent_name(rng, longest)


def check_every_row(seed):
    """Names are read from the right, two together if only a space is between, and the rest from the left."""
    rng = random.Random(seed)
    town, names = invent_name(rng, 40), [invent_name(rng, 30) for _ in ROLES]
    options = name_options(zip(ROLES, names))
    vow = f"I, [bride], take [groom] (1990)|[groom], [bride] & [groom] 4 ever|[groom]!|in {town} 2027"
    rows = drawn_rows(run("--seed", str(seed), "--town", town, "--vow", vow, *options))

    # A name may be broken across rows, so they're found in all the rows together.
    letters = "".join(row for row, _ in rows).replace(" ", "")
    pattern = "|".join(re.escape(name.replace(" ", "")) for name in sorted([town, *names], key=len, reverse=True))
    masked = iter(re.sub(pattern, lambda name: "#" * len(name.group()), letters))
    wrong = []
    for row, seen in rows:
        mask = "".join(char if char == " " else next(masked) for char in row)
        expected = re.sub("#+( #+)*", lambda names: back(row[names.start():names.end()]), mask)
        if seen != expected:
            wrong.append(row)
    assert not wrong, f"{len(wrong)} rows of map {seed} are out of order, such as {wrong[0]!r}"


def check_vow(names, zones):
    """`zones` has each phrase, and how it should be seen. The short last one leaves them room."""
    poster = run("--seed", "4", "--vow", "|".join([*zones, "1"]), *name_options(names.items()))
    seen = [row for _, row in drawn_rows(poster)]
    for phrase, expected in zones.items():
        assert expected in seen, phrase


def check_vows():
    # A name still runs on into the user's own words in its script, and may be typed out.
    check_vow({"bride": "לילי", "bride-surname": "מרקוביץ'", "groom": "Jo כהן", "dog": "רקס II."}, {
        "I am [bride] מרקוביץ', 25": "I am " + back("לילי מרקוביץ'") + ", 25",
        "you are [bride] לוי now": f"you are {back('לילי לוי')} now",
        "to [groom] 4 ever": f"to Jo {back('כהן')} 4 ever",
        "and רקס II. too": f"and .II {back('רקס')} too",
    })

    # It's the same the other way round.
    check_vow({"bride": "Ann", "groom": "Tom Jr."}, {
        "אני לוקחת את [groom] היום": f"{back('היום')} Tom Jr. {back('אני לוקחת את')}",
        "אנחנו [bride], [groom], כאן": f"{back('כאן')} ,Tom Jr. ,Ann {back('אנחנו')}",
        "אני [bride] J. Cole שלך": f"{back('שלך')} Ann J. Cole {back('אני')}",
        "אני של [bride] 4 שנים": f"{back('שנים')} 4 Ann {back('אני של')}",
    })


check_owners_example()
check_vows()
for seed in range(4):
    check_every_row(seed)
