#!/usr/bin/env python3
"""Compares what --text prints with the owner's examples: its first line, its vow, and a sum of it all."""
import zlib

from sheet import run

CASES = [
    (
        ["--seed", "12"],
        "Nettlebridge St Mary, September 1998 (Map No. 12)",
        "I promise you, Callum,/my mornings and my evenings,/the warm side of the bed,/the last word on Sundays,/the truth when it will help,/and all that I h—",
        4193999734,
    ),
    (
        ["--seed", "67", "--vow", "I, [bride], take you, [groom], in all weathers"],
        "Nostleham Magna, September 2008 (Map No. 67)",
        "I, Maeve,/take you, Tom,/in all weathers",
        1961339790,
    ),
    (
        ["--seed", "4", "--vow", "I, Jane M. Smith, take you, Dr. John Q. Cole, here at St. Mary's, to be my husband."],
        "Nettlemouth, September 1996 (Map No. 4)",
        "I,/Jane M. Smith,/take you,/Dr. John Q. Cole,/here at St. Mary's,/to be my husband.",
        2731479726,
    ),
    (
        ["--seed", "21", "--vow", "So do I. Rev. J.R. Cole knows it. Mr. and Mrs. Cole at last. Plan B. Always"],
        "Snufflewick Regis, June 2002 (Map No. 21)",
        "So do I./Rev. J.R. Cole knows it./Mr. and Mrs. Cole at last./Plan B. Always",
        4145500543,
    ),
    (
        ["--seed", "21", "--vow", "Plan B.|Always, [groom]. Always"],
        "Snufflewick Regis, June 2002 (Map No. 21)",
        "Plan B./Always, Hugh. Always",
        890770131,
    ),
]

for arguments, heading, phrases, checksum in CASES:
    text = run(*arguments, "--text").decode()
    assert text.startswith(f"All Lines to the Sneeze: {heading}\n\n"), text
    assert text.endswith("best man.\n\nThe vow\n" + "".join(f"  {phrase}\n" for phrase in phrases.split("/"))), text
    assert zlib.crc32(text.encode()) == checksum, text
