#!/usr/bin/env python3
"""Compares what --text prints with the owner's examples: its first line, its vow, and a sum of it all."""
import zlib

from sheet import run

CASES = [
    (
        ["--seed", "12"],
        "Nettlebridge St Mary, September 1998 (Map No. 12)",
        "I promise you, Callum,/my mornings and my evenings,/the warm side of the bed,/the last word on Sundays,/the truth when it will help,/and all that I h—",
        4193999734,
    ),
    (
        ["--seed", "67", "--vow", "I, [bride], take you, [groom], in all weathers"],
        "Nostleham Magna, September 2008 (Map No. 67)",
        "I, Maeve,/take you, Tom,/in all weathers",
        1961339790,
    ),
    (
        ["--seed", "4", "--vow", "I, Jane M. Smith, take you, Dr. John Q. Cole, here at St. Mary's, to be my husband."],
        "Nettlemouth, September 1996 (Map No. 4)",
        "I,/Jane M. Smith,/take you,/Dr. John Q. Cole,/here at St. Mary's,/to be my husband.",
        2731479726,
    ),
    (
        ["--seed", "21", "--vow", "So do I. Rev. J.R. Cole knows it. Mr. and Mrs. Cole at last. Plan B. Always"],
        "Snufflewick Regis, June 2002 (Map No. 21)",
        "So do I./Rev. J.R. Cole knows it./Mr. and Mrs. Cole at last./Plan B. Always",
        4145500543,
    ),
    (
        ["--seed", "21", "--vow", "Plan B.|Always, [groom]. Always"],
        "Snufflewick Regis, June 2002 (Map No. 21)",
        "Plan B./Always, Hugh. Always",
        890770131,
    ),
    (
        [
            "--seed", "21", "--name", "bride=Siobhán", "--name", "groom=Jean-Luc",
            "--name", "bride-surname=O'Brien", "--name", "groom-surname=Dupont",
            "--town", "King's Lynn", "--wedding", "2027-06",
        ],
        "King’s Lynn, June 2027 (Map No. 21)",
        "I choose you, Jean-Luc,/knowing what I know,/with all your pockets,/with all my relations,/for as long as we both—",
        3558988906,
    ),
    (
        [
            "--seed", "12", "--wedding", "2027-02",
        ],
        "Nettlebridge St Mary, February 2027 (Map No. 12)",
        "I promise you, Callum,/my mornings and my evenings,/the warm side of the bed,/the last word on Sundays,/the truth when it will help,/and all that I h—",
        1602971628,
    ),
    (
        [
            "--seed", "67", "--name", "bride=Elizabeth", "--name", "groom=Christopher",
            "--name", "bride-surname=Okonkwo", "--name", "groom-surname=MacLeod",
            "--name", "father=Chidi", "--name", "mother=Margaret", "--name", "sister=Amara",
            "--name", "niece=Zoë", "--name", "aunt=Ngozi", "--name", "nana=Morag",
            "--name", "grandad=Hamish", "--name", "best-man=Rajesh", "--name", "neighbour=Nguyen",
            "--name", "dog=Waffles", "--wedding", "1976-12",
        ],
        "Nostleham Magna, December 1976 (Map No. 67)",
        "I choose you, Christopher,/knowing what I know,/with all your pockets,/with all my relations,/for as long as we both—",
        4266198326,
    ),
    (
        [
            "--seed", "4",
            "--vow", "I, [bride], take you, [groom], in all weathers, and [groom] takes me",
            "--name", "bride=Anne", "--name", "bride=  Mary   Jane ", "--name", "groom=Tom Jr.",
            "--name", "dog=[groom] & <Co>|=",
        ],
        "Nettlemouth, September 1996 (Map No. 4)",
        "I, Mary Jane,/take you, Tom Jr.,/in all weathers,/and Tom Jr. takes me",
        1914726372,
    ),
    (
        [
            "--seed", "21", "--name", "bride=Siobhán", "--name", "groom=Jean-Luc",
            "--name", "bride-surname=O'Brien", "--name", "groom-surname=Dupont",
            "--town", "King's Lynn", "--wedding", "2027-06", "--born", "bride=1994",
            "--born", "groom=1994", "--born", "father=1957",
        ],
        "King’s Lynn, June 2027 (Map No. 21)",
        "I choose you, Jean-Luc,/knowing what I know,/with all your pockets,/with all my relations,/for as long as we both—",
        1362321375,
    ),
    (
        [
            "--seed", "67", "--born", "bride=1995", "--born", "groom=1991", "--born", "father=1958",
            "--born", "mother=1962", "--born", "niece=2020", "--born", "nana=1937",
            "--born", "grandad=1935", "--wedding", "2027-09",
        ],
        "Nostleham Magna, September 2027 (Map No. 67)",
        "I choose you, Tom,/knowing what I know,/with all your pockets,/with all my relations,/for as long as we both—",
        2547434943,
    ),
    (
        [
            "--seed", "12", "--born", "bride=1964", "--born", "grandad=1908", "--born", "bride=1966",
        ],
        "Nettlebridge St Mary, September 1998 (Map No. 12)",
        "I promise you, Callum,/my mornings and my evenings,/the warm side of the bed,/the last word on Sundays,/the truth when it will help,/and all that I h—",
        1951169814,
    ),
    (
        [
            "--seed", "4", "--vow", "I, [bride], have been ready since 1965, and",
            "--born", "bride=1963", "--born", "grandad=1907",
        ],
        "Nettlemouth, September 1996 (Map No. 4)",
        "I, Hattie,/have been ready since 1965,/and",
        4087386434,
    ),
    (
        ["--seed", "91", "--wedding", "2027-06", "--born", "bride=1998", "--born", "groom=1998"],
        "Ticklebridge Spa, June 2027 (Map No. 91)",
        "I promise you, Tom,/my mornings and my evenings,/the warm side of the bed,/the last word on Sundays,/the truth when it will help,/and all that I h—",
        1780335236,
    ),
    (
        ["--seed", "4", "--vow", "我愿意……永远爱你——直到永远。……[groom],我愿意,永远,爱你"],
        "Nettlemouth, September 1996 (Map No. 4)",
        "我愿意……/永远爱你——/直到永远。……/Tom,/我愿意,/永远,/爱你",
        1657158790,
    ),
    (
        ["--seed", "21", "--vow", "……誓います…Dr.田中と1,000年も—ずっと。always—forever…and,ever"],
        "Snufflewick Regis, June 2002 (Map No. 21)",
        "……誓います…/Dr.田中と1,000年も—/ずっと。/always—forever…and,ever",
        1285205021,
    ),
    (
        ["--seed", "4", "--name", "neighbour=Bishop", "--name", "bride-surname=מרקוביץ'"],
        "Nettlemouth, September 1996 (Map No. 4)",
        "Wherever you go, Tom,/I will go too,/by the long way if need be,/in all weathers,/with or without a ticket,/until the very l—",
        694446615,
    ),
]

for arguments, heading, phrases, checksum in CASES:
    text = run(*arguments, "--text").decode()
    assert text.startswith(f"All Lines to the Sneeze: {heading}\n\n"), text
    assert text.endswith("best man.\n\nThe vow\n" + "".join(f"  {phrase}\n" for phrase in phrases.split("/"))), text
    assert zlib.crc32(text.encode()) == checksum, text
