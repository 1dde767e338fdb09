#!/usr/bin/env python3
"""Gives the built server 100 facts of each kind, each with five spellings, and pages that are full
of numbers. It prints how long the finder takes."""
from helpers.client import add_fact, add_page, add_spellings, call, server, within_ten_seconds


def phone(n):
    return f"(415) 555-{n:04}"


def fill():
    for n in range(100):
        numbers = [f"+1 415 555 {n:04}", f"1-415-555-{n:04}", f"555-{n:04}", f"415.555.{n:04}"]
        names = [f"{title} {n}" for title in ("Ms", "Mr", "Mx", "Dr", "Prof")]
        amounts = [f"1{n:03} {unit}" for unit in ("$", "€", "USD", "dollars", "bucks")]
        facts = [
            ("text", f"Person {n}", names),
            ("phone", phone(n), [*numbers, f"extension {n}"]),
            ("price", f"$1,{n:03}", amounts),
        ]
        for kind, value, spellings in facts:
            add_spellings(add_fact(f"{kind} {n}", value, kind=kind), value, spellings)


def search():
    """Returns how many copies there are, and the pages that weren't searched."""
    with within_ten_seconds("the finder's screen"):
        tally = call("copies/tally")
        report = call("copies/list", scope="handbook", are_coincidences=False)
    return tally["current"], [page["title"] for page in report["unsearched"]]


with server():
    fill()
    add_page("Directory", "\n".join(phone(n) for n in range(1000)))
    add_page("Prices", "\n".join(f"${n}.00" for n in range(1000, 3000)))
    add_page("Dotted", "\n".join(phone(n) + "." * 80 for n in range(200)))
    assert search() == (300, [])

    add_page("Abroad", "\n".join(f"+1 {phone(n)}" for n in range(1000)))
    assert search() == (400, [])

    add_fact("Ones", "1" * 15, kind="phone")
    add_page("Ones", "1 " * 10_000)
    assert search() == (400, ["Ones"])
