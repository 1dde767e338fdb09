#!/usr/bin/env python3
"""Fills the built server with a large handbook and the densest page that's allowed, and checks
the finder's counts. It prints how long the slowest calls take."""
from helpers.client import PROSE, add_fact, add_page, promptly, server

FACTS, PAGES, PARAGRAPHS = 300, 300, 30


def fill():
    """Every value begins with "$", which is the matcher's worst case. Each page has one copy."""
    for n in range(FACTS):
        add_fact(f"Price {n}", f"${n}")
    paragraph = f"{PROSE} " * 2 + "It's {{Price 1}}, and not $1000.\n"
    for n in range(PAGES):
        add_page(f"Page {n}", paragraph * PARAGRAPHS + f"It's ${n}.")


def check():
    densest = add_page("Dense", "$1" * 10_000)
    tally = promptly("copies/tally")
    assert (tally["current"], tally["pages"]) == (PAGES + 10_000, PAGES + 1), tally

    report = promptly("copies/list", scope="handbook", are_coincidences=False)
    assert len(report["copies"]) + report["unlisted"] == PAGES + 10_000
    assert promptly("pages/article", id=densest)["title"] == "Dense"
    assert len(promptly("contents/shelves", search="receipts")[0]["entries"]) == PAGES


def check_longest_heading():
    """Its references make it 760,000 characters long, and a full list of copies is under it."""
    add_fact("a", "x" * 200)
    add_page("A heading", "# " + "{{a}}" * 3800 + "\n$2" * 200)
    report = promptly("copies/list", scope="handbook", are_coincidences=False)
    assert [copy["page_title"] for copy in report["copies"]] == ["A heading"] * 200


with server():
    fill()
    check()
    check_longest_heading()
