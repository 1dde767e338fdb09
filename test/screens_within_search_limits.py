#!/usr/bin/env python3
"""Fills the built server with each of three handbooks that are large, but not too large to search.
Every screen has to work, including the finder and a search."""
from helpers.client import add_fact, add_page, promptly, server
from helpers.screens import search_everything, titles, write_and_change

JAPANESE = "出張の前に、上司に相談してください。領収書はすべて保管し、月末までに経理部へ提出します。" * 3 + "\n"
HANDBOOKS = [
    ("Bullets", 1300, "- Ask {{Desk}} at desk\n" * 270, "ask"),
    ("Japanese", 1500, JAPANESE * (20_000 // len(JAPANESE)), "領収書"),
    ("Blank", 120, "\n" * 19_999 + "x", "x"),
]

for name, pages, text, word in HANDBOOKS:
    print(f"# {name}")
    with server(data=name):
        desk = add_fact("Desk", "555-0142")
        for n in range(pages):
            add_page(f"Page {n}", text)

        assert titles() == [f"Page {n}" for n in range(pages)]
        search_everything(pages, word)
        promptly("copies/list", scope={"fact": desk}, are_coincidences=False)
        write_and_change(desk, text)
