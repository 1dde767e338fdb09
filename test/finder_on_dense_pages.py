#!/usr/bin/env python3
"""Gives the built server pages that are meant to stop the finder, one at a time. Only the built
server has its real limits on memory and time."""
from helpers.client import add_fact, add_page, call, promptly, server


def listed(scope):
    return promptly("copies/list", scope=scope, are_coincidences=False)


def delete(page):
    promptly("pages/delete", seen=promptly("pages/article", id=page)["edition"])


def check(title, text):
    print(f"# {title}")
    phones, dense = add_page("Phones", "Call 555-0142."), add_page(title, text)

    # The dense page is either counted or named.
    tally, report = promptly("copies/tally"), listed("handbook")
    assert tally["pages"] == 2 or report["unsearched"] == [{"id": dense, "title": title}]

    [copy] = listed({"fact": desk})["copies"]
    promptly("copies/link", seen=copy["sighting"])
    assert call("pages/source", id=phones)["text"] == "Call {{Desk}}.\n"

    promptly("pages/supplies", page_id=dense)
    source = promptly("pages/source", id=dense)
    promptly("pages/update", id=dense, change={"was": source, "now": source | {"title": "Edited"}})
    delete(dense)
    delete(phones)


with server():
    desk = add_fact("Desk", "555-0142")
    add_fact("a", *("*" * n for n in range(1, 201)))
    check("Asterisks", "*" * 20_000)
    check("References", "{{a}}" * 4000)
    check("Many lines, each of them cheap", ("*" * 199 + "\n") * 100)
    check("Few matches, each of them long", ("*" + "\u2003" * 99) * 200)

    add_fact("Nearly", *("%" * 190 + str(n) for n in range(500)))
    check("Near misses", "%" * 19_000 + "0")

    for n in range(200):
        add_fact(f"Shared {n}", "!")
    check("A value that many facts share", "!" * 20_000)
    check("Fewer of that value", "!" * 490)

    add_fact("Section", "§")
    add_fact("w", "\U00010400" * 200)
    check("Copies in one huge line", "{{w}}" * 3900 + "§" * 200)

    add_fact("Pilcrow", "¶", "paragraph")
    check("Old copies in one huge line", "{{w}}" * 3900 + " ¶" * 200)

    add_fact("Ones", "1" * 15, kind="phone")
    check("Ones", "1 " * 10_000)
    check("Brackets that open", "(" * 19_990 + "1" * 10)
    check("Brackets that close", "1" * 15 + ")" * 19_985)
    check("Area codes", "(11)111111111111111 " * 999 + "§")

    add_fact("Long", *("111\u202f" * n + "€" for n in range(1, 50)), kind="price")
    check("Thousands", "111 " * 4999 + "€")
    add_fact("z", "1" + "\u200b" * 199)
    check("One huge number", "(" * 500 + "{{z}}" * 3900)
