#!/usr/bin/env python3
"""Has the built server repair many copies in one press, and prints how long that takes."""
from helpers.client import PROSE, add_fact, add_page, call, promptly, server


def press(fact_id, pages, copies):
    """The list has that many copies of the fact on each of the pages, and none on any other."""
    [batch] = promptly("copies/list", scope={"fact": fact_id}, are_coincidences=False)["batches"]
    used = len(call("contents/using", fact_id=fact_id))
    repaired = promptly("copies/link_all", seen=batch)
    assert batch["count"] == repaired["copies"] == copies * len(pages), repaired["copies"]
    assert sorted(repaired["page_ids"]) == sorted(pages)
    assert len(promptly("contents/using", fact_id=fact_id)) == used + len(pages)
    for page in pages:
        assert len(call("history/timeline", id=page)["versions"]) == 2


with server():
    desk = add_fact("Desk", "555-0100", "555-0142", kind="phone")
    text = "Call 555-0100.\nOr try 555.0100 later."
    press(desk, [add_page(f"Phones {n}", text) for n in range(40)], 2)

    fee = add_fact("Fee", "$10", "$12", kind="price")
    fees = [add_page(f"Fees {n}", f"{PROSE}\n" * 240 + "Pay $10.") for n in range(300)]
    press(fee, fees[:200], 1)
    press(fee, fees[200:], 1)

    # Every copy overlaps 199 others, so none can be repaired.
    for n in range(200):
        add_fact(f"Shared {n}", "!", f"value {n}")
    add_page("Shared", "!" * 490)
    report = promptly("copies/list", scope="handbook", are_coincidences=False)
    assert (report["unlisted"], report["batches"]) == (200 * 490 - 200, [])

    # Every character is a copy, all in one line.
    sign = add_fact("Sign", "§", "¶")
    dense = [add_page(f"Signs {n}", "§" * 20_000) for n in range(5)]
    press(sign, dense[:1], 200)
    assert call("pages/source", id=dense[0])["text"] == "{{Sign}}" * 200 + "§" * 19_800 + "\n"
