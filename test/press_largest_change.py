#!/usr/bin/env python3
"""Has one press change 200 full pages in a handbook of 1,500. Their references make that more than
the store allows by default."""
from helpers.client import PROSE, add_fact, add_page, promptly, server

with server():
    fee = add_fact("Fee", "$10", "$12")
    add_fact("a", "b")
    for n in range(1500):
        add_page(f"Fees {n}", ("{{a}} " * 3300 if n < 200 else f"{PROSE}\n" * 240) + "Pay $10.")

    [batch] = promptly("copies/list", scope={"fact": fee}, are_coincidences=False)["batches"]
    assert len(promptly("copies/link_all", seen=batch)["page_ids"]) == 200
