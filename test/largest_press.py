#!/usr/bin/env python3
"""Has one press change as many full pages as it can, in a handbook of 1,500."""
from client import add_fact, add_page, server, timed

PROSE = "Before you book anything, please ask your manager, and keep each of the receipts.\n"

with server():
    fee = add_fact("Fee", "$10", "$12")
    for n in range(1500):
        add_page(f"Fees {n}", PROSE * 240 + "Pay $10.")

    [batch] = timed("copies/list", scope={"fact": fee}, are_coincidences=False)["batches"]
    assert len(timed("copies/link_all", seen=batch)["page_ids"]) == 200
