#!/usr/bin/env python3
"""Fills the built server with a large handbook and the densest page that's allowed, and checks
the finder's counts. It prints how long the slowest calls take."""
import json
import os
import subprocess
import time
import uuid
from urllib.request import HTTPCookieProcessor, Request, build_opener

URL = os.environ["URL"]
FACTS, PAGES, PARAGRAPHS = 300, 300, 30
PROSE = "Before you book anything, please ask your manager, and keep each of the receipts. " * 2

browser = build_opener(HTTPCookieProcessor())


def call(export, **arguments):
    headers = {"Content-Type": "application/json", "Idempotency-Key": str(uuid.uuid4())}
    request = Request(f"{URL}/_calls/{export}", json.dumps(arguments).encode(), headers)
    with browser.open(request, timeout=60) as reply:
        return json.loads(reply.read() or "null")


def timed(export, **arguments):
    start = time.monotonic()
    result = call(export, **arguments)
    print(f"{export}: {time.monotonic() - start:.3f} s")
    return result


def wait_for_server():
    for _ in range(300):
        try:
            return browser.open(f"{URL}/healthz", timeout=5).close()
        except OSError:
            time.sleep(0.1)
    raise SystemExit("The server didn't start.")


def add_page(title, text):
    return call("pages/add", typed={"title": title, "chapter": "Prices", "text": text})


def fill():
    """Every value begins with "$", which is the matcher's worst case. Each page has one copy."""
    owner_id = call("account/me")["id"]
    for n in range(FACTS):
        details = {"name": f"Price {n}", "note": "", "owner_id": owner_id}
        call("facts/add", details=details, value=f"${n}")
    paragraph = PROSE + "It's {{Price 1}}, and not $1000.\n"
    for n in range(PAGES):
        add_page(f"Page {n}", paragraph * PARAGRAPHS + f"It's ${n}.")


def check():
    densest = add_page("Dense", "$1" * 10_000)
    tally = timed("copies/tally")
    assert (tally["current"], tally["pages"]) == (PAGES + 10_000, PAGES + 1), tally

    report = timed("copies/list", scope="handbook", are_coincidences=False)
    assert len(report["copies"]) + report["unlisted"] == PAGES + 10_000
    assert timed("pages/article", id=densest)["title"] == "Dense"
    assert len(timed("contents/shelves", search="receipts")[0]["entries"]) == PAGES


def check_longest_heading():
    """Its references make it 760,000 characters long, and a full list of copies is under it."""
    details = {"name": "a", "note": "", "owner_id": call("account/me")["id"]}
    call("facts/add", details=details, value="x" * 200)
    add_page("A heading", "# " + "{{a}}" * 3800 + "\n$2" * 200)
    report = timed("copies/list", scope="handbook", are_coincidences=False)
    assert [copy["page_title"] for copy in report["copies"]] == ["A heading"] * 200


settings = os.environ | {"ADMIN_EMAIL": "admin@example.com", "ADMIN_PASSWORD": "a-password"}
server = subprocess.Popen([os.environ["PROGRAM"]], env=settings, stderr=open("log", "w"))
try:
    wait_for_server()
    call("account/sign_in", email="admin@example.com", password="a-password")
    fill()
    check()
    check_longest_heading()
finally:
    server.terminate()
    server.wait()
