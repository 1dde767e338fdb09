"""What the scripts use to start the built server and call it."""
import json
import os
import subprocess
import time
import uuid
from contextlib import contextmanager
from urllib.request import HTTPCookieProcessor, Request, build_opener

URL = os.environ["URL"]
PROSE = "Before you book anything, please ask your manager, and keep each of the receipts."

browser = build_opener(HTTPCookieProcessor())


def call(export, **arguments):
    headers = {"Content-Type": "application/json", "Idempotency-Key": str(uuid.uuid4())}
    request = Request(f"{URL}/_calls/{export}", json.dumps(arguments).encode(), headers)
    with browser.open(request, timeout=60) as reply:
        return json.loads(reply.read() or "null")


@contextmanager
def within_ten_seconds(label):
    """Prints how long a `with` took, and fails if that's too long, even if its call was refused."""
    start = time.monotonic()
    try:
        yield
    finally:
        seconds = time.monotonic() - start
        print(f"{label}: {seconds:.3f} s")
        assert seconds < 10, label


def promptly(export, **arguments):
    with within_ten_seconds(export):
        return call(export, **arguments)


def wait_for_server():
    for _ in range(300):
        try:
            return browser.open(f"{URL}/healthz", timeout=5).close()
        except OSError:
            time.sleep(0.1)
    raise SystemExit("The server didn't start.")


def add_fact(name, first, *later, kind="text"):
    """The fact has each of the values in turn."""
    details = {"name": name, "note": "", "owner_id": call("account/me")["id"], "kind": kind}
    fact_id = call("facts/add", details=details, value=first)
    for was, now in zip((first, *later), later):
        call("facts/set_value", id=fact_id, change={"was": was, "now": now})
    return fact_id


def add_spellings(fact_id, value, spellings):
    for spelling in spellings:
        call("facts/add_spelling", id=fact_id, value=value, spelling=spelling)


def add_page(title, text):
    return call("pages/add", typed={"title": title, "chapter": "Prices", "text": text})


@contextmanager
def server(data="data"):
    """Runs the server on that folder for the length of a `with`, and signs in as its admin."""
    admin = {"ADMIN_EMAIL": "admin@example.com", "ADMIN_PASSWORD": "a-password"}
    settings = os.environ | admin | {"DATA": data}
    process = subprocess.Popen([os.environ["PROGRAM"]], env=settings, stderr=open("log", "w"))
    try:
        wait_for_server()
        call("account/sign_in", email="admin@example.com", password="a-password")
        yield
    finally:
        process.terminate()
        process.wait()
