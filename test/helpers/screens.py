"""What the screens_ scripts use to make each screen's calls, which have to answer promptly."""
import json
from concurrent.futures import ThreadPoolExecutor
from urllib.error import HTTPError

from helpers.client import add_fact, add_page, call, promptly, server


def titles(search=""):
    """Goes through every part of the list."""
    found, after = [], None
    while shelves := promptly("contents/shelves", search=search, after=after):
        entries = [entry for shelf in shelves for entry in shelf["entries"]]
        found += [entry["title"] for entry in entries]
        if len(entries) < 20_000:
            break
        after = max(entry["id"] for entry in entries)
    return found


def search_everything(pages, word):
    """Each of the pages has the word, and none has a copy."""
    assert len(titles(word)) == pages and titles("nowhere") == []
    assert promptly("copies/tally")["pages"] == 0
    report = promptly("copies/list", scope="handbook", are_coincidences=False)
    assert (report["copies"], report["unsearched"]) == ([], [])


def write_and_change(fact_id, text):
    """Adds, reads, edits and deletes a page, and then changes the fact's value."""
    assert promptly("pages/supplies", page_id=None)["chapters"] == ["Prices"]
    page = promptly("pages/add", typed={"title": "New", "chapter": "Prices", "text": text})
    promptly("pages/supplies", page_id=page)
    source = promptly("pages/source", id=page)
    promptly("pages/update", id=page, change={"was": source, "now": source | {"title": "Edited"}})
    article = promptly("pages/article", id=page)
    assert article["title"] == "Edited"
    promptly("facts/on_page", page_id=page)
    promptly("copies/list", scope={"page": page}, are_coincidences=False)
    promptly("pages/delete", seen=article["edition"])

    promptly("facts/list")
    promptly("contents/using", fact_id=fact_id)
    value = promptly("facts/sheet", id=fact_id)["value"]
    promptly("facts/set_value", id=fact_id, change={"was": value, "now": "555-0199"})
    assert call("facts/sheet", id=fact_id)["value"] == "555-0199"


def answers_or_says_why(export, **arguments):
    try:
        promptly(export, **arguments)
    except HTTPError as refusal:
        assert refusal.code == 400 and "too large" in json.load(refusal)["message"], refusal


def check_oversized(name, pages, title, text):
    """Fills a server with that page. The finder and a search may say that it's too large, but every
    other screen has to work."""
    print(f"# {name}")
    with server(data=name), ThreadPoolExecutor(8) as writers:
        long = add_fact("a", "\U00010400" * 200)
        add_fact("z", "1" + "\u200b" * 199)
        add_fact("Stars", *("*" * n for n in range(1, 21)))
        for n in range(200):
            add_fact(f"Shared {n}", "!")
        list(writers.map(lambda _: add_page(title, text), range(pages)))

        assert len(titles()) == pages
        answers_or_says_why("contents/shelves", search="x")
        answers_or_says_why("copies/tally")
        answers_or_says_why("copies/list", scope="handbook", are_coincidences=False)
        write_and_change(long, text)
