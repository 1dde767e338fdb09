"""Makes the calls that each screen makes, and expects each to answer within ten seconds."""
from client import call, promptly


def titles(search=""):
    shelves = promptly("contents/shelves", search=search)
    return [entry["title"] for shelf in shelves for entry in shelf["entries"]]


def search_everything(pages, word):
    """Each of the pages has the word, and none has a copy."""
    assert len(titles(word)) == pages and titles("nowhere") == []
    assert promptly("copies/tally")["pages"] == 0
    report = promptly("copies/list", scope="handbook", are_coincidences=False)
    assert (report["copies"], report["unsearched"]) == ([], [])


def write_and_change(fact_id, text):
    """Adds, reads, edits and deletes a page, and then changes the fact's value."""
    assert promptly("pages/supplies", page_id=None)["chapters"] == ["Prices"]
    page = promptly("pages/add", typed={"title": "New", "chapter": "Prices", "text": text})
    promptly("pages/supplies", page_id=page)
    source = promptly("pages/source", id=page)
    promptly("pages/update", id=page, change={"was": source, "now": source | {"title": "Edited"}})
    article = promptly("pages/article", id=page)
    assert article["title"] == "Edited"
    promptly("facts/on_page", page_id=page)
    promptly("copies/list", scope={"page": page}, are_coincidences=False)
    promptly("pages/delete", seen=article["edition"])

    promptly("facts/list")
    promptly("contents/using", fact_id=fact_id)
    value = promptly("facts/sheet", id=fact_id)["value"]
    promptly("facts/set_value", id=fact_id, change={"was": value, "now": "555-0199"})
    assert call("facts/sheet", id=fact_id)["value"] == "555-0199"
