#!/usr/bin/env python3
"""Has the concertmaster change every measure of the largest piece, and the other leaders answer."""
from client import Server, call
from library import (
    COPIES, MARK_BYTES, MEASURES, PAGES, SECTIONS,
    add_copies, add_edition, add_opera, even_pages, found_orchestra, mark_all, recruit,
)

OLD, NEW = "v" * MARK_BYTES, "n" * MARK_BYTES


def pending(section):
    return call(lead, "GET", f"{orchestra}/pending/{section}?limit=1000")


def follow(section, how):
    """Previews following the whole piece, and then does it. Returns the pages that it reopened."""
    seen = pending(section)["items"][0]["revision"]
    path, body = f"{piece}/bowings/{section}/follow", {"first": 1, "last": MEASURES, "seen": seen, "how": how}
    shown = call(leaders[section], "POST", path, {**body, "preview": True})
    done = call(leaders[section], "POST", path, body)
    assert shown == {**done, "revision": seen}
    assert done["revision"] == seen + 1 and done["settled"] == MEASURES
    assert pending(section) == {"items": [], "has_more": False}
    return [copy["pages"] for copy in done["reopened"]]


with Server() as server:
    lead, orchestra = found_orchestra(leads="violin_1")
    piece = add_opera(lead, orchestra)
    mark_all(lead, piece, "violin_1", OLD)

    leaders = {section: recruit(lead, orchestra, section, leads=section) for section in SECTIONS[1:]}
    for section in leaders:
        assert [(item["first"], item["last"]) for item in pending(section)["items"]] == [(1, MEASURES)]
        assert follow(section, "take") == []

    for copy in add_copies(lead, add_edition(lead, piece, "viola", even_pages())):
        call(lead, "POST", f"{copy}/pages/{PAGES}/claim")

    # This is the most that a score can hold: a mark for each section, and a `was` for four of them.
    mark_all(lead, piece, "violin_1", NEW)
    server.crash_and_restart()
    listed = pending("viola")
    assert listed["has_more"]
    assert [(item["first"], item["was"], item["now"], item["own"]) for item in listed["items"]] == [
        (measure, OLD, NEW, OLD) for measure in range(1, 1001)
    ]

    assert follow("viola", "match") == [[PAGES]] * COPIES
    assert follow("cello", "keep") == []
    assert follow("bass", "take") == []
