#!/usr/bin/env python3
"""Has the concertmaster change every measure of the largest piece, and the other leaders answer."""
from client import call, even_pages, join, start

SECTIONS = ["violin_2", "viola", "cello", "bass"]
MEASURES, PAGES, COPIES, MARK_BYTES = 10_000, 300, 100, 120
OLD, NEW = "v" * MARK_BYTES, "n" * MARK_BYTES


def mark_all(mark):
    """The concertmaster puts this mark on every measure, in passages that fit in a request."""
    for first in range(1, MEASURES + 1, 400):
        marks = [{"measure": measure, "mark": mark} for measure in range(first, first + 400)]
        call(lead, "POST", f"{piece}/bowings/violin_1", {"first": first, "last": first + 399, "marks": marks})


def pending(section):
    return call(lead, "GET", f"{orchestra}/pending/{section}?limit=1000")


def follow(section, how):
    """Previews following the whole piece, and then does it. Returns the pages that it reopened."""
    seen = pending(section)["items"][0]["revision"]
    path, body = f"{piece}/bowings/{section}/follow", {"first": 1, "last": MEASURES, "seen": seen, "how": how}
    shown = call(leaders[section], "POST", path, {**body, "preview": True})
    done = call(leaders[section], "POST", path, body)
    assert shown == {**done, "revision": seen}
    assert done["revision"] == seen + 1 and done["settled"] == MEASURES
    assert pending(section) == {"items": [], "has_more": False}
    return [copy["pages"] for copy in done["reopened"]]


server = start()
try:
    lead = join("lead")
    orchestra = "/orchestras/" + call(lead, "POST", "/orchestras", {"name": "Sinfonia"}, 201)["id"]
    call(lead, "PUT", f"{orchestra}/people/lead", {"is_librarian": True, "leads": "violin_1"})
    opera = {"title": "Opera", "first_rehearsal": "2027-03-10", "measures": MEASURES}
    piece = f"{orchestra}/pieces/" + call(lead, "POST", f"{orchestra}/pieces", opera, 201)["id"]
    mark_all(OLD)

    leaders = {section: join(section) for section in SECTIONS}
    for section in SECTIONS:
        call(lead, "PUT", f"{orchestra}/people/{section}", {"leads": section})
        assert [(item["first"], item["last"]) for item in pending(section)["items"]] == [(1, MEASURES)]
        assert follow(section, "take") == []

    edition = {"name": "Urtext", "section": "viola", "pages": even_pages(MEASURES, PAGES)}
    edition_id = call(lead, "POST", f"{piece}/editions", edition, 201)["id"]
    for desk in range(COPIES):
        copy = call(lead, "POST", f"{piece}/copies", {"edition_id": edition_id, "label": f"Desk {desk + 1}"}, 201)
        call(lead, "POST", f"{piece}/copies/{copy['id']}/pages/{PAGES}/claim")

    # This is the most that a score can hold: a mark for each section, and a `was` for four of them.
    mark_all(NEW)
    server.kill()
    server.wait()
    server = start()
    listed = pending("viola")
    assert listed["has_more"]
    assert [(item["first"], item["was"], item["now"], item["own"]) for item in listed["items"]] == [
        (measure, OLD, NEW, OLD) for measure in range(1, 1001)
    ]

    assert follow("viola", "match") == [[PAGES]] * COPIES
    assert follow("cello", "keep") == []
    assert follow("bass", "take") == []
finally:
    server.kill()
