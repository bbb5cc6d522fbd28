#!/usr/bin/env python3
"""Has a librarian correct every page of the largest edition, which has the most copies."""
from client import call, even_pages, join, start

MEASURES, PAGES, COPIES = 10_000, 300, 100


def correct(pages):
    assert call(lib, "PATCH", edition, {"pages": pages})["pages"] == pages


def statuses(copy, pages):
    """Returns the set of a copy's pages' statuses, once it's checked that it has these pages."""
    shown = call(lib, "GET", copy)["pages"]
    assert [{field: page[field] for field in ["number", "first", "last"]} for page in shown] == pages
    return {page["status"] for page in shown}


def do_job(copy, page):
    job = call(lib, "POST", f"{copy}/pages/{page}/claim")
    call(lib, "POST", f"{copy}/pages/{page}/done", {"revision": job["revision"]})
    return job


server = start()
try:
    lib = join("lib")
    orchestra = "/orchestras/" + call(lib, "POST", "/orchestras", {"name": "Sinfonia"}, 201)["id"]
    call(lib, "PUT", f"{orchestra}/people/lib", {"is_librarian": True, "leads": "violin_1"})
    opera = {"title": "Opera", "first_rehearsal": "2027-03-10", "measures": MEASURES}
    piece = f"{orchestra}/pieces/" + call(lib, "POST", f"{orchestra}/pieces", opera, 201)["id"]
    pages = even_pages(MEASURES, PAGES)
    marks = [{"measure": page["first"], "mark": "down"} for page in pages]
    printed = {"name": "Urtext", "section": "violin_1", "pages": pages}
    edition_id = call(lib, "POST", f"{piece}/editions", printed, 201)["id"]
    edition = f"{piece}/editions/{edition_id}"
    desks = [{"edition_id": edition_id, "label": f"Desk {i + 1}", "has_old_marks": i > 0} for i in range(COPIES)]
    own, *hired = [f"{piece}/copies/" + call(lib, "POST", f"{piece}/copies", desk, 201)["id"] for desk in desks]

    # Each page is settled and copied at a revision of its own, so the copy's history is a long one.
    for page, mark in zip(pages, marks):
        call(lib, "POST", f"{piece}/bowings/violin_1", {"first": page["first"], "last": page["last"], "marks": [mark]})
        do_job(own, page["number"])

    # The last page of the last copy is held.
    call(lib, "POST", f"{hired[-1]}/pages/{PAGES}/claim")
    refusal = call(lib, "PATCH", edition, {"pages": even_pages(MEASURES, PAGES - 1)}, 409)
    assert refusal["message"].startswith(f"lib holds page {PAGES} of Desk {COPIES},"), refusal
    call(lib, "DELETE", f"{hired[-1]}/pages/{PAGES}/claim", status=204)

    # Each page gains the marked measure that begins the next, and the last page is left alone.
    shared = [{**page, "last": min(page["last"] + 1, MEASURES)} for page in pages]
    correct(shared)
    server.kill()
    server.wait()
    server = start()
    assert statuses(own, shared) == {"to_copy", "done"}
    assert do_job(own, 1) == {"revision": PAGES, "erase": [], "write": [marks[1]]}
    assert do_job(own, 2) == {"revision": PAGES, "erase": [], "write": marks[1:3]}

    # No page keeps its number, and then one page takes every measure.
    for corrected in [
        [{**page, "number": page["number"] + PAGES} for page in shared],
        [{"number": PAGES + 1, "first": 1, "last": MEASURES}],
    ]:
        correct(corrected)
        assert statuses(own, corrected) == {"to_copy"}
        assert all(statuses(copy, corrected) == {"to_erase"} for copy in hired)

    assert do_job(own, PAGES + 1) == {"revision": PAGES, "erase": [], "write": marks}
    assert len(do_job(hired[-1], PAGES + 1)["erase"]) == MEASURES
    assert len(call(lib, "GET", f"{orchestra}/copies?status=ready")["copies"]) == 2
finally:
    server.kill()
