#!/usr/bin/env python3
"""Has a librarian correct every page of the largest edition, which has the most copies."""
from client import Server, call
from library import COPIES, MEASURES, PAGES, add_copies, add_edition, add_opera, do_job, even_pages, found_orchestra


def correct(pages):
    assert call(lib, "PATCH", edition, {"pages": pages})["pages"] == pages


def statuses(copy, pages):
    """Returns the set of a copy's pages' statuses, once it's checked that it has these pages."""
    shown = call(lib, "GET", copy)["pages"]
    assert [{field: page[field] for field in ["number", "first", "last"]} for page in shown] == pages
    return {page["status"] for page in shown}


with Server() as server:
    lib, orchestra = found_orchestra(leads="violin_1")
    piece = add_opera(lib, orchestra)
    pages = even_pages()
    marks = [{"measure": page["first"], "mark": "down"} for page in pages]
    edition = add_edition(lib, piece, "violin_1", pages)
    own, *hired = add_copies(lib, edition, hired=COPIES - 1)

    # Each page is settled and copied at a revision of its own, so the copy's history is a long one.
    for page, mark in zip(pages, marks):
        call(lib, "POST", f"{piece}/bowings/violin_1", {"first": page["first"], "last": page["last"], "marks": [mark]})
        do_job(lib, own, page["number"])

    # The last page of the last copy is held.
    call(lib, "POST", f"{hired[-1]}/pages/{PAGES}/claim")
    refusal = call(lib, "PATCH", edition, {"pages": even_pages(MEASURES, PAGES - 1)}, 409)
    assert refusal["message"].startswith(f"lib holds page {PAGES} of Desk {COPIES},"), refusal
    call(lib, "DELETE", f"{hired[-1]}/pages/{PAGES}/claim", status=204)

    # Each page gains the marked measure that begins the next, and the last page is left alone.
    shared = [{**page, "last": min(page["last"] + 1, MEASURES)} for page in pages]
    correct(shared)
    server.crash_and_restart()
    assert statuses(own, shared) == {"to_copy", "done"}
    assert do_job(lib, own, 1) == {"revision": PAGES, "erase": [], "write": [marks[1]]}
    assert do_job(lib, own, 2) == {"revision": PAGES, "erase": [], "write": marks[1:3]}

    # No page keeps its number, and then one page takes every measure.
    for corrected in [
        [{**page, "number": page["number"] + PAGES} for page in shared],
        [{"number": PAGES + 1, "first": 1, "last": MEASURES}],
    ]:
        correct(corrected)
        assert statuses(own, corrected) == {"to_copy"}
        assert all(statuses(copy, corrected) == {"to_erase"} for copy in hired)

    assert do_job(lib, own, PAGES + 1) == {"revision": PAGES, "erase": [], "write": marks}
    assert len(do_job(lib, hired[-1], PAGES + 1)["erase"]) == MEASURES
    assert len(call(lib, "GET", f"{orchestra}/copies?status=ready")["copies"]) == 2
