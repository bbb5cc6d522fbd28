#!/usr/bin/env python3
"""Has a helper copy the largest piece, and redo a page after a change and after it's sent back."""
from client import call, even_pages, join, start

SECTIONS = ["violin_1", "violin_2", "viola", "cello", "bass"]
MEASURES, PAGES, COPIES, MARK_BYTES = 10_000, 300, 100, 120


def settle(leader, piece, section, mark):
    """Puts this mark on every measure, in passages that fit in a request."""
    seen = call(leader, "GET", f"{piece}/bowings/violin_1")["revision"]
    for first in range(1, MEASURES + 1, 400):
        marks = [{"measure": measure, "mark": mark} for measure in range(first, first + 400)]
        passage = {"first": first, "last": first + 399, "marks": marks, "seen": seen}
        call(leader, "POST", f"{piece}/bowings/{section}", passage)


def add_copies(librarian, piece):
    """Adds an edition for each section, and returns the paths of their copies."""
    pages = even_pages(MEASURES, PAGES)
    paths = []
    for section in SECTIONS:
        edition = {"name": "Urtext", "section": section, "pages": pages}
        edition_id = call(librarian, "POST", f"{piece}/editions", edition, 201)["id"]
        for desk in range(COPIES // len(SECTIONS)):
            copy = {"edition_id": edition_id, "label": f"Desk {desk + 1}"}
            paths.append(f"{piece}/copies/" + call(librarian, "POST", f"{piece}/copies", copy, 201)["id"])
    return paths


def do_job(helper, copy, page):
    job = call(helper, "POST", f"{copy}/pages/{page}/claim")
    call(helper, "POST", f"{copy}/pages/{page}/done", {"revision": job["revision"]})
    return job


server = start()
try:
    lib = join("lib")
    orchestra = "/orchestras/" + call(lib, "POST", "/orchestras", {"name": "Sinfonia"}, 201)["id"]
    opera = {"title": "Opera", "first_rehearsal": "2027-03-10", "measures": MEASURES}
    piece = f"{orchestra}/pieces/" + call(lib, "POST", f"{orchestra}/pieces", opera, 201)["id"]
    copies = add_copies(lib, piece)

    leaders = {section: join(section) for section in SECTIONS}
    for section, leader in leaders.items():
        call(lib, "PUT", f"{orchestra}/people/{section}", {"leads": section})
        settle(leader, piece, section, "v" * MARK_BYTES)

    queue = call(lib, "GET", f"{orchestra}/queue?limit=1000")
    assert len(queue["jobs"]) == 1000 and queue["has_more"]
    for page in range(1, PAGES + 1):
        do_job(lib, copies[0], page)
    assert call(lib, "GET", copies[0])["status"] == "ready"

    change = {"first": MEASURES, "last": MEASURES, "marks": [{"measure": MEASURES, "mark": "up"}]}
    reopened = call(leaders["violin_1"], "POST", f"{piece}/bowings/violin_1", change)["reopened"]
    assert [copy["pages"] for copy in reopened] == [[PAGES]], reopened

    # All of that is really on the disk.
    server.kill()
    server.wait()
    server = start()
    assert len(call(lib, "GET", f"{orchestra}/copies?status=stale")["copies"]) == 1
    assert do_job(lib, copies[0], PAGES)["erase"] == [MEASURES]
    assert len(call(lib, "GET", f"{orchestra}/copies?status=ready")["copies"]) == 1

    # The last page has 34 measures, and sending it back leaves the other pages done.
    sent_back = call(lib, "POST", f"{copies[0]}/pages/{PAGES}/redo")
    assert sent_back == {"page_status": "to_erase", "copy_status": "stale"}, sent_back
    job = do_job(lib, copies[0], PAGES)
    assert len(job["erase"]) == len(job["write"]) == 34
    assert call(lib, "GET", copies[0])["status"] == "ready"
    call(lib, "DELETE", piece, status=204)

    server.terminate()
    assert server.wait(30) == 0, "the server didn't stop cleanly"
finally:
    server.kill()
