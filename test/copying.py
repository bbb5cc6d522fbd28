#!/usr/bin/env python3
"""Has a helper copy the largest piece, and redo a page after a change and after it's sent back."""
from client import Server, call
from library import (
    COPIES, MARK_BYTES, MEASURES, PAGES, SECTIONS,
    add_copies, add_edition, add_opera, do_job, even_pages, found_orchestra, mark_all, recruit,
)

with Server() as server:
    lib, orchestra = found_orchestra()
    piece = add_opera(lib, orchestra)
    copies, leaders = [], {}
    for section in SECTIONS:
        edition = add_edition(lib, piece, section, even_pages())
        copies += add_copies(lib, edition, COPIES // len(SECTIONS))

    for section in SECTIONS:
        leaders[section] = recruit(lib, orchestra, section, leads=section)
        mark_all(leaders[section], piece, section, "v" * MARK_BYTES)

    queue = call(lib, "GET", f"{orchestra}/queue?limit=1000")
    assert len(queue["jobs"]) == 1000 and queue["has_more"]
    for page in range(1, PAGES + 1):
        do_job(lib, copies[0], page)
    assert call(lib, "GET", copies[0])["status"] == "ready"

    change = {"first": MEASURES, "last": MEASURES, "marks": [{"measure": MEASURES, "mark": "up"}]}
    reopened = call(leaders["violin_1"], "POST", f"{piece}/bowings/violin_1", change)["reopened"]
    assert [copy["pages"] for copy in reopened] == [[PAGES]], reopened

    # All of that is really on the disk.
    server.crash_and_restart()
    assert len(call(lib, "GET", f"{orchestra}/copies?status=stale")["copies"]) == 1
    assert do_job(lib, copies[0], PAGES)["erase"] == [MEASURES]
    assert len(call(lib, "GET", f"{orchestra}/copies?status=ready")["copies"]) == 1

    # The last page has 34 measures, and sending it back leaves the other pages done.
    sent_back = call(lib, "POST", f"{copies[0]}/pages/{PAGES}/redo")
    assert sent_back == {"page_status": "to_erase", "copy_status": "stale"}, sent_back
    job = do_job(lib, copies[0], PAGES)
    assert len(job["erase"]) == len(job["write"]) == 34
    assert call(lib, "GET", copies[0])["status"] == "ready"
    call(lib, "DELETE", piece, status=204)
    server.stop()
