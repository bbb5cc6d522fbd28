#!/usr/bin/env python3
"""Has helpers claim all that they can in the largest library, and then be removed or leave."""
from concurrent.futures import ThreadPoolExecutor

from client import call, even_pages, join, send, start

PIECES, COPIES, PAGES, MEASURES, MAX_HELD = 50, 100, 300, 4_000, 1_000


def add_piece(librarian, orchestra):
    """Adds a piece that's settled throughout, and returns the paths of its copies."""
    opera = {"title": "Opera", "first_rehearsal": "2027-03-10", "measures": MEASURES}
    piece = f"{orchestra}/pieces/" + call(librarian, "POST", f"{orchestra}/pieces", opera, 201)["id"]
    call(librarian, "POST", f"{piece}/bowings/violin_1", {"first": 1, "last": MEASURES})
    edition = {"name": "Urtext", "section": "violin_1", "pages": even_pages(MEASURES, PAGES)}
    edition_id = call(librarian, "POST", f"{piece}/editions", edition, 201)["id"]
    copies = [{"edition_id": edition_id, "label": f"Desk {desk + 1}"} for desk in range(COPIES)]
    return [f"{piece}/copies/" + call(librarian, "POST", f"{piece}/copies", copy, 201)["id"] for copy in copies]


def claim_all(helper, copies, pages):
    """Claims each of these pages in every copy, until some are refused. Returns how many they got."""
    held = 0
    with ThreadPoolExecutor(8) as pool:
        for page in pages:
            statuses = list(pool.map(lambda copy: send(helper, "POST", f"{copy}/pages/{page}/claim")[0], copies))
            assert set(statuses) <= {200, 409}, set(statuses)
            held += statuses.count(200)
            if 409 in statuses:
                break
    return held


server = start()
try:
    lib, hoarder, leaver = join("lib"), join("hoarder"), join("leaver")
    orchestra = "/orchestras/" + call(lib, "POST", "/orchestras", {"name": "Sinfonia"}, 201)["id"]
    call(lib, "PUT", f"{orchestra}/people/lib", {"is_librarian": True, "leads": "violin_1"})
    for name in ["hoarder", "leaver"]:
        call(lib, "PUT", f"{orchestra}/people/{name}", {})
    with ThreadPoolExecutor(4) as pool:
        copies = sum(pool.map(lambda _: add_piece(lib, orchestra), range(PIECES)), [])

    # Removing the leaver rewrites each copy that they hold a page in, with the hoarder's claims too.
    assert claim_all(leaver, copies, [1]) == MAX_HELD
    assert claim_all(hoarder, copies, range(2, PAGES + 1)) == MAX_HELD
    call(lib, "DELETE", f"{orchestra}/people/leaver", status=204)
    call(leaver, "GET", f"{orchestra}/queue", status=404)

    # The count outlasts a crash, and finishing a page makes room for another.
    server.kill()
    server.wait()
    server = start()
    claims = call(hoarder, "GET", f"{orchestra}/claims")["claims"]
    assert len(claims) == MAX_HELD
    copy = f"{orchestra}/pieces/{claims[0]['piece_id']}/copies/{claims[0]['copy_id']}"
    refusal = call(hoarder, "POST", f"{copy}/pages/3/claim", status=409)
    assert refusal["message"] == "You can hold up to 1,000 pages at once."
    call(hoarder, "POST", f"{copy}/pages/2/done", {"revision": 1})
    call(hoarder, "POST", f"{copy}/pages/3/claim")
    call(lib, "DELETE", f"{orchestra}/people/hoarder", status=204)

    # Leaving takes more checks than a removal, since it isn't a librarian who ends the claims.
    call(lib, "PUT", f"{orchestra}/people/leaver", {})
    assert claim_all(leaver, copies, [1]) == MAX_HELD
    call(leaver, "DELETE", f"{orchestra}/people/leaver", status=204)
    call(leaver, "GET", f"{orchestra}/queue", status=404)
finally:
    server.kill()
