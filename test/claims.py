#!/usr/bin/env python3
"""Has helpers claim all that they can in the largest library, and then be removed or leave."""
from concurrent.futures import ThreadPoolExecutor

from client import Server, call, send
from library import PAGES, add_copies, add_edition, add_opera, even_pages, found_orchestra, recruit

# With the most copies for each piece, these fill an orchestra's quotas on copies and on measures.
PIECES, PIECE_MEASURES = 50, 4_000
MAX_HELD = 1_000


def add_settled_piece(lib, orchestra):
    """Adds a piece that's settled throughout, and returns the paths of its copies."""
    piece = add_opera(lib, orchestra, PIECE_MEASURES)
    call(lib, "POST", f"{piece}/bowings/violin_1", {"first": 1, "last": PIECE_MEASURES})
    return add_copies(lib, add_edition(lib, piece, "violin_1", even_pages(PIECE_MEASURES)))


def claim_all(helper, copies, pages):
    """Claims each of these pages in every copy, until some are refused. Returns how many they got."""
    held = 0
    with ThreadPoolExecutor(8) as pool:
        for page in pages:
            statuses = list(pool.map(lambda copy: send(helper, "POST", f"{copy}/pages/{page}/claim")[0], copies))
            assert set(statuses) <= {200, 409}, set(statuses)
            held += statuses.count(200)
            if 409 in statuses:
                break
    return held


with Server() as server:
    lib, orchestra = found_orchestra(leads="violin_1")
    hoarder, leaver = recruit(lib, orchestra, "hoarder"), recruit(lib, orchestra, "leaver")
    with ThreadPoolExecutor(4) as pool:
        copies = sum(pool.map(lambda _: add_settled_piece(lib, orchestra), range(PIECES)), [])

    # Removing the leaver rewrites each copy that they hold a page in, with the hoarder's claims too.
    assert claim_all(leaver, copies, [1]) == MAX_HELD
    assert claim_all(hoarder, copies, range(2, PAGES + 1)) == MAX_HELD
    call(lib, "DELETE", f"{orchestra}/people/leaver", status=204)
    call(leaver, "GET", f"{orchestra}/queue", status=404)

    # The count outlasts a crash, and finishing a page makes room for another.
    server.crash_and_restart()
    claims = call(hoarder, "GET", f"{orchestra}/claims")["claims"]
    assert len(claims) == MAX_HELD
    copy = f"{orchestra}/pieces/{claims[0]['piece_id']}/copies/{claims[0]['copy_id']}"
    refusal = call(hoarder, "POST", f"{copy}/pages/3/claim", status=409)
    assert refusal["message"] == "You can hold up to 1,000 pages at once."
    call(hoarder, "POST", f"{copy}/pages/2/done", {"revision": 1})
    call(hoarder, "POST", f"{copy}/pages/3/claim")
    call(lib, "DELETE", f"{orchestra}/people/hoarder", status=204)

    # Leaving takes more checks than a removal, since it isn't a librarian who ends the claims.
    call(lib, "PUT", f"{orchestra}/people/leaver", {})
    assert claim_all(leaver, copies, [1]) == MAX_HELD
    call(leaver, "DELETE", f"{orchestra}/people/leaver", status=204)
    call(leaver, "GET", f"{orchestra}/queue", status=404)
