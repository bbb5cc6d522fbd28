#!/usr/bin/env python3
"""Tries the built server over a real socket and a real disk, on the largest piece that it allows.

It starts in an empty folder, with the program's path in PROGRAM and a free port in PORT.
"""
import http.client
import json
import os
import socket
import subprocess
import time

PORT = int(os.environ["PORT"])
SECTIONS = ["violin_1", "violin_2", "viola", "cello", "bass"]
MEASURES, PAGES, COPIES, MARK_BYTES = 10_000, 300, 100, 120


def start():
    """Starts the server, and waits until it's listening."""
    server = subprocess.Popen([os.environ["PROGRAM"]], stdout=subprocess.DEVNULL, stderr=open("server.log", "a"))
    while server.poll() is None:
        try:
            socket.create_connection(("127.0.0.1", PORT)).close()
            return server
        except ConnectionRefusedError:
            time.sleep(0.05)
    raise AssertionError("the server didn't start")


def call(token, method, path, body=None, status=200):
    """Returns the reply's JSON, once its status has been checked."""
    headers = {"Content-Type": "application/json"}
    if token:
        headers["Authorization"] = f"Bearer {token}"
    connection = http.client.HTTPConnection("127.0.0.1", PORT, timeout=60)
    connection.request(method, path, None if body is None else json.dumps(body), headers)
    response = connection.getresponse()
    text = response.read()
    connection.close()
    assert response.status == status, (method, path, response.status, text[:200])
    return json.loads(text) if text else None


def join(name):
    return call(None, "POST", "/join", {"name": name, "password": "a long password"})["token"]


def settle(leader, piece, section, mark):
    """Puts this mark on every measure, in passages that fit in a request."""
    seen = call(leader, "GET", f"{piece}/bowings/violin_1")["revision"]
    for first in range(1, MEASURES + 1, 400):
        marks = [{"measure": measure, "mark": mark} for measure in range(first, first + 400)]
        passage = {"first": first, "last": first + 399, "marks": marks, "seen": seen}
        call(leader, "POST", f"{piece}/bowings/{section}", passage)


def add_copies(librarian, piece):
    """Adds an edition for each section, and returns the paths of their copies."""
    ends = [MEASURES * number // PAGES for number in range(PAGES + 1)]
    pages = [{"number": n, "first": ends[n - 1] + 1, "last": ends[n]} for n in range(1, PAGES + 1)]
    paths = []
    for section in SECTIONS:
        edition = {"name": "Urtext", "section": section, "pages": pages}
        edition_id = call(librarian, "POST", f"{piece}/editions", edition, 201)["id"]
        for desk in range(COPIES // len(SECTIONS)):
            copy = {"edition_id": edition_id, "label": f"Desk {desk + 1}"}
            paths.append(f"{piece}/copies/" + call(librarian, "POST", f"{piece}/copies", copy, 201)["id"])
    return paths


def do_job(helper, copy, page):
    job = call(helper, "POST", f"{copy}/pages/{page}/claim")
    call(helper, "POST", f"{copy}/pages/{page}/done", {"revision": job["revision"]})
    return job


server = start()
try:
    lib = join("lib")
    orchestra = "/orchestras/" + call(lib, "POST", "/orchestras", {"name": "Sinfonia"}, 201)["id"]
    opera = {"title": "Opera", "first_rehearsal": "2027-03-10", "measures": MEASURES}
    piece = f"{orchestra}/pieces/" + call(lib, "POST", f"{orchestra}/pieces", opera, 201)["id"]
    copies = add_copies(lib, piece)

    leaders = {section: join(section) for section in SECTIONS}
    for section, leader in leaders.items():
        call(lib, "PUT", f"{orchestra}/people/{section}", {"leads": section})
        settle(leader, piece, section, "v" * MARK_BYTES)

    queue = call(lib, "GET", f"{orchestra}/queue?limit=1000")
    assert len(queue["jobs"]) == 1000 and queue["has_more"]
    for page in range(1, PAGES + 1):
        do_job(lib, copies[0], page)
    assert call(lib, "GET", copies[0])["status"] == "ready"

    change = {"first": MEASURES, "last": MEASURES, "marks": [{"measure": MEASURES, "mark": "up"}]}
    reopened = call(leaders["violin_1"], "POST", f"{piece}/bowings/violin_1", change)["reopened"]
    assert [copy["pages"] for copy in reopened] == [[PAGES]], reopened

    # All of that is really on the disk.
    server.kill()
    server.wait()
    server = start()
    assert len(call(lib, "GET", f"{orchestra}/copies?status=stale")["copies"]) == 1
    assert do_job(lib, copies[0], PAGES)["erase"] == [MEASURES]
    assert len(call(lib, "GET", f"{orchestra}/copies?status=ready")["copies"]) == 1
    call(lib, "DELETE", piece, status=204)

    server.terminate()
    assert server.wait(30) == 0, "the server didn't stop cleanly"
finally:
    server.kill()
