"""The steps that the scripts share, to set up a library and work on it.

A person is their token. An orchestra, a piece, an edition and a copy are each their path.
"""
from client import call, join

# The most that a piece can have. PAGES is for each of its editions, and COPIES for all of them.
MEASURES, PAGES, COPIES = 10_000, 300, 100
MARK_BYTES = 120
SECTIONS = ["violin_1", "violin_2", "viola", "cello", "bass"]


def found_orchestra(leads=None):
    """Returns the librarian "lib", who may also lead a section, and their new orchestra."""
    lib = join("lib")
    orchestra = _create(lib, "/orchestras", {"name": "Sinfonia"})
    call(lib, "PUT", f"{orchestra}/people/lib", {"is_librarian": True, "leads": leads})
    return lib, orchestra


def recruit(lib, orchestra, name, leads=None):
    """Signs someone up, and gives them a seat."""
    person = join(name)
    call(lib, "PUT", f"{orchestra}/people/{name}", {"leads": leads})
    return person


def add_opera(lib, orchestra, measures=MEASURES):
    opera = {"title": "Opera", "first_rehearsal": "2027-03-10", "measures": measures}
    return _create(lib, f"{orchestra}/pieces", opera)


def even_pages(measures=MEASURES, count=PAGES):
    """An edition's pages, with about as many measures on each."""
    ends = [measures * number // count for number in range(count + 1)]
    return [{"number": n, "first": ends[n - 1] + 1, "last": ends[n]} for n in range(1, count + 1)]


def add_edition(lib, piece, section, pages):
    return _create(lib, f"{piece}/editions", {"name": "Urtext", "section": section, "pages": pages})


def add_copies(lib, edition, count=COPIES, hired=0):
    """Adds copies that are labeled from "Desk 1" up. The last `hired` of them come with old marks."""
    piece, edition_id = edition.split("/editions/")
    desks = [
        {"edition_id": edition_id, "label": f"Desk {desk}", "has_old_marks": desk > count - hired}
        for desk in range(1, count + 1)
    ]
    return [_create(lib, f"{piece}/copies", desk) for desk in desks]


def mark_all(leader, piece, section, mark):
    """Puts this mark on every measure of the largest piece, in passages that fit in a request."""
    seen = call(leader, "GET", f"{piece}/bowings/violin_1")["revision"]
    for first in range(1, MEASURES + 1, 400):
        marks = [{"measure": measure, "mark": mark} for measure in range(first, first + 400)]
        passage = {"first": first, "last": first + 399, "marks": marks, "seen": seen}
        call(leader, "POST", f"{piece}/bowings/{section}", passage)


def do_job(helper, copy, page):
    """Claims the page and reports it done. Returns its job."""
    job = call(helper, "POST", f"{copy}/pages/{page}/claim")
    call(helper, "POST", f"{copy}/pages/{page}/done", {"revision": job["revision"]})
    return job


def _create(lib, collection, body):
    return f"{collection}/" + call(lib, "POST", collection, body, 201)["id"]
